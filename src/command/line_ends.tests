// A line may end at LF, at CR LF or at a CR alone.
import random { Rng }
import server/scenarios { CommandResult }
import ./tool { expect_mistake, expect_report, run_tool, triangle }

test "a CR alone ends a comment" with scenarios {
  input = "# shapes\rrecord A \{ x: 8 }\rfunction f \{ x } from \{ A }\r"
  expected = """
    record A: 16 bytes, address aligned to 8, waste 0 of 2 allowed
        0   8  (header)
       +8   8  x

    function f: 1 type, 1 call
      x  direct +8    1 load

    accesses: 1 direct, 0 by table, 0 unreached
    loads:    1 in all calls, against 1 if every access were direct
    records:  16 bytes in 1 type, 0 wasted
    tables:   0, with 0 entries in 0 slots

    """

  expect_report(input, expected)
}

test "one file may mix its line ends" with scenarios {
  input = "record A \{ x: 8 } # first\r\n"
    + "record B \{ y: 8, x: 8 } # second\r"
    + "function f \{ x } from \{ A, B } calls 5\n"
  expected = """
    record A: 16 bytes, address aligned to 8, waste 0 of 2 allowed
        0   8  (header)
       +8   8  x

    record B: 24 bytes, address aligned to 8, waste 0 of 4 allowed
        0   8  (header)
       +8   8  x
      +16   8  y

    function f: 2 types, 5 calls
      x  direct +8    1 load

    accesses: 1 direct, 0 by table, 0 unreached
    loads:    5 in all calls, against 5 if every access were direct
    records:  40 bytes in 2 types, 0 wasted
    tables:   0, with 0 entries in 0 slots

    """

  expect run_tool("mixed.txt", files: [("mixed.txt", input)]) == CommandResult { stdout: expected }
}

test "a message counts each kind of line end once" with scenarios {
  input = "# one\r\n# two\r\rrecord A \{ x: 8 }\nfunction f \{ y } from \{ A }\r"
  expect_mistake(input, "line 5, column 25: A has no field y, which f needs")
}

// Returns the triangle's lines, broken in more places, with comments and blank lines among them.
// Half the time a word is missing, which is nearly always a mistake.
fn random_lines(edit rng: Rng) -> List<Text> {
  var words = triangle.words().list(), lines = List<Text>(), line = ""
  if rng.chance(0.5) { _ = words.remove(rng.below(words.size)) }
  for word in words {
    while rng.chance(0.3) {
      lines.push(line + ["", "", "#", "# record τ \{}"][rng.below(4)])
      line.clear()
    }

    line.add(" {word}")
  }

  lines.push(line)
  lines
}

test "the same lines get the same answer, whichever ends they have" (seed: u32) with scenarios {
  var rng = random.new(seed), plain = "", mixed = ""
  for line in random_lines(edit rng) {
    plain.add("{line}\n")
    mixed.add(line)

    // An LF straight after a CR would be part of the same end, and so lose a line.
    mixed.add(["\r", "\r\n", "\n"][rng.below(if mixed.ends_with("\r") { 2 } else { 3 })])
  }

  unended = ["", "# the end", "record Last \{}"][rng.below(3)]
  expect run_tool("--effort 0", mixed + unended) == run_tool("--effort 0", plain + unended)
}

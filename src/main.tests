// These tests run the real main on a simulated machine.
import random { Rng }
import server/scenarios { CommandResult, run_command, start_command }

// Each pair of these records shares a field, so they can only all agree if one has a gap.
const triangle = """
  record A \{ x: 8, y: 8 }
  record B \{ y: 8, z: 8 }
  record C \{ z: 8, x: 8 }
  function get_x \{ x } from \{ A, C } calls 10
  function get_y \{ y } from \{ A, B } calls 10
  function get_z \{ z } from \{ B, C }
  """

// Runs the command once, on a machine that has just these files.
fn run_tool(arguments: Str, input: Str = "", files: [(Str, [u8])] = []) -> CommandResult {
  var result = CommandResult {}
  scenarios.run(main, autostart: false, files: files, () => {
    result = run_command(arguments, input)
  })

  result
}

fn expect_report(input: Str, expected: Str, options: Str = "") {
  expect run_tool(options, input) == CommandResult { stdout: expected }
}

fn expect_kept(old_report: Str, input: Str, expected: Str, options: Str = "") {
  expect run_keeping(old_report, input, options) == CommandResult { stdout: expected }
}

fn run_keeping(old_report: Str, input: Str, options: Str = "") -> CommandResult {
  run_tool("--keep old.report {options}", input, [("old.report", old_report)])
}

fn expect_mistake(input: Str, message: Str, options: Str = "") {
  expect run_tool(options, input) == failure(1, message)
}

fn failure(exit_code: u8, message: Str) -> CommandResult {
  CommandResult { exit_code, stderr: "offsets: {message}\n" }
}

fn run_on_triangle(options: Str) -> CommandResult {
  run_tool("triangle {options}", files: [("triangle", triangle)])
}

test "prints the layouts, the accesses and the totals" with scenarios {
  input = """
    record Cell \{ flag: 1, value: 16 align 16 } waste 3
    function get \{ value, flag } from \{ Cell } calls 1000
    function unused \{ value } from \{}
    """

  expected = """
    record Cell: 25 bytes, address aligned to 16, waste 0 of 3 allowed
      -16  16  value
        0   8  (header)
       +8   1  flag

    function get: 1 type, 1,000 calls
      value  direct -16   1 load
      flag   direct +8    1 load

    function unused: 0 types, 1 call
      value  unreached    0 loads

    accesses: 2 direct, 0 by table, 1 unreached
    loads:    2,000 in all calls, against 2,000 if every access were direct
    records:  25 bytes in 1 type, 0 wasted
    tables:   0, with 0 entries in 0 slots

    """

  expect_report(input, expected, each("", "-"))
}

test "a byte-order mark, last commas and a function with no fields leave no trace" with scenarios {
  input = """
    \u{feff}function get \{ 名前, abc, } from \{ τ', } calls 1000
    function idle \{ } from \{ τ' } calls 5
    record τ' \{ 名前: 8, abc: 3, } ordered waste 50%
    """

  expected = """
    record τ': 19 bytes, address aligned to 8, waste 0 of 5 allowed
        0   8  (header)
       +8   8  名前
      +16   3  abc

    function get: 1 type, 1,000 calls
      名前  direct +8    1 load
      abc   direct +16   1 load

    accesses: 2 direct, 0 by table, 0 unreached
    loads:    2,000 in all calls, against 2,000 if every access were direct
    records:  19 bytes in 1 type, 0 wasted
    tables:   0, with 0 entries in 0 slots

    """

  expect_report(input, expected, "-")
}

test "a table only takes slots from its first entry to its last" with scenarios {
  var input = "record Hub \{ a: 8, b: 8, c: 8, d: 8, e: 8 }\n"
  for name in ["a", "b", "c", "d", "e"] {
    input.add("record {name} \{ {name}: 8 } function {name} \{ {name} } from \{ Hub, {name} }\n")
  }

  expect run_tool("", input).stdout.ends_with("tables:   4, with 6 entries in 6 slots\n")
}

test "--waste is the allowance of the records that don't give their own" with scenarios {
  input = `record A { x: 100 } record B { x: 100 } waste 7`
  (option, allowed) = each(("", 25), ("--waste 0", 0), ("--waste 12", 12), ("--waste 300%", 300))
  headings = run_tool(option, input).stdout.lines().filter(line => line.starts_with("record "))
  expect headings[0].ends_with(" of {allowed} allowed") and headings[1].ends_with(" of 7 allowed")
}

test "--waste decides whether there's room to agree" with scenarios {
  (limit, lookups) = each(("7", 1), ("8", 0), ("49%", 1), ("50%", 0))
  expect run_on_triangle("--waste {limit}").stdout.contains(", {lookups} by table")
}

test "--header sets the header's size and alignment" with scenarios {
  (header, align) = each((2, 2), (3, 1), (4, 4), (6, 2), (8, 8))
  expected = """
    record A: {header + 1} bytes, address aligned to {align}, waste 0 of 0 allowed
       0  {header}  (header)
      +{header}  1  x
    """

  expect run_tool("--header {header}", `record A { x: 1 }`).stdout.starts_with(expected)
}

test "--header 0 leaves out the header, and the load from it" with scenarios {
  output = run_on_triangle("--header 0 --waste 0").stdout
  expect not output.contains("(header)")
  expect output.contains("  z  table[0]     2 loads\n")
}

// All three can be direct, but the greedy coloring doesn't find out how.
test "--effort 0 keeps the greedy coloring" with scenarios {
  input = """
    record A \{ a: 8, b: 8, c: 8 } record B \{ c: 8, d: 8 } record C \{ b: 8, d: 8 }
    function get_b \{ b } from \{ A, C }
    function get_c \{ c } from \{ A, B }
    function get_d \{ d } from \{ B, C }
    """

  (option, lookups) = each(("--effort 0", 1), ("--effort 1", 0), ("", 0))
  expect run_tool(option, input).stdout.contains(", {lookups} by table")
}

test "each way of failing has its exit code" with scenarios {
  expect_mistake("\nrecord A \{ x }", "line 2, column 14: expected `:`")
  expect run_tool("binary", files: [("binary", [u8(0xff)])]) == failure(1, "the input isn't UTF-8")
  expect run_tool("x") == failure(2, `"x": no such file or folder`)
  for option in ["--waste lots", "--waste 5%%", "--waste -1", "--header -8", "--effort -1"] {
    expect run_on_triangle(option).exit_code == 2
  }

  expect run_tool("--help").stdout.contains("usage")
  expect run_tool("--help").stdout.contains("25%")
}

test "a reader that goes away ends the tool with 141" with scenarios {
  scenarios.run(main, autostart: false, files: [("triangle", triangle)], () => {
    process = start_command("triangle")
    process.close_output()
    expect process.wait_for_exit(1m) == 141
  })
}

test "a CR alone ends a comment" with scenarios {
  input = "# shapes\rrecord A \{ x: 8 }\rfunction f \{ x } from \{ A }\r"
  expected = """
    record A: 16 bytes, address aligned to 8, waste 0 of 2 allowed
        0   8  (header)
       +8   8  x

    function f: 1 type, 1 call
      x  direct +8    1 load

    accesses: 1 direct, 0 by table, 0 unreached
    loads:    1 in all calls, against 1 if every access were direct
    records:  16 bytes in 1 type, 0 wasted
    tables:   0, with 0 entries in 0 slots

    """

  expect_report(input, expected)
}

test "one file may mix its line ends" with scenarios {
  input = "record A \{ x: 8 } # first\r\n"
    + "record B \{ y: 8, x: 8 } # second\r"
    + "function f \{ x } from \{ A, B } calls 5\n"
  expected = """
    record A: 16 bytes, address aligned to 8, waste 0 of 2 allowed
        0   8  (header)
       +8   8  x

    record B: 24 bytes, address aligned to 8, waste 0 of 4 allowed
        0   8  (header)
       +8   8  x
      +16   8  y

    function f: 2 types, 5 calls
      x  direct +8    1 load

    accesses: 1 direct, 0 by table, 0 unreached
    loads:    5 in all calls, against 5 if every access were direct
    records:  40 bytes in 2 types, 0 wasted
    tables:   0, with 0 entries in 0 slots

    """

  expect run_tool("mixed.txt", files: [("mixed.txt", input)]) == CommandResult { stdout: expected }
}

test "a message counts each kind of line end once" with scenarios {
  input = "# one\r\n# two\r\rrecord A \{ x: 8 }\nfunction f \{ y } from \{ A }\r"
  expect_mistake(input, "line 5, column 25: A has no field y, which f needs")
}

// Returns the triangle's lines, broken in more places, with comments and blank lines among them.
// Half the time a word is missing, which is nearly always a mistake.
fn random_lines(edit rng: Rng) -> List<Text> {
  var words = triangle.words().list(), lines = List<Text>(), line = ""
  if rng.chance(0.5) { _ = words.remove(rng.below(words.size)) }
  for word in words {
    while rng.chance(0.3) {
      lines.push(line + ["", "", "#", "# record τ \{}"][rng.below(4)])
      line.clear()
    }

    line.add(" {word}")
  }

  lines.push(line)
  lines
}

test "the same lines get the same answer, whichever ends they have" (seed: u32) with scenarios {
  var rng = random.new(seed), plain = "", mixed = ""
  for line in random_lines(edit rng) {
    plain.add("{line}\n")
    mixed.add(line)

    // An LF straight after a CR would be part of the same end, and so lose a line.
    mixed.add(["\r", "\r\n", "\n"][rng.below(if mixed.ends_with("\r") { 2 } else { 3 })])
  }

  unended = ["", "# the end", "record Last \{}"][rng.below(3)]
  expect run_tool("--effort 0", mixed + unended) == run_tool("--effort 0", plain + unended)
}

test "an access to fields of different sizes is a mistake" with scenarios {
  input = """
    record A \{ id: 4, age: 4 }
    record B \{ id: 8 }
    function f \{ id } from \{ A, B }
    """

  expect_mistake(input, "line 3, column 29: id has size 8 in B but 4 in A, and f reads both")
}

test "sizes are compared in the order of the `from` list" with scenarios {
  input = """
    function g \{ x, tag } from \{ D, C, B, A }
    record A \{ x: 8, tag: 4 }
    record B \{ x: 8, tag: 1 }
    record C \{ x: 8, tag: 2 }
    record D \{ x: 8, tag: 2 }
    """

  expect_mistake(input, "line 1, column 36: tag has size 1 in B but 2 in D, and g reads both")
}

test "a name may have two sizes if no function reads both" with scenarios {
  input = """
    record A \{ x: 8, id: 4 }
    record B \{ x: 8, id: 8 }
    function both \{ x } from \{ A, B }
    function small \{ id } from \{ A }
    function large \{ id } from \{ B }
    """

  expected = """
    record A: 20 bytes, address aligned to 8, waste 0 of 3 allowed
        0   8  (header)
       +8   8  x
      +16   4  id

    record B: 24 bytes, address aligned to 8, waste 0 of 4 allowed
        0   8  (header)
       +8   8  x
      +16   8  id

    function both: 2 types, 1 call
      x  direct +8    1 load

    function small: 1 type, 1 call
      id  direct +16   1 load, size 4

    function large: 1 type, 1 call
      id  direct +16   1 load, size 8

    accesses: 3 direct, 0 by table, 0 unreached
    loads:    3 in all calls, against 3 if every access were direct
    records:  44 bytes in 2 types, 0 wasted
    tables:   0, with 0 entries in 0 slots

    """

  expect_report(input, expected)
}

test "an access may read fields of different alignments" with scenarios {
  input = """
    record A \{ v: 16 }
    record B \{ v: 16 align 16 }
    function f \{ v } from \{ A, B }
    """

  expected = """
    record A: 24 bytes, address aligned to 8, waste 0 of 4 allowed
      -16  16  v
        0   8  (header)

    record B: 24 bytes, address aligned to 16, waste 0 of 4 allowed
      -16  16  v
        0   8  (header)

    function f: 2 types, 1 call
      v  direct -16   1 load

    accesses: 1 direct, 0 by table, 0 unreached
    loads:    1 in all calls, against 1 if every access were direct
    records:  48 bytes in 2 types, 0 wasted
    tables:   0, with 0 entries in 0 slots

    """

  expect_report(input, expected)
}

// This is the report for examples/shapes.txt.
const shapes_report = """
  record Point: 24 bytes, address aligned to 8, waste 0 of 4 allowed
     -8   8  color
      0   8  (header)
     +8   8  x

  record Label: 24 bytes, address aligned to 8, waste 0 of 4 allowed
     -8   8  color
      0   8  (header)
     +8   8  text
    table[0] = +8  text

  record Cursor: 25 bytes, address aligned to 8, waste 0 of 4 allowed
      0   8  (header)
     +8   8  x
    +16   8  text
    +24   1  blink
    table[0] = +16  text

  function move: 2 types, 1,000 calls
    x  direct +8    1 load

  function paint: 2 types, 100 calls
    color  direct -8    1 load

  function show: 2 types, 1 call
    text  table[0]     3 loads

  accesses: 2 direct, 1 by table, 0 unreached
  loads:    1,103 in all calls, against 1,101 if every access were direct
  records:  73 bytes in 3 types, 0 wasted
  tables:   2, with 2 entries in 2 slots

  """

const shapes = """
  record Point \{ x: 8, color: 8 }
  record Label \{ color: 8, text: 8 }
  record Cursor \{ x: 8, text: 8, blink: 1 }
  function move \{ x } from \{ Point, Cursor } calls 1000
  function paint \{ color } from \{ Point, Label } calls 100
  function show \{ text } from \{ Label, Cursor }
  """

test "an input's own report changes nothing, whichever line ends it has" with scenarios {
  old_report = shapes_report.replace("\n", each("\n", "\r\n", "\r"))
  expect_kept(old_report, shapes, shapes_report + "changed:  nothing\n")
}

test "a new size, alignment or route is listed, and what has gone isn't" with scenarios {
  old_report = """
    record A: 12 bytes, address aligned to 8, waste 0 of 1 allowed
        0   8  (header)
       +8   4  id

    record V: 24 bytes, address aligned to 8, waste 0 of 4 allowed
        0   8  (header)
       +8  16  v

    record Gone: 16 bytes, address aligned to 8, waste 0 of 2 allowed
        0   8  (header)
       +8   8  z

    function key: 1 type, 1 call
      id  direct +8    1 load

    function spin: 0 types, 1 call
      v  unreached    0 loads

    function lost: 1 type, 1 call
      z  direct +8    1 load

    accesses: 2 direct, 0 by table, 1 unreached
    loads:    2 in all calls, against 2 if every access were direct
    records:  52 bytes in 3 types, 0 wasted
    tables:   0, with 0 entries in 0 slots

    """

  input = """
    record A \{ id: 8 }
    record V \{ v: 16 align 16 }
    function key \{ id } from \{ A }
    function spin \{ v } from \{ V }
    """

  expected = """
    record A: 16 bytes, address aligned to 8, waste 0 of 2 allowed
        0   8  (header)
       +8   8  id

    record V: 24 bytes, address aligned to 16, waste 0 of 4 allowed
      -16  16  v
        0   8  (header)

    function key: 1 type, 1 call
      id  direct +8    1 load

    function spin: 1 type, 1 call
      v  direct -16   1 load

    accesses: 2 direct, 0 by table, 0 unreached
    loads:    2 in all calls, against 2 if every access were direct
    records:  40 bytes in 2 types, 0 wasted
    tables:   0, with 0 entries in 0 slots
    changed:  record A
    changed:  record V
    changed:  id in key, was direct +8
    changed:  v in spin, was unreached

    """

  expect_kept(old_report, input, expected)
}

test "a report that can't be kept ends with 2, and is named" with scenarios {
  (options, message) = each(
    ("missing", `"missing": no such file or folder`),
    ("binary", `"binary": it isn't UTF-8 text`),
    ("empty", `"empty" isn't a whole report: it ends too soon`),
    ("cut.report", `"cut.report" isn't a whole report: it ends too soon`),
    ("overlap", `"overlap" has fields that overlap, in record Cursor`),
    ("old.report --header 4", `"old.report" was made for --header 8, and not 4`),
  )

  overlap = shapes_report.replace("+24   1", "+23   1")
  files: List<(Str, [u8])> = [
    ("binary", [u8(0xff)]),
    ("empty", ""),
    ("cut.report", shapes_report.cut_text("function show").0),
    ("overlap", overlap),
    ("old.report", shapes_report),
  ]

  expect run_tool("--keep {options}", each(shapes, "a mistake"), files) == failure(2, message)
}

test "a report with no records suits any header" with scenarios {
  old_report = """
    accesses: 0 direct, 0 by table, 0 unreached
    loads:    0 in all calls, against 0 if every access were direct
    records:  0 bytes in 0 types, 0 wasted
    tables:   0, with 0 entries in 0 slots

    """

  input = """
    record A \{ x: 8 }
    function f \{ x } from \{ A }
    """

  expected = """
    record A: 12 bytes, address aligned to 8, waste 0 of 2 allowed
       -8   8  x
        0   4  (header)

    function f: 1 type, 1 call
      x  direct -8    1 load

    accesses: 1 direct, 0 by table, 0 unreached
    loads:    1 in all calls, against 1 if every access were direct
    records:  12 bytes in 1 type, 0 wasted
    tables:   0, with 0 entries in 0 slots
    changed:  nothing

    """

  expect_kept(old_report, input, expected, "--header 4")
}

// This is `shapes` backward, with Cursor's and Point's fields backward too. Caption and edit are
// new, and show is now the busiest function.
test "records keep their offsets in any order, and a new one agrees with them" with scenarios {
  input = """
    record Caption \{ text: 8, color: 8, x: 8 }
    record Cursor \{ blink: 1, text: 8, x: 8 }
    record Label \{ color: 8, text: 8 }
    record Point \{ color: 8, x: 8 }
    function show \{ text } from \{ Label, Cursor, Caption } calls 5000
    function paint \{ color } from \{ Point, Label, Caption } calls 100
    function move \{ x } from \{ Point, Cursor, Caption } calls 1000
    function edit \{ text } from \{ Cursor, Caption }
    """

  expected = """
    record Caption: 32 bytes, address aligned to 8, waste 0 of 12 allowed
       -8   8  color
        0   8  (header)
       +8   8  x
      +16   8  text
      table[0] = +16  text

    record Cursor: 25 bytes, address aligned to 8, waste 0 of 8 allowed
        0   8  (header)
       +8   8  x
      +16   8  text
      +24   1  blink
      table[0] = +16  text

    record Label: 24 bytes, address aligned to 8, waste 0 of 8 allowed
       -8   8  color
        0   8  (header)
       +8   8  text
      table[0] = +8  text

    record Point: 24 bytes, address aligned to 8, waste 0 of 8 allowed
       -8   8  color
        0   8  (header)
       +8   8  x

    function show: 3 types, 5,000 calls
      text  table[0]     3 loads

    function paint: 3 types, 100 calls
      color  direct -8    1 load

    function move: 3 types, 1,000 calls
      x  direct +8    1 load

    function edit: 2 types, 1 call
      text  direct +16   1 load

    accesses: 3 direct, 1 by table, 0 unreached
    loads:    16,101 in all calls, against 6,101 if every access were direct
    records:  105 bytes in 4 types, 0 wasted
    tables:   3, with 3 entries in 3 slots
    changed:  nothing

    """

  expect_kept(shapes_report, input, expected, "--waste 50%")
}

test "a lookup whose offsets now agree becomes direct, and its entries go" with scenarios {
  // Label gains an x, and reaches move.
  input = shapes
    .replace(`color: 8, text: 8`, `color: 8, text: 8, x: 8`)
    .replace(`Point, Cursor`, `Point, Cursor, Label`)

  expected = """
    record Point: 24 bytes, address aligned to 8, waste 0 of 4 allowed
       -8   8  color
        0   8  (header)
       +8   8  x

    record Label: 32 bytes, address aligned to 8, waste 0 of 6 allowed
       -8   8  color
        0   8  (header)
       +8   8  x
      +16   8  text

    record Cursor: 25 bytes, address aligned to 8, waste 0 of 4 allowed
        0   8  (header)
       +8   8  x
      +16   8  text
      +24   1  blink

    function move: 3 types, 1,000 calls
      x  direct +8    1 load

    function paint: 2 types, 100 calls
      color  direct -8    1 load

    function show: 2 types, 1 call
      text  direct +16   1 load

    accesses: 3 direct, 0 by table, 0 unreached
    loads:    1,101 in all calls, against 1,101 if every access were direct
    records:  81 bytes in 3 types, 0 wasted
    tables:   0, with 0 entries in 0 slots
    changed:  record Label
    changed:  table of Cursor
    changed:  text in show, was table[0]

    """

  expect_kept(shapes_report.replace("\n", "\r\n"), input, expected)
}

test "an earlier direct access is kept before any number of calls" with scenarios {
  old_report = """
    record A: 16 bytes, address aligned to 8, waste 0 of 2 allowed
        0   8  (header)
       +8   8  x

    record B: 24 bytes, address aligned to 8, waste 0 of 4 allowed
        0   8  (header)
       +8   8  y
      +16   8  x

    record C: 24 bytes, address aligned to 8, waste 0 of 4 allowed
       -8   8  x
        0   8  (header)
       +8   8  y

    function cold: 1 type, 1 call
      x  direct +8    1 load

    function left: 2 types, 9 calls
      y  direct +8    1 load

    function far: 1 type, 1 call
      x  direct +16   1 load

    accesses: 3 direct, 0 by table, 0 unreached
    loads:    11 in all calls, against 11 if every access were direct
    records:  64 bytes in 3 types, 0 wasted
    tables:   0, with 0 entries in 0 slots

    """

  input = """
    record A \{ x: 8 }
    record B \{ y: 8, x: 8 }
    record C \{ y: 8, x: 8 }
    record New \{ x: 8 }
    function cold \{ x } from \{ A, New }
    function left \{ y } from \{ B, C } calls 9
    function far \{ x } from \{ B, New } calls 20
    function hot \{ x } from \{ C, New } calls 1000
    """

  expected = """
    record A: 16 bytes, address aligned to 8, waste 0 of 2 allowed
        0   8  (header)
       +8   8  x

    record B: 24 bytes, address aligned to 8, waste 0 of 4 allowed
        0   8  (header)
       +8   8  y
      +16   8  x
      table[0] = +16  x

    record C: 24 bytes, address aligned to 8, waste 0 of 4 allowed
       -8   8  x
        0   8  (header)
       +8   8  y
      table[0] = -8  x

    record New: 16 bytes, address aligned to 8, waste 0 of 2 allowed
        0   8  (header)
       +8   8  x
      table[0] = +8  x

    function cold: 2 types, 1 call
      x  direct +8    1 load

    function left: 2 types, 9 calls
      y  direct +8    1 load

    function far: 2 types, 20 calls
      x  table[0]     3 loads

    function hot: 2 types, 1,000 calls
      x  table[0]     3 loads

    accesses: 2 direct, 2 by table, 0 unreached
    loads:    3,070 in all calls, against 1,030 if every access were direct
    records:  80 bytes in 4 types, 0 wasted
    tables:   3, with 3 entries in 3 slots
    changed:  table of B
    changed:  table of C
    changed:  x in far, was direct +16

    """

  expect_kept(old_report, input, expected)
}

test "a record that can no longer afford its offsets is laid out afresh" with scenarios {
  old_report = """
    record Point: 24 bytes, address aligned to 8, waste 0 of 8 allowed
       -8   8  color
        0   8  (header)
       +8   8  x

    record Label: 24 bytes, address aligned to 8, waste 0 of 8 allowed
      -16   8  text
       -8   8  color
        0   8  (header)

    record Cursor: 32 bytes, address aligned to 8, waste 7 of 8 allowed
      -16   8  text
       -8   7  (unused)
       -1   1  blink
        0   8  (header)
       +8   8  x

    function move: 2 types, 1,000 calls
      x  direct +8    1 load

    function paint: 2 types, 100 calls
      color  direct -8    1 load

    function show: 2 types, 1 call
      text  direct -16   1 load

    function flash: 1 type, 1 call
      blink  direct -1    1 load

    accesses: 4 direct, 0 by table, 0 unreached
    loads:    1,102 in all calls, against 1,102 if every access were direct
    records:  80 bytes in 3 types, 7 wasted
    tables:   0, with 0 entries in 0 slots

    """

  input = shapes + "\nfunction flash \{ blink } from \{ Cursor }"
  expected = """
    record Point: 24 bytes, address aligned to 8, waste 0 of 4 allowed
       -8   8  color
        0   8  (header)
       +8   8  x

    record Label: 24 bytes, address aligned to 8, waste 0 of 4 allowed
      -16   8  text
       -8   8  color
        0   8  (header)
      table[0] = -16  text

    record Cursor: 25 bytes, address aligned to 8, waste 0 of 4 allowed
       -1   1  blink
        0   8  (header)
       +8   8  x
      +16   8  text
      table[0] = +16  text

    function move: 2 types, 1,000 calls
      x  direct +8    1 load

    function paint: 2 types, 100 calls
      color  direct -8    1 load

    function show: 2 types, 1 call
      text  table[0]     3 loads

    function flash: 1 type, 1 call
      blink  direct -1    1 load

    accesses: 3 direct, 1 by table, 0 unreached
    loads:    1,104 in all calls, against 1,102 if every access were direct
    records:  73 bytes in 3 types, 0 wasted
    tables:   2, with 2 entries in 2 slots
    changed:  table of Label
    changed:  record Cursor
    changed:  text in show, was direct -16

    """

  expect_kept(old_report, input, expected)
}

test "a lookup whose entries were all there keeps its slot, and one that clashes moves"
    with scenarios {
  old_report = """
    record A: 24 bytes, address aligned to 8, waste 0 of 4 allowed
        0   8  (header)
       +8   8  y
      +16   8  x
      table[0] = +16  x

    record B: 16 bytes, address aligned to 8, waste 0 of 2 allowed
        0   8  (header)
       +8   8  x
      table[0] = +8  x

    record C: 16 bytes, address aligned to 8, waste 0 of 2 allowed
        0   8  (header)
       +8   8  y
      table[0] = +8  y

    record D: 24 bytes, address aligned to 8, waste 0 of 4 allowed
        0   8  (header)
       +8   8  x
      +16   8  y
      table[0] = +16  y

    function g: 2 types, 50 calls
      y  table[0]     3 loads

    function f: 2 types, 1 call
      x  table[0]     3 loads

    accesses: 0 direct, 2 by table, 0 unreached
    loads:    153 in all calls, against 51 if every access were direct
    records:  80 bytes in 4 types, 0 wasted
    tables:   4, with 4 entries in 4 slots
    changed:  table of B
    changed:  x in f, was direct +16

    """

  input = """
    record A \{ x: 8, y: 8 }
    record B \{ x: 8 }
    record C \{ y: 8 }
    record D \{ x: 8, y: 8 }
    function g \{ y } from \{ C, D } calls 50
    function f \{ x } from \{ A, B, D }
    """

  expected = """
    record A: 24 bytes, address aligned to 8, waste 0 of 4 allowed
        0   8  (header)
       +8   8  y
      +16   8  x
      table[1] = +16  x

    record B: 16 bytes, address aligned to 8, waste 0 of 2 allowed
        0   8  (header)
       +8   8  x
      table[1] = +8  x

    record C: 16 bytes, address aligned to 8, waste 0 of 2 allowed
        0   8  (header)
       +8   8  y
      table[0] = +8  y

    record D: 24 bytes, address aligned to 8, waste 0 of 4 allowed
        0   8  (header)
       +8   8  x
      +16   8  y
      table[0] = +16  y
      table[1] = +8  x

    function g: 2 types, 50 calls
      y  table[0]     3 loads

    function f: 3 types, 1 call
      x  table[1]     3 loads

    accesses: 0 direct, 2 by table, 0 unreached
    loads:    153 in all calls, against 51 if every access were direct
    records:  80 bytes in 4 types, 0 wasted
    tables:   4, with 5 entries in 5 slots
    changed:  table of A
    changed:  table of B
    changed:  table of D
    changed:  x in f, was table[0]

    """

  expect_kept(old_report, input, expected)
}

test "of two lookups that need a new entry in one slot, the first by name keeps it" with scenarios {
  old_report = """
    record A: 16 bytes, address aligned to 8, waste 0 of 2 allowed
        0   8  (header)
       +8   8  y
      table[0] = +8  y

    record B: 24 bytes, address aligned to 8, waste 0 of 4 allowed
        0   8  (header)
       +8   8  p
      +16   8  y
      table[0] = +16  y

    record C: 16 bytes, address aligned to 8, waste 0 of 2 allowed
        0   8  (header)
       +8   8  x
      table[0] = +8  x

    record D: 24 bytes, address aligned to 8, waste 0 of 4 allowed
        0   8  (header)
       +8   8  p
      +16   8  x
      table[0] = +16  x

    function gety: 2 types, 50 calls
      y  table[0]     3 loads

    function getx: 2 types, 1 call
      x  table[0]     3 loads

    accesses: 0 direct, 2 by table, 0 unreached
    loads:    153 in all calls, against 51 if every access were direct
    records:  80 bytes in 4 types, 0 wasted
    tables:   4, with 4 entries in 4 slots

    """

  input = """
    record A \{ y: 8 } ordered
    record B \{ p: 8, y: 8 } ordered
    record C \{ x: 8 } ordered
    record D \{ p: 8, x: 8 } ordered
    record New \{ y: 8, x: 8 } ordered
    function gety \{ y } from \{ A, B, New } calls 50
    function getx \{ x } from \{ C, D, New }
    """

  expected = """
    record A: 16 bytes, address aligned to 8, waste 0 of 2 allowed
        0   8  (header)
       +8   8  y
      table[1] = +8  y

    record B: 24 bytes, address aligned to 8, waste 0 of 4 allowed
        0   8  (header)
       +8   8  p
      +16   8  y
      table[1] = +16  y

    record C: 16 bytes, address aligned to 8, waste 0 of 2 allowed
        0   8  (header)
       +8   8  x
      table[0] = +8  x

    record D: 24 bytes, address aligned to 8, waste 0 of 4 allowed
        0   8  (header)
       +8   8  p
      +16   8  x
      table[0] = +16  x

    record New: 24 bytes, address aligned to 8, waste 0 of 4 allowed
        0   8  (header)
       +8   8  y
      +16   8  x
      table[0] = +16  x
      table[1] = +8  y

    function gety: 3 types, 50 calls
      y  table[1]     3 loads

    function getx: 3 types, 1 call
      x  table[0]     3 loads

    accesses: 0 direct, 2 by table, 0 unreached
    loads:    153 in all calls, against 51 if every access were direct
    records:  104 bytes in 5 types, 0 wasted
    tables:   5, with 6 entries in 6 slots
    changed:  table of A
    changed:  table of B
    changed:  y in gety, was table[0]

    """

  expect_kept(old_report, input, expected)
}

const one_size_report = """
  record A: 16 bytes, address aligned to 8, waste 0 of 2 allowed
      0   8  (header)
     +8   8  id

  function f: 1 type, 1 call
    id  direct +8    1 load

  accesses: 1 direct, 0 by table, 0 unreached
  loads:    1 in all calls, against 1 if every access were direct
  records:  16 bytes in 1 type, 0 wasted
  tables:   0, with 0 entries in 0 slots

  """

test "a resized field is listed, though all the function's types are new" with scenarios {
  input = `record B { id: 4, age: 4 } function f { id } from { B }`
  expected = """
    record B: 16 bytes, address aligned to 8, waste 0 of 2 allowed
        0   8  (header)
       +8   4  id
      +12   4  age

    function f: 1 type, 1 call
      id  direct +8    1 load

    accesses: 1 direct, 0 by table, 0 unreached
    loads:    1 in all calls, against 1 if every access were direct
    records:  16 bytes in 1 type, 0 wasted
    tables:   0, with 0 entries in 0 slots
    changed:  id in f, was direct +8

    """

  expect_kept(one_size_report, input, expected)
}

const two_sizes = `record A { id: 8 } record B { id: 4, age: 4 } function f { id } from { A }`

const two_sizes_report = """
  record A: 16 bytes, address aligned to 8, waste 0 of 2 allowed
      0   8  (header)
     +8   8  id

  record B: 16 bytes, address aligned to 8, waste 0 of 2 allowed
      0   8  (header)
     +8   4  id
    +12   4  age

  function f: 1 type, 1 call
    id  direct +8    1 load, size 8

  accesses: 1 direct, 0 by table, 0 unreached
  loads:    1 in all calls, against 1 if every access were direct
  records:  32 bytes in 2 types, 0 wasted
  tables:   0, with 0 entries in 0 slots

  """

test "a resized field is listed, though only the `from` list has changed" with scenarios {
  expect_kept(two_sizes_report, two_sizes, two_sizes_report + "changed:  nothing\n")
  expect_kept(
    two_sizes_report,
    two_sizes.replace(`from { A }`, `from { B }`),
    two_sizes_report.replace("size 8", "size 4") + "changed:  id in f, was direct +8\n",
  )
}

test "an older report that leaves a size unsettled can still be kept" with scenarios {
  (reaching, size) = each((`from { A }`, "size 8"), (`from { B }`, "size 4"))
  expect_kept(
    two_sizes_report.replace(", size 8", ""),
    two_sizes.replace(`from { A }`, reaching),
    two_sizes_report.replace("size 8", size) + "changed:  nothing\n",
  )
}

test "an access isn't listed just because its name has gained another size" with scenarios {
  input = """
    record New \{ id: 8 }
    record Blob \{ id: 1024 } ordered
    function f \{ id } from \{ New }
    function g \{ id } from \{ Blob }
    """

  expected = """
    record New: 16 bytes, address aligned to 8, waste 0 of 2 allowed
        0   8  (header)
       +8   8  id

    record Blob: 1,032 bytes, address aligned to 8, waste 0 of 256 allowed
          0     8  (header)
         +8  1024  id

    function f: 1 type, 1 call
      id  direct +8    1 load, size 8

    function g: 1 type, 1 call
      id  direct +8    1 load, size 1024

    accesses: 2 direct, 0 by table, 0 unreached
    loads:    2 in all calls, against 2 if every access were direct
    records:  1,048 bytes in 2 types, 0 wasted
    tables:   0, with 0 entries in 0 slots
    changed:  nothing

    """

  expect_kept(one_size_report, input, expected)
}

test "a resized lookup is listed, and an unreached access has no size" with scenarios {
  old_report = """
    record A: 24 bytes, address aligned to 8, waste 0 of 4 allowed
        0   8  (header)
       +8   8  id
      +16   8  x
      table[0] = +8  id

    record B: 24 bytes, address aligned to 8, waste 0 of 4 allowed
        0   8  (header)
       +8   8  x
      +16   8  id
      table[0] = +16  id

    function f: 2 types, 1 call
      id  table[0]     3 loads

    function idle: 0 types, 1 call
      id  unreached    0 loads

    accesses: 0 direct, 1 by table, 1 unreached
    loads:    3 in all calls, against 1 if every access were direct
    records:  48 bytes in 2 types, 0 wasted
    tables:   2, with 2 entries in 2 slots

    """

  input = """
    record C \{ id: 4, y: 4 } ordered
    record D \{ y: 4, id: 4 } ordered
    record E \{ id: 8 } ordered
    function f \{ id } from \{ C, D }
    function idle \{ id } from \{ }
    function g \{ y } from \{ C }
    """

  expected = """
    record C: 16 bytes, address aligned to 8, waste 0 of 2 allowed
        0   8  (header)
       +8   4  id
      +12   4  y
      table[0] = +8  id

    record D: 16 bytes, address aligned to 8, waste 0 of 2 allowed
        0   8  (header)
       +8   4  y
      +12   4  id
      table[0] = +12  id

    record E: 16 bytes, address aligned to 8, waste 0 of 2 allowed
        0   8  (header)
       +8   8  id

    function f: 2 types, 1 call
      id  table[0]     3 loads, size 4

    function idle: 0 types, 1 call
      id  unreached    0 loads

    function g: 1 type, 1 call
      y  direct +12   1 load

    accesses: 1 direct, 1 by table, 1 unreached
    loads:    4 in all calls, against 2 if every access were direct
    records:  48 bytes in 3 types, 0 wasted
    tables:   2, with 2 entries in 2 slots
    changed:  id in f, was table[0]

    """

  expect_kept(old_report, input, expected)
}

test "a report with a size of 0 isn't whole" with scenarios {
  message = `"old.report" isn't a whole report: line 11 is cut short or out of place`
  old_report = two_sizes_report.replace("size 8", "size 0")
  expect run_keeping(old_report, two_sizes) == failure(2, message)
}

test "a size with a sign isn't whole, and that's reported before the input's mistake"
    with scenarios {
  message = `"old.report" isn't a whole report: line 11 is cut short or out of place`
  old_report = two_sizes_report.replace("size 8", "size +8")
  expect run_keeping(old_report, `record A { id: 8 } function f { id } from { Missing }`)
    == failure(2, message)
}

const stat = """
  record Stat \{ kind: 1, links: 2, mode: 4, size: 8, flag: 1 } ordered
  function length \{ size, kind } from \{ Stat }
  """

const stat_report = """
  record Stat: 25 bytes, address aligned to 8, waste 1 of 4 allowed
      0   8  (header)
     +8   1  kind
     +9   1  (unused)
    +10   2  links
    +12   4  mode
    +16   8  size
    +24   1  flag

  function length: 1 type, 1 call
    size  direct +16   1 load
    kind  direct +8    1 load

  accesses: 2 direct, 0 by table, 0 unreached
  loads:    2 in all calls, against 2 if every access were direct
  records:  25 bytes in 1 type, 1 wasted
  tables:   0, with 0 entries in 0 slots

  """

test "an ordered record has its fields one after another" with scenarios {
  expect_report(stat, stat_report)
}

test "another record is laid out to agree with an ordered one" with scenarios {
  input = """
    record Point \{ x: 8, y: 8 }
    record Cell \{ y: 8, x: 8, z: 8 } ordered
    function norm \{ x, y } from \{ Point, Cell } calls 1000
    """

  expected = """
    record Point: 24 bytes, address aligned to 8, waste 0 of 4 allowed
        0   8  (header)
       +8   8  y
      +16   8  x

    record Cell: 32 bytes, address aligned to 8, waste 0 of 6 allowed
        0   8  (header)
       +8   8  y
      +16   8  x
      +24   8  z

    function norm: 2 types, 1,000 calls
      x  direct +16   1 load
      y  direct +8    1 load

    accesses: 2 direct, 0 by table, 0 unreached
    loads:    2,000 in all calls, against 2,000 if every access were direct
    records:  56 bytes in 2 types, 0 wasted
    tables:   0, with 0 entries in 0 slots

    """

  expect_report(input, expected)
}

test "ordered records that differ need a table, however much they may waste" with scenarios {
  input = """
    record A \{ x: 8, y: 8 } ordered waste 100%
    record B \{ y: 8, x: 8 } ordered waste 100%
    function f \{ x } from \{ A, B } calls 10
    """

  expected = """
    record A: 24 bytes, address aligned to 8, waste 0 of 16 allowed
        0   8  (header)
       +8   8  x
      +16   8  y
      table[0] = +8  x

    record B: 24 bytes, address aligned to 8, waste 0 of 16 allowed
        0   8  (header)
       +8   8  y
      +16   8  x
      table[0] = +16  x

    function f: 2 types, 10 calls
      x  table[0]     3 loads

    accesses: 0 direct, 1 by table, 0 unreached
    loads:    30 in all calls, against 10 if every access were direct
    records:  48 bytes in 2 types, 0 wasted
    tables:   2, with 2 entries in 2 slots

    """

  expect_report(input, expected)
}

test "with no header, an ordered record starts at 0" with scenarios {
  input = """
    record Body \{ id: 4, mass: 8, tag: 12, spin: 32 align 16 } ordered
    function step \{ id, spin } from \{ Body }
    """

  expected = """
    record Body: 64 bytes, address aligned to 16, waste 8 of 14 allowed
        0   4  id
       +4   4  (unused)
       +8   8  mass
      +16  12  tag
      +28   4  (unused)
      +32  32  spin

    function step: 1 type, 1 call
      id    direct 0     1 load
      spin  direct +32   1 load

    accesses: 2 direct, 0 by table, 0 unreached
    loads:    2 in all calls, against 2 if every access were direct
    records:  64 bytes in 1 type, 8 wasted
    tables:   0, with 0 entries in 0 slots

    """

  expect_report(input, expected, "--header 0")
}

test "with no header, a lookup in ordered records takes two loads" with scenarios {
  input = """
    record A \{ x: 8, y: 8 } ordered
    record B \{ y: 8, x: 8 } ordered
    function f \{ x } from \{ A, B } calls 10
    """

  expected = """
    record A: 16 bytes, address aligned to 8, waste 0 of 4 allowed
        0   8  x
       +8   8  y
      table[0] = 0  x

    record B: 16 bytes, address aligned to 8, waste 0 of 4 allowed
        0   8  y
       +8   8  x
      table[0] = +8  x

    function f: 2 types, 10 calls
      x  table[0]     2 loads

    accesses: 0 direct, 1 by table, 0 unreached
    loads:    20 in all calls, against 10 if every access were direct
    records:  32 bytes in 2 types, 0 wasted
    tables:   2, with 2 entries in 2 slots

    """

  expect_report(input, expected, "--header 0")
}

test "`ordered` is still a name, and an ordered record may be empty" with scenarios {
  input = """
    record ordered \{ ordered: 2, n: 2, x: 8 } ordered
    record Empty \{  } ordered
    function ordered \{ ordered } from \{ ordered }
    """

  expected = """
    record ordered: 16 bytes, address aligned to 8, waste 0 of 3 allowed
        0   4  (header)
       +4   2  ordered
       +6   2  n
       +8   8  x

    record Empty: 4 bytes, address aligned to 4, waste 0 of 0 allowed
       0  4  (header)

    function ordered: 1 type, 1 call
      ordered  direct +4    1 load

    accesses: 1 direct, 0 by table, 0 unreached
    loads:    1 in all calls, against 1 if every access were direct
    records:  20 bytes in 2 types, 0 wasted
    tables:   0, with 0 entries in 0 slots

    """

  expect_report(input, expected, "--header 4")
}

test "a record that becomes ordered loses its earlier offsets, and is listed" with scenarios {
  old_report = """
    record A: 24 bytes, address aligned to 8, waste 0 of 4 allowed
        0   8  (header)
       +8   8  x
      +16   8  y

    record B: 24 bytes, address aligned to 8, waste 0 of 4 allowed
        0   8  (header)
       +8   8  x
      +16   8  y

    function both: 2 types, 1 call
      x  direct +8    1 load

    function one: 1 type, 1 call
      y  direct +16   1 load

    accesses: 2 direct, 0 by table, 0 unreached
    loads:    2 in all calls, against 2 if every access were direct
    records:  48 bytes in 2 types, 0 wasted
    tables:   0, with 0 entries in 0 slots

    """

  input = """
    record A \{ y: 8, x: 8 } ordered
    record B \{ x: 8, y: 8 }
    function both \{ x } from \{ A, B }
    function one \{ y } from \{ B }
    """

  expected = """
    record A: 24 bytes, address aligned to 8, waste 0 of 4 allowed
        0   8  (header)
       +8   8  y
      +16   8  x
      table[0] = +16  x

    record B: 24 bytes, address aligned to 8, waste 0 of 4 allowed
        0   8  (header)
       +8   8  x
      +16   8  y
      table[0] = +8  x

    function both: 2 types, 1 call
      x  table[0]     3 loads

    function one: 1 type, 1 call
      y  direct +16   1 load

    accesses: 1 direct, 1 by table, 0 unreached
    loads:    4 in all calls, against 2 if every access were direct
    records:  48 bytes in 2 types, 0 wasted
    tables:   2, with 2 entries in 2 slots
    changed:  record A
    changed:  table of B
    changed:  x in both, was direct +8

    """

  expect_kept(old_report, input, expected)
}

test "a record that has only lost the word `ordered` keeps its offsets" with scenarios {
  expect_kept(stat_report, stat.replace(" ordered", ""), stat_report + "changed:  nothing\n")
}

test "`ordered` can't come after `waste`" with scenarios {
  expect_mistake(
    "record A \{ x: 8 } waste 50% ordered\n",
    "line 1, column 29: expected `record` or `function`",
  )
}

test "an ordered record that can't afford its padding is a mistake" with scenarios {
  input = `record A { tag: 1, x: 8 } ordered`
  expect_mistake(
    input,
    "line 1, column 27: A wastes 7 bytes in this order, but its allowed waste is 2",
  )
  expect run_tool("--waste 7", input + " waste 6").exit_code == 1
  expect run_tool("", input + " waste 7").stdout.contains("waste 7 of 7 allowed")
  expect run_tool("--waste 7", input).stdout.contains("waste 7 of 7 allowed")
  expect run_tool("--header 7", input).stdout.contains("waste 0 of 2 allowed")
  expect run_tool("--header 4", `record A { x: 8 } ordered`).stderr.contains("wastes 4 bytes")
}

test "padding between the header and the first field is waste too" with scenarios {
  expect_mistake(
    `record A { x: 8 } ordered`,
    "line 1, column 19: A wastes 4 bytes in this order, but its allowed waste is 2",
    "--header 4",
  )
}

test "the help shows `ordered`" with scenarios {
  expect run_tool("--help").stdout.contains("} ordered")
}

// This needs no table, but only if x and y are next to the header, though speed has more calls.
// `others` are more types that reach getx and gety.
fn points(count: Int, others: Str = "") -> Text {
  names = List.filled_by(count, i => "P{i + 1}")
  names.map(name => "record {name} \{ x: 8, y: 8 }\n").join("") + """
    record X \{ x: 8 }
    record Y \{ y: 8 }
    record A \{ x: 8, y: 8, speed: 8 }
    record B \{ x: 8, y: 8, speed: 8 }
    function getx \{ x } from \{ X, A, B, {names.join(", ")}, {others} } calls 1000000
    function gety \{ y } from \{ Y, A, B, {names.join(", ")}, {others} } calls 1000000
    function step \{ speed } from \{ A, B } calls 2000000

    """
}

fn expect_totals(input: Str, loads: Int, tables: Int) {
  totals = run_tool("", input).stdout.lines().last_items(3).map(line => "{line}")
  expect totals[0].cut_text(" in all").0 == "loads:    {loads.with_commas()}"
  expect totals[2].cut_text(", with").0 == "tables:   {tables}"
}

const unrelated = """
  record U \{ a: 8 }
  record V \{ b: 8 }
  record W \{ c: 8 }
  record All \{ a: 8, b: 8, c: 8 }
  function fa \{ a } from \{ U, All }
  function fb \{ b } from \{ V, All }
  function fc \{ c } from \{ W, All } calls 2000000
  """

test "an unrelated program doesn't send a hot access through a table" with scenarios {
  expect_totals(points(each(300, 10_000)) + unrelated, loads: 6_000_004, tables: 2)
}

const logged = """
  record C \{ x: 8, y: 8, id: 8 }
  record Handle \{ id: 8 } ordered
  function log \{ id } from \{ C, Handle }
  """

test "one call on an ordered record doesn't send a million through a table" with scenarios {
  added = logged.replace("ordered", each("ordered", ""))
  expect_totals(points(each(100, 10_000), others: "C") + added, loads: 4_000_003, tables: 2)
}

test "a cold access to an ordered record is given up, and a hot one isn't" with scenarios {
  both = """
    record C \{ x: 8, y: 8, id: 8 }
    record D \{ x: 8, y: 8, z: 8 }
    record Handle \{ id: 8 } ordered
    record Depth \{ near: 8, z: 8 } ordered
    function log \{ id } from \{ C, Handle }
    function getz \{ z } from \{ D, Depth } calls 3000000
    """

  expect_totals(points(each(100, 10_000), others: "C, D") + both, loads: 7_000_003, tables: 2)
}

// Several layouts are as good as this one. It's spelled out so that a change of choice is noticed.
test "the greedy start gives up one call on an ordered record" with scenarios {
  input = points(1, others: "C") + logged
  expected = """
    record P1: 24 bytes, address aligned to 8, waste 0 of 4 allowed
       -8   8  y
        0   8  (header)
       +8   8  x

    record X: 16 bytes, address aligned to 8, waste 0 of 2 allowed
        0   8  (header)
       +8   8  x

    record Y: 16 bytes, address aligned to 8, waste 0 of 2 allowed
       -8   8  y
        0   8  (header)

    record A: 32 bytes, address aligned to 8, waste 0 of 6 allowed
       -8   8  y
        0   8  (header)
       +8   8  x
      +16   8  speed

    record B: 32 bytes, address aligned to 8, waste 0 of 6 allowed
       -8   8  y
        0   8  (header)
       +8   8  x
      +16   8  speed

    record C: 32 bytes, address aligned to 8, waste 0 of 6 allowed
       -8   8  y
        0   8  (header)
       +8   8  x
      +16   8  id
      table[0] = +16  id

    record Handle: 16 bytes, address aligned to 8, waste 0 of 2 allowed
        0   8  (header)
       +8   8  id
      table[0] = +8  id

    function getx: 5 types, 1,000,000 calls
      x  direct +8    1 load

    function gety: 5 types, 1,000,000 calls
      y  direct -8    1 load

    function step: 2 types, 2,000,000 calls
      speed  direct +16   1 load

    function log: 2 types, 1 call
      id  table[0]     3 loads

    accesses: 3 direct, 1 by table, 0 unreached
    loads:    4,000,003 in all calls, against 4,000,001 if every access were direct
    records:  168 bytes in 7 types, 0 wasted
    tables:   2, with 2 entries in 2 slots

    """

  expect_report(input, expected, "--effort 0")
}

// Several layouts are as good as this one. It's spelled out so that a change of choice is noticed.
test "the greedy start lets each unrelated program take its own order" with scenarios {
  input = points(1) + unrelated
  expected = """
    record P1: 24 bytes, address aligned to 8, waste 0 of 4 allowed
       -8   8  y
        0   8  (header)
       +8   8  x

    record X: 16 bytes, address aligned to 8, waste 0 of 2 allowed
        0   8  (header)
       +8   8  x

    record Y: 16 bytes, address aligned to 8, waste 0 of 2 allowed
       -8   8  y
        0   8  (header)

    record A: 32 bytes, address aligned to 8, waste 0 of 6 allowed
       -8   8  y
        0   8  (header)
       +8   8  x
      +16   8  speed

    record B: 32 bytes, address aligned to 8, waste 0 of 6 allowed
       -8   8  y
        0   8  (header)
       +8   8  x
      +16   8  speed

    record U: 16 bytes, address aligned to 8, waste 0 of 2 allowed
       -8   8  a
        0   8  (header)

    record V: 16 bytes, address aligned to 8, waste 0 of 2 allowed
        0   8  (header)
       +8   8  b
      table[0] = +8  b

    record W: 16 bytes, address aligned to 8, waste 0 of 2 allowed
        0   8  (header)
       +8   8  c

    record All: 32 bytes, address aligned to 8, waste 0 of 6 allowed
       -8   8  a
        0   8  (header)
       +8   8  c
      +16   8  b
      table[0] = +16  b

    function getx: 4 types, 1,000,000 calls
      x  direct +8    1 load

    function gety: 4 types, 1,000,000 calls
      y  direct -8    1 load

    function step: 2 types, 2,000,000 calls
      speed  direct +16   1 load

    function fa: 2 types, 1 call
      a  direct -8    1 load

    function fb: 2 types, 1 call
      b  table[0]     3 loads

    function fc: 2 types, 2,000,000 calls
      c  direct +8    1 load

    accesses: 5 direct, 1 by table, 0 unreached
    loads:    6,000,004 in all calls, against 6,000,002 if every access were direct
    records:  200 bytes in 9 types, 0 wasted
    tables:   2, with 2 entries in 2 slots

    """

  expect_report(input, expected, "--effort 0")
}

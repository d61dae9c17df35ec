// The report's form, the options and the exit codes. The command's other tests are in command/.
import server/scenarios { CommandResult, start_command }
import ./command/tool { expect_mistake, expect_report, failure, run_tool, triangle }

fn run_on_triangle(options: Str) -> CommandResult {
  run_tool("triangle {options}", files: [("triangle", triangle)])
}

test "prints the layouts, the accesses and the totals" with scenarios {
  input = """
    record Cell \{ flag: 1, value: 16 align 16 } waste 3
    function get \{ value, flag } from \{ Cell } calls 1000
    function unused \{ value } from \{}
    """

  expected = """
    record Cell: 25 bytes, address aligned to 16, waste 0 of 3 allowed
      -16  16  value
        0   8  (header)
       +8   1  flag

    function get: 1 type, 1,000 calls
      value  direct -16   1 load
      flag   direct +8    1 load

    function unused: 0 types, 1 call
      value  unreached    0 loads

    accesses: 2 direct, 0 by table, 1 unreached
    loads:    2,000 in all calls, against 2,000 if every access were direct
    records:  25 bytes in 1 type, 0 wasted
    tables:   0, with 0 entries in 0 slots

    """

  expect_report(input, expected, each("", "-"))
}

test "a byte-order mark, last commas and a function with no fields leave no trace" with scenarios {
  input = """
    \u{feff}function get \{ 名前, abc, } from \{ τ', } calls 1000
    function idle \{ } from \{ τ' } calls 5
    record τ' \{ 名前: 8, abc: 3, } ordered waste 50%
    """

  expected = """
    record τ': 19 bytes, address aligned to 8, waste 0 of 5 allowed
        0   8  (header)
       +8   8  名前
      +16   3  abc

    function get: 1 type, 1,000 calls
      名前  direct +8    1 load
      abc   direct +16   1 load

    accesses: 2 direct, 0 by table, 0 unreached
    loads:    2,000 in all calls, against 2,000 if every access were direct
    records:  19 bytes in 1 type, 0 wasted
    tables:   0, with 0 entries in 0 slots

    """

  expect_report(input, expected, "-")
}

test "a table only takes slots from its first entry to its last" with scenarios {
  var input = "record Hub \{ a: 8, b: 8, c: 8, d: 8, e: 8 }\n"
  for name in ["a", "b", "c", "d", "e"] {
    input.add("record {name} \{ {name}: 8 } function {name} \{ {name} } from \{ Hub, {name} }\n")
  }

  expect run_tool("", input).stdout.ends_with("tables:   4, with 6 entries in 6 slots\n")
}

test "--waste is the allowance of the records that don't give their own" with scenarios {
  input = `record A { x: 100 } record B { x: 100 } waste 7`
  (option, allowed) = each(("", 25), ("--waste 0", 0), ("--waste 12", 12), ("--waste 300%", 300))
  headings = run_tool(option, input).stdout.lines().filter(line => line.starts_with("record "))
  expect headings[0].ends_with(" of {allowed} allowed") and headings[1].ends_with(" of 7 allowed")
}

test "--waste decides whether there's room to agree" with scenarios {
  (limit, lookups) = each(("7", 1), ("8", 0), ("49%", 1), ("50%", 0))
  expect run_on_triangle("--waste {limit}").stdout.contains(", {lookups} by table")
}

test "--header sets the header's size and alignment" with scenarios {
  (header, align) = each((2, 2), (3, 1), (4, 4), (6, 2), (8, 8))
  expected = """
    record A: {header + 1} bytes, address aligned to {align}, waste 0 of 0 allowed
       0  {header}  (header)
      +{header}  1  x
    """

  expect run_tool("--header {header}", `record A { x: 1 }`).stdout.starts_with(expected)
}

test "--header 0 leaves out the header, and the load from it" with scenarios {
  output = run_on_triangle("--header 0 --waste 0").stdout
  expect not output.contains("(header)")
  expect output.contains("  z  table[0]     2 loads\n")
}

// All three can be direct, but the greedy coloring doesn't find out how.
test "--effort 0 keeps the greedy coloring" with scenarios {
  input = """
    record A \{ a: 8, b: 8, c: 8 } record B \{ c: 8, d: 8 } record C \{ b: 8, d: 8 }
    function get_b \{ b } from \{ A, C }
    function get_c \{ c } from \{ A, B }
    function get_d \{ d } from \{ B, C }
    """

  (option, lookups) = each(("--effort 0", 1), ("--effort 1", 0), ("", 0))
  expect run_tool(option, input).stdout.contains(", {lookups} by table")
}

test "each way of failing has its exit code" with scenarios {
  expect_mistake("\nrecord A \{ x }", "line 2, column 14: expected `:`")
  expect run_tool("binary", files: [("binary", [u8(0xff)])]) == failure(1, "the input isn't UTF-8")
  expect run_tool("x") == failure(2, `"x": no such file or folder`)
  for option in ["--waste lots", "--waste 5%%", "--waste -1", "--header -8", "--effort -1"] {
    expect run_on_triangle(option).exit_code == 2
  }

  expect run_tool("--help").stdout.contains("usage")
  expect run_tool("--help").stdout.contains("25%")
}

test "a reader that goes away ends the tool with 141" with scenarios {
  scenarios.run(main, autostart: false, files: [("triangle", triangle)], () => {
    process = start_command("triangle")
    process.close_output()
    expect process.wait_for_exit(1m) == 141
  })
}

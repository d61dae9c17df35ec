// An ordered record is laid out as a plain struct, with or without --keep.
import server/scenarios
import ./tool { expect_kept, expect_mistake, expect_report, run_tool }

const stat = """
  record Stat \{ kind: 1, links: 2, mode: 4, size: 8, flag: 1 } ordered
  function length \{ size, kind } from \{ Stat }
  """

const stat_report = """
  record Stat: 25 bytes, address aligned to 8, waste 1 of 4 allowed
      0   8  (header)
     +8   1  kind
     +9   1  (unused)
    +10   2  links
    +12   4  mode
    +16   8  size
    +24   1  flag

  function length: 1 type, 1 call
    size  direct +16   1 load
    kind  direct +8    1 load

  accesses: 2 direct, 0 by table, 0 unreached
  loads:    2 in all calls, against 2 if every access were direct
  records:  25 bytes in 1 type, 1 wasted
  tables:   0, with 0 entries in 0 slots

  """

test "an ordered record has its fields one after another" with scenarios {
  expect_report(stat, stat_report)
}

test "another record is laid out to agree with an ordered one" with scenarios {
  input = """
    record Point \{ x: 8, y: 8 }
    record Cell \{ y: 8, x: 8, z: 8 } ordered
    function norm \{ x, y } from \{ Point, Cell } calls 1000
    """

  expected = """
    record Point: 24 bytes, address aligned to 8, waste 0 of 4 allowed
        0   8  (header)
       +8   8  y
      +16   8  x

    record Cell: 32 bytes, address aligned to 8, waste 0 of 6 allowed
        0   8  (header)
       +8   8  y
      +16   8  x
      +24   8  z

    function norm: 2 types, 1,000 calls
      x  direct +16   1 load
      y  direct +8    1 load

    accesses: 2 direct, 0 by table, 0 unreached
    loads:    2,000 in all calls, against 2,000 if every access were direct
    records:  56 bytes in 2 types, 0 wasted
    tables:   0, with 0 entries in 0 slots

    """

  expect_report(input, expected)
}

test "ordered records that differ need a table, however much they may waste" with scenarios {
  input = """
    record A \{ x: 8, y: 8 } ordered waste 100%
    record B \{ y: 8, x: 8 } ordered waste 100%
    function f \{ x } from \{ A, B } calls 10
    """

  expected = """
    record A: 24 bytes, address aligned to 8, waste 0 of 16 allowed
        0   8  (header)
       +8   8  x
      +16   8  y
      table[0] = +8  x

    record B: 24 bytes, address aligned to 8, waste 0 of 16 allowed
        0   8  (header)
       +8   8  y
      +16   8  x
      table[0] = +16  x

    function f: 2 types, 10 calls
      x  table[0]     3 loads

    accesses: 0 direct, 1 by table, 0 unreached
    loads:    30 in all calls, against 10 if every access were direct
    records:  48 bytes in 2 types, 0 wasted
    tables:   2, with 2 entries in 2 slots

    """

  expect_report(input, expected)
}

test "with no header, an ordered record starts at 0" with scenarios {
  input = """
    record Body \{ id: 4, mass: 8, tag: 12, spin: 32 align 16 } ordered
    function step \{ id, spin } from \{ Body }
    """

  expected = """
    record Body: 64 bytes, address aligned to 16, waste 8 of 14 allowed
        0   4  id
       +4   4  (unused)
       +8   8  mass
      +16  12  tag
      +28   4  (unused)
      +32  32  spin

    function step: 1 type, 1 call
      id    direct 0     1 load
      spin  direct +32   1 load

    accesses: 2 direct, 0 by table, 0 unreached
    loads:    2 in all calls, against 2 if every access were direct
    records:  64 bytes in 1 type, 8 wasted
    tables:   0, with 0 entries in 0 slots

    """

  expect_report(input, expected, "--header 0")
}

test "with no header, a lookup in ordered records takes two loads" with scenarios {
  input = """
    record A \{ x: 8, y: 8 } ordered
    record B \{ y: 8, x: 8 } ordered
    function f \{ x } from \{ A, B } calls 10
    """

  expected = """
    record A: 16 bytes, address aligned to 8, waste 0 of 4 allowed
        0   8  x
       +8   8  y
      table[0] = 0  x

    record B: 16 bytes, address aligned to 8, waste 0 of 4 allowed
        0   8  y
       +8   8  x
      table[0] = +8  x

    function f: 2 types, 10 calls
      x  table[0]     2 loads

    accesses: 0 direct, 1 by table, 0 unreached
    loads:    20 in all calls, against 10 if every access were direct
    records:  32 bytes in 2 types, 0 wasted
    tables:   2, with 2 entries in 2 slots

    """

  expect_report(input, expected, "--header 0")
}

test "`ordered` is still a name, and an ordered record may be empty" with scenarios {
  input = """
    record ordered \{ ordered: 2, n: 2, x: 8 } ordered
    record Empty \{  } ordered
    function ordered \{ ordered } from \{ ordered }
    """

  expected = """
    record ordered: 16 bytes, address aligned to 8, waste 0 of 3 allowed
        0   4  (header)
       +4   2  ordered
       +6   2  n
       +8   8  x

    record Empty: 4 bytes, address aligned to 4, waste 0 of 0 allowed
       0  4  (header)

    function ordered: 1 type, 1 call
      ordered  direct +4    1 load

    accesses: 1 direct, 0 by table, 0 unreached
    loads:    1 in all calls, against 1 if every access were direct
    records:  20 bytes in 2 types, 0 wasted
    tables:   0, with 0 entries in 0 slots

    """

  expect_report(input, expected, "--header 4")
}

test "a record that becomes ordered loses its earlier offsets, and is listed" with scenarios {
  old_report = """
    record A: 24 bytes, address aligned to 8, waste 0 of 4 allowed
        0   8  (header)
       +8   8  x
      +16   8  y

    record B: 24 bytes, address aligned to 8, waste 0 of 4 allowed
        0   8  (header)
       +8   8  x
      +16   8  y

    function both: 2 types, 1 call
      x  direct +8    1 load

    function one: 1 type, 1 call
      y  direct +16   1 load

    accesses: 2 direct, 0 by table, 0 unreached
    loads:    2 in all calls, against 2 if every access were direct
    records:  48 bytes in 2 types, 0 wasted
    tables:   0, with 0 entries in 0 slots

    """

  input = """
    record A \{ y: 8, x: 8 } ordered
    record B \{ x: 8, y: 8 }
    function both \{ x } from \{ A, B }
    function one \{ y } from \{ B }
    """

  expected = """
    record A: 24 bytes, address aligned to 8, waste 0 of 4 allowed
        0   8  (header)
       +8   8  y
      +16   8  x
      table[0] = +16  x

    record B: 24 bytes, address aligned to 8, waste 0 of 4 allowed
        0   8  (header)
       +8   8  x
      +16   8  y
      table[0] = +8  x

    function both: 2 types, 1 call
      x  table[0]     3 loads

    function one: 1 type, 1 call
      y  direct +16   1 load

    accesses: 1 direct, 1 by table, 0 unreached
    loads:    4 in all calls, against 2 if every access were direct
    records:  48 bytes in 2 types, 0 wasted
    tables:   2, with 2 entries in 2 slots
    changed:  record A
    changed:  table of B
    changed:  x in both, was direct +8

    """

  expect_kept(old_report, input, expected)
}

test "a record that has only lost the word `ordered` keeps its offsets" with scenarios {
  expect_kept(stat_report, stat.replace(" ordered", ""), stat_report + "changed:  nothing\n")
}

test "`ordered` can't come after `waste`" with scenarios {
  expect_mistake(
    "record A \{ x: 8 } waste 50% ordered\n",
    "line 1, column 29: expected `record` or `function`",
  )
}

test "an ordered record that can't afford its padding is a mistake" with scenarios {
  input = `record A { tag: 1, x: 8 } ordered`
  expect_mistake(
    input,
    "line 1, column 27: A wastes 7 bytes in this order, but its allowed waste is 2",
  )
  expect run_tool("--waste 7", input + " waste 6").exit_code == 1
  expect run_tool("", input + " waste 7").stdout.contains("waste 7 of 7 allowed")
  expect run_tool("--waste 7", input).stdout.contains("waste 7 of 7 allowed")
  expect run_tool("--header 7", input).stdout.contains("waste 0 of 2 allowed")
  expect run_tool("--header 4", `record A { x: 8 } ordered`).stderr.contains("wastes 4 bytes")
}

test "padding between the header and the first field is waste too" with scenarios {
  expect_mistake(
    `record A { x: 8 } ordered`,
    "line 1, column 19: A wastes 4 bytes in this order, but its allowed waste is 2",
    "--header 4",
  )
}

test "the help shows `ordered`" with scenarios {
  expect run_tool("--help").stdout.contains("} ordered")
}

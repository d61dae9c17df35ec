// The search doesn't send a hot access through a table for the sake of a cold one.
import server/scenarios
import ./tool { expect_report, run_tool }

// This needs no table, but only if x and y are next to the header, though speed has more calls.
// `others` are more types that reach getx and gety.
fn points(count: Int, others: Str = "") -> Text {
  names = List.filled_by(count, i => "P{i + 1}")
  names.map(name => "record {name} \{ x: 8, y: 8 }\n").join("") + """
    record X \{ x: 8 }
    record Y \{ y: 8 }
    record A \{ x: 8, y: 8, speed: 8 }
    record B \{ x: 8, y: 8, speed: 8 }
    function getx \{ x } from \{ X, A, B, {names.join(", ")}, {others} } calls 1000000
    function gety \{ y } from \{ Y, A, B, {names.join(", ")}, {others} } calls 1000000
    function step \{ speed } from \{ A, B } calls 2000000

    """
}

fn expect_totals(input: Str, loads: Int, tables: Int) {
  totals = run_tool("", input).stdout.lines().last_items(3).map(line => "{line}")
  expect totals[0].cut_text(" in all").0 == "loads:    {loads.with_commas()}"
  expect totals[2].cut_text(", with").0 == "tables:   {tables}"
}

const unrelated = """
  record U \{ a: 8 }
  record V \{ b: 8 }
  record W \{ c: 8 }
  record All \{ a: 8, b: 8, c: 8 }
  function fa \{ a } from \{ U, All }
  function fb \{ b } from \{ V, All }
  function fc \{ c } from \{ W, All } calls 2000000
  """

test "an unrelated program doesn't send a hot access through a table" with scenarios {
  expect_totals(points(each(300, 10_000)) + unrelated, loads: 6_000_004, tables: 2)
}

const logged = """
  record C \{ x: 8, y: 8, id: 8 }
  record Handle \{ id: 8 } ordered
  function log \{ id } from \{ C, Handle }
  """

test "one call on an ordered record doesn't send a million through a table" with scenarios {
  added = logged.replace("ordered", each("ordered", ""))
  expect_totals(points(each(100, 10_000), others: "C") + added, loads: 4_000_003, tables: 2)
}

test "a cold access to an ordered record is given up, and a hot one isn't" with scenarios {
  both = """
    record C \{ x: 8, y: 8, id: 8 }
    record D \{ x: 8, y: 8, z: 8 }
    record Handle \{ id: 8 } ordered
    record Depth \{ near: 8, z: 8 } ordered
    function log \{ id } from \{ C, Handle }
    function getz \{ z } from \{ D, Depth } calls 3000000
    """

  expect_totals(points(each(100, 10_000), others: "C, D") + both, loads: 7_000_003, tables: 2)
}

// Several layouts are as good as this one. It's spelled out so that a change of choice is noticed.
test "the greedy start gives up one call on an ordered record" with scenarios {
  input = points(1, others: "C") + logged
  expected = """
    record P1: 24 bytes, address aligned to 8, waste 0 of 4 allowed
       -8   8  y
        0   8  (header)
       +8   8  x

    record X: 16 bytes, address aligned to 8, waste 0 of 2 allowed
        0   8  (header)
       +8   8  x

    record Y: 16 bytes, address aligned to 8, waste 0 of 2 allowed
       -8   8  y
        0   8  (header)

    record A: 32 bytes, address aligned to 8, waste 0 of 6 allowed
       -8   8  y
        0   8  (header)
       +8   8  x
      +16   8  speed

    record B: 32 bytes, address aligned to 8, waste 0 of 6 allowed
       -8   8  y
        0   8  (header)
       +8   8  x
      +16   8  speed

    record C: 32 bytes, address aligned to 8, waste 0 of 6 allowed
       -8   8  y
        0   8  (header)
       +8   8  x
      +16   8  id
      table[0] = +16  id

    record Handle: 16 bytes, address aligned to 8, waste 0 of 2 allowed
        0   8  (header)
       +8   8  id
      table[0] = +8  id

    function getx: 5 types, 1,000,000 calls
      x  direct +8    1 load

    function gety: 5 types, 1,000,000 calls
      y  direct -8    1 load

    function step: 2 types, 2,000,000 calls
      speed  direct +16   1 load

    function log: 2 types, 1 call
      id  table[0]     3 loads

    accesses: 3 direct, 1 by table, 0 unreached
    loads:    4,000,003 in all calls, against 4,000,001 if every access were direct
    records:  168 bytes in 7 types, 0 wasted
    tables:   2, with 2 entries in 2 slots

    """

  expect_report(input, expected, "--effort 0")
}

// Several layouts are as good as this one. It's spelled out so that a change of choice is noticed.
test "the greedy start lets each unrelated program take its own order" with scenarios {
  input = points(1) + unrelated
  expected = """
    record P1: 24 bytes, address aligned to 8, waste 0 of 4 allowed
       -8   8  y
        0   8  (header)
       +8   8  x

    record X: 16 bytes, address aligned to 8, waste 0 of 2 allowed
        0   8  (header)
       +8   8  x

    record Y: 16 bytes, address aligned to 8, waste 0 of 2 allowed
       -8   8  y
        0   8  (header)

    record A: 32 bytes, address aligned to 8, waste 0 of 6 allowed
       -8   8  y
        0   8  (header)
       +8   8  x
      +16   8  speed

    record B: 32 bytes, address aligned to 8, waste 0 of 6 allowed
       -8   8  y
        0   8  (header)
       +8   8  x
      +16   8  speed

    record U: 16 bytes, address aligned to 8, waste 0 of 2 allowed
       -8   8  a
        0   8  (header)

    record V: 16 bytes, address aligned to 8, waste 0 of 2 allowed
        0   8  (header)
       +8   8  b
      table[0] = +8  b

    record W: 16 bytes, address aligned to 8, waste 0 of 2 allowed
        0   8  (header)
       +8   8  c

    record All: 32 bytes, address aligned to 8, waste 0 of 6 allowed
       -8   8  a
        0   8  (header)
       +8   8  c
      +16   8  b
      table[0] = +16  b

    function getx: 4 types, 1,000,000 calls
      x  direct +8    1 load

    function gety: 4 types, 1,000,000 calls
      y  direct -8    1 load

    function step: 2 types, 2,000,000 calls
      speed  direct +16   1 load

    function fa: 2 types, 1 call
      a  direct -8    1 load

    function fb: 2 types, 1 call
      b  table[0]     3 loads

    function fc: 2 types, 2,000,000 calls
      c  direct +8    1 load

    accesses: 5 direct, 1 by table, 0 unreached
    loads:    6,000,004 in all calls, against 6,000,002 if every access were direct
    records:  200 bytes in 9 types, 0 wasted
    tables:   2, with 2 entries in 2 slots

    """

  expect_report(input, expected, "--effort 0")
}

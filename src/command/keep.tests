// Which reports --keep accepts, which offsets it keeps, and what it lists as changed.
import server/scenarios
import ./tool { expect_kept, failure, run_tool }

// This is the report for examples/shapes.txt.
const shapes_report = """
  record Point: 24 bytes, address aligned to 8, waste 0 of 4 allowed
     -8   8  color
      0   8  (header)
     +8   8  x

  record Label: 24 bytes, address aligned to 8, waste 0 of 4 allowed
     -8   8  color
      0   8  (header)
     +8   8  text
    table[0] = +8  text

  record Cursor: 25 bytes, address aligned to 8, waste 0 of 4 allowed
      0   8  (header)
     +8   8  x
    +16   8  text
    +24   1  blink
    table[0] = +16  text

  function move: 2 types, 1,000 calls
    x  direct +8    1 load

  function paint: 2 types, 100 calls
    color  direct -8    1 load

  function show: 2 types, 1 call
    text  table[0]     3 loads

  accesses: 2 direct, 1 by table, 0 unreached
  loads:    1,103 in all calls, against 1,101 if every access were direct
  records:  73 bytes in 3 types, 0 wasted
  tables:   2, with 2 entries in 2 slots

  """

const shapes = """
  record Point \{ x: 8, color: 8 }
  record Label \{ color: 8, text: 8 }
  record Cursor \{ x: 8, text: 8, blink: 1 }
  function move \{ x } from \{ Point, Cursor } calls 1000
  function paint \{ color } from \{ Point, Label } calls 100
  function show \{ text } from \{ Label, Cursor }
  """

test "an input's own report changes nothing, whichever line ends it has" with scenarios {
  old_report = shapes_report.replace("\n", each("\n", "\r\n", "\r"))
  expect_kept(old_report, shapes, shapes_report + "changed:  nothing\n")
}

test "a new size, alignment or route is listed, and what has gone isn't" with scenarios {
  old_report = """
    record A: 12 bytes, address aligned to 8, waste 0 of 1 allowed
        0   8  (header)
       +8   4  id

    record V: 24 bytes, address aligned to 8, waste 0 of 4 allowed
        0   8  (header)
       +8  16  v

    record Gone: 16 bytes, address aligned to 8, waste 0 of 2 allowed
        0   8  (header)
       +8   8  z

    function key: 1 type, 1 call
      id  direct +8    1 load

    function spin: 0 types, 1 call
      v  unreached    0 loads

    function lost: 1 type, 1 call
      z  direct +8    1 load

    accesses: 2 direct, 0 by table, 1 unreached
    loads:    2 in all calls, against 2 if every access were direct
    records:  52 bytes in 3 types, 0 wasted
    tables:   0, with 0 entries in 0 slots

    """

  input = """
    record A \{ id: 8 }
    record V \{ v: 16 align 16 }
    function key \{ id } from \{ A }
    function spin \{ v } from \{ V }
    """

  expected = """
    record A: 16 bytes, address aligned to 8, waste 0 of 2 allowed
        0   8  (header)
       +8   8  id

    record V: 24 bytes, address aligned to 16, waste 0 of 4 allowed
      -16  16  v
        0   8  (header)

    function key: 1 type, 1 call
      id  direct +8    1 load

    function spin: 1 type, 1 call
      v  direct -16   1 load

    accesses: 2 direct, 0 by table, 0 unreached
    loads:    2 in all calls, against 2 if every access were direct
    records:  40 bytes in 2 types, 0 wasted
    tables:   0, with 0 entries in 0 slots
    changed:  record A
    changed:  record V
    changed:  id in key, was direct +8
    changed:  v in spin, was unreached

    """

  expect_kept(old_report, input, expected)
}

test "a report that can't be kept ends with 2, and is named" with scenarios {
  (options, message) = each(
    ("missing", `"missing": no such file or folder`),
    ("binary", `"binary": it isn't UTF-8 text`),
    ("empty", `"empty" isn't a whole report: it ends too soon`),
    ("cut.report", `"cut.report" isn't a whole report: it ends too soon`),
    ("overlap", `"overlap" has fields that overlap, in record Cursor`),
    ("old.report --header 4", `"old.report" was made for --header 8, and not 4`),
  )

  overlap = shapes_report.replace("+24   1", "+23   1")
  files: List<(Str, [u8])> = [
    ("binary", [u8(0xff)]),
    ("empty", ""),
    ("cut.report", shapes_report.cut_text("function show").0),
    ("overlap", overlap),
    ("old.report", shapes_report),
  ]

  expect run_tool("--keep {options}", each(shapes, "a mistake"), files) == failure(2, message)
}

test "a report with no records suits any header" with scenarios {
  old_report = """
    accesses: 0 direct, 0 by table, 0 unreached
    loads:    0 in all calls, against 0 if every access were direct
    records:  0 bytes in 0 types, 0 wasted
    tables:   0, with 0 entries in 0 slots

    """

  input = """
    record A \{ x: 8 }
    function f \{ x } from \{ A }
    """

  expected = """
    record A: 12 bytes, address aligned to 8, waste 0 of 2 allowed
       -8   8  x
        0   4  (header)

    function f: 1 type, 1 call
      x  direct -8    1 load

    accesses: 1 direct, 0 by table, 0 unreached
    loads:    1 in all calls, against 1 if every access were direct
    records:  12 bytes in 1 type, 0 wasted
    tables:   0, with 0 entries in 0 slots
    changed:  nothing

    """

  expect_kept(old_report, input, expected, "--header 4")
}

// This is `shapes` backward, with Cursor's and Point's fields backward too. Caption and edit are
// new, and show is now the busiest function.
test "records keep their offsets in any order, and a new one agrees with them" with scenarios {
  input = """
    record Caption \{ text: 8, color: 8, x: 8 }
    record Cursor \{ blink: 1, text: 8, x: 8 }
    record Label \{ color: 8, text: 8 }
    record Point \{ color: 8, x: 8 }
    function show \{ text } from \{ Label, Cursor, Caption } calls 5000
    function paint \{ color } from \{ Point, Label, Caption } calls 100
    function move \{ x } from \{ Point, Cursor, Caption } calls 1000
    function edit \{ text } from \{ Cursor, Caption }
    """

  expected = """
    record Caption: 32 bytes, address aligned to 8, waste 0 of 12 allowed
       -8   8  color
        0   8  (header)
       +8   8  x
      +16   8  text
      table[0] = +16  text

    record Cursor: 25 bytes, address aligned to 8, waste 0 of 8 allowed
        0   8  (header)
       +8   8  x
      +16   8  text
      +24   1  blink
      table[0] = +16  text

    record Label: 24 bytes, address aligned to 8, waste 0 of 8 allowed
       -8   8  color
        0   8  (header)
       +8   8  text
      table[0] = +8  text

    record Point: 24 bytes, address aligned to 8, waste 0 of 8 allowed
       -8   8  color
        0   8  (header)
       +8   8  x

    function show: 3 types, 5,000 calls
      text  table[0]     3 loads

    function paint: 3 types, 100 calls
      color  direct -8    1 load

    function move: 3 types, 1,000 calls
      x  direct +8    1 load

    function edit: 2 types, 1 call
      text  direct +16   1 load

    accesses: 3 direct, 1 by table, 0 unreached
    loads:    16,101 in all calls, against 6,101 if every access were direct
    records:  105 bytes in 4 types, 0 wasted
    tables:   3, with 3 entries in 3 slots
    changed:  nothing

    """

  expect_kept(shapes_report, input, expected, "--waste 50%")
}

test "a lookup whose offsets now agree becomes direct, and its entries go" with scenarios {
  // Label gains an x, and reaches move.
  input = shapes
    .replace(`color: 8, text: 8`, `color: 8, text: 8, x: 8`)
    .replace(`Point, Cursor`, `Point, Cursor, Label`)

  expected = """
    record Point: 24 bytes, address aligned to 8, waste 0 of 4 allowed
       -8   8  color
        0   8  (header)
       +8   8  x

    record Label: 32 bytes, address aligned to 8, waste 0 of 6 allowed
       -8   8  color
        0   8  (header)
       +8   8  x
      +16   8  text

    record Cursor: 25 bytes, address aligned to 8, waste 0 of 4 allowed
        0   8  (header)
       +8   8  x
      +16   8  text
      +24   1  blink

    function move: 3 types, 1,000 calls
      x  direct +8    1 load

    function paint: 2 types, 100 calls
      color  direct -8    1 load

    function show: 2 types, 1 call
      text  direct +16   1 load

    accesses: 3 direct, 0 by table, 0 unreached
    loads:    1,101 in all calls, against 1,101 if every access were direct
    records:  81 bytes in 3 types, 0 wasted
    tables:   0, with 0 entries in 0 slots
    changed:  record Label
    changed:  table of Cursor
    changed:  text in show, was table[0]

    """

  expect_kept(shapes_report.replace("\n", "\r\n"), input, expected)
}

test "an earlier direct access is kept before any number of calls" with scenarios {
  old_report = """
    record A: 16 bytes, address aligned to 8, waste 0 of 2 allowed
        0   8  (header)
       +8   8  x

    record B: 24 bytes, address aligned to 8, waste 0 of 4 allowed
        0   8  (header)
       +8   8  y
      +16   8  x

    record C: 24 bytes, address aligned to 8, waste 0 of 4 allowed
       -8   8  x
        0   8  (header)
       +8   8  y

    function cold: 1 type, 1 call
      x  direct +8    1 load

    function left: 2 types, 9 calls
      y  direct +8    1 load

    function far: 1 type, 1 call
      x  direct +16   1 load

    accesses: 3 direct, 0 by table, 0 unreached
    loads:    11 in all calls, against 11 if every access were direct
    records:  64 bytes in 3 types, 0 wasted
    tables:   0, with 0 entries in 0 slots

    """

  input = """
    record A \{ x: 8 }
    record B \{ y: 8, x: 8 }
    record C \{ y: 8, x: 8 }
    record New \{ x: 8 }
    function cold \{ x } from \{ A, New }
    function left \{ y } from \{ B, C } calls 9
    function far \{ x } from \{ B, New } calls 20
    function hot \{ x } from \{ C, New } calls 1000
    """

  expected = """
    record A: 16 bytes, address aligned to 8, waste 0 of 2 allowed
        0   8  (header)
       +8   8  x

    record B: 24 bytes, address aligned to 8, waste 0 of 4 allowed
        0   8  (header)
       +8   8  y
      +16   8  x
      table[0] = +16  x

    record C: 24 bytes, address aligned to 8, waste 0 of 4 allowed
       -8   8  x
        0   8  (header)
       +8   8  y
      table[0] = -8  x

    record New: 16 bytes, address aligned to 8, waste 0 of 2 allowed
        0   8  (header)
       +8   8  x
      table[0] = +8  x

    function cold: 2 types, 1 call
      x  direct +8    1 load

    function left: 2 types, 9 calls
      y  direct +8    1 load

    function far: 2 types, 20 calls
      x  table[0]     3 loads

    function hot: 2 types, 1,000 calls
      x  table[0]     3 loads

    accesses: 2 direct, 2 by table, 0 unreached
    loads:    3,070 in all calls, against 1,030 if every access were direct
    records:  80 bytes in 4 types, 0 wasted
    tables:   3, with 3 entries in 3 slots
    changed:  table of B
    changed:  table of C
    changed:  x in far, was direct +16

    """

  expect_kept(old_report, input, expected)
}

test "a record that can no longer afford its offsets is laid out afresh" with scenarios {
  old_report = """
    record Point: 24 bytes, address aligned to 8, waste 0 of 8 allowed
       -8   8  color
        0   8  (header)
       +8   8  x

    record Label: 24 bytes, address aligned to 8, waste 0 of 8 allowed
      -16   8  text
       -8   8  color
        0   8  (header)

    record Cursor: 32 bytes, address aligned to 8, waste 7 of 8 allowed
      -16   8  text
       -8   7  (unused)
       -1   1  blink
        0   8  (header)
       +8   8  x

    function move: 2 types, 1,000 calls
      x  direct +8    1 load

    function paint: 2 types, 100 calls
      color  direct -8    1 load

    function show: 2 types, 1 call
      text  direct -16   1 load

    function flash: 1 type, 1 call
      blink  direct -1    1 load

    accesses: 4 direct, 0 by table, 0 unreached
    loads:    1,102 in all calls, against 1,102 if every access were direct
    records:  80 bytes in 3 types, 7 wasted
    tables:   0, with 0 entries in 0 slots

    """

  input = shapes + "\nfunction flash \{ blink } from \{ Cursor }"
  expected = """
    record Point: 24 bytes, address aligned to 8, waste 0 of 4 allowed
       -8   8  color
        0   8  (header)
       +8   8  x

    record Label: 24 bytes, address aligned to 8, waste 0 of 4 allowed
      -16   8  text
       -8   8  color
        0   8  (header)
      table[0] = -16  text

    record Cursor: 25 bytes, address aligned to 8, waste 0 of 4 allowed
       -1   1  blink
        0   8  (header)
       +8   8  x
      +16   8  text
      table[0] = +16  text

    function move: 2 types, 1,000 calls
      x  direct +8    1 load

    function paint: 2 types, 100 calls
      color  direct -8    1 load

    function show: 2 types, 1 call
      text  table[0]     3 loads

    function flash: 1 type, 1 call
      blink  direct -1    1 load

    accesses: 3 direct, 1 by table, 0 unreached
    loads:    1,104 in all calls, against 1,102 if every access were direct
    records:  73 bytes in 3 types, 0 wasted
    tables:   2, with 2 entries in 2 slots
    changed:  table of Label
    changed:  record Cursor
    changed:  text in show, was direct -16

    """

  expect_kept(old_report, input, expected)
}

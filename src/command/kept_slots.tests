// Which lookups keep their slots with --keep.
import server/scenarios
import ./tool { expect_kept }

test "a lookup whose entries were all there keeps its slot, and one that clashes moves"
    with scenarios {
  old_report = """
    record A: 24 bytes, address aligned to 8, waste 0 of 4 allowed
        0   8  (header)
       +8   8  y
      +16   8  x
      table[0] = +16  x

    record B: 16 bytes, address aligned to 8, waste 0 of 2 allowed
        0   8  (header)
       +8   8  x
      table[0] = +8  x

    record C: 16 bytes, address aligned to 8, waste 0 of 2 allowed
        0   8  (header)
       +8   8  y
      table[0] = +8  y

    record D: 24 bytes, address aligned to 8, waste 0 of 4 allowed
        0   8  (header)
       +8   8  x
      +16   8  y
      table[0] = +16  y

    function g: 2 types, 50 calls
      y  table[0]     3 loads

    function f: 2 types, 1 call
      x  table[0]     3 loads

    accesses: 0 direct, 2 by table, 0 unreached
    loads:    153 in all calls, against 51 if every access were direct
    records:  80 bytes in 4 types, 0 wasted
    tables:   4, with 4 entries in 4 slots
    changed:  table of B
    changed:  x in f, was direct +16

    """

  input = """
    record A \{ x: 8, y: 8 }
    record B \{ x: 8 }
    record C \{ y: 8 }
    record D \{ x: 8, y: 8 }
    function g \{ y } from \{ C, D } calls 50
    function f \{ x } from \{ A, B, D }
    """

  expected = """
    record A: 24 bytes, address aligned to 8, waste 0 of 4 allowed
        0   8  (header)
       +8   8  y
      +16   8  x
      table[1] = +16  x

    record B: 16 bytes, address aligned to 8, waste 0 of 2 allowed
        0   8  (header)
       +8   8  x
      table[1] = +8  x

    record C: 16 bytes, address aligned to 8, waste 0 of 2 allowed
        0   8  (header)
       +8   8  y
      table[0] = +8  y

    record D: 24 bytes, address aligned to 8, waste 0 of 4 allowed
        0   8  (header)
       +8   8  x
      +16   8  y
      table[0] = +16  y
      table[1] = +8  x

    function g: 2 types, 50 calls
      y  table[0]     3 loads

    function f: 3 types, 1 call
      x  table[1]     3 loads

    accesses: 0 direct, 2 by table, 0 unreached
    loads:    153 in all calls, against 51 if every access were direct
    records:  80 bytes in 4 types, 0 wasted
    tables:   4, with 5 entries in 5 slots
    changed:  table of A
    changed:  table of B
    changed:  table of D
    changed:  x in f, was table[0]

    """

  expect_kept(old_report, input, expected)
}

test "of two lookups that need a new entry in one slot, the first by name keeps it" with scenarios {
  old_report = """
    record A: 16 bytes, address aligned to 8, waste 0 of 2 allowed
        0   8  (header)
       +8   8  y
      table[0] = +8  y

    record B: 24 bytes, address aligned to 8, waste 0 of 4 allowed
        0   8  (header)
       +8   8  p
      +16   8  y
      table[0] = +16  y

    record C: 16 bytes, address aligned to 8, waste 0 of 2 allowed
        0   8  (header)
       +8   8  x
      table[0] = +8  x

    record D: 24 bytes, address aligned to 8, waste 0 of 4 allowed
        0   8  (header)
       +8   8  p
      +16   8  x
      table[0] = +16  x

    function gety: 2 types, 50 calls
      y  table[0]     3 loads

    function getx: 2 types, 1 call
      x  table[0]     3 loads

    accesses: 0 direct, 2 by table, 0 unreached
    loads:    153 in all calls, against 51 if every access were direct
    records:  80 bytes in 4 types, 0 wasted
    tables:   4, with 4 entries in 4 slots

    """

  input = """
    record A \{ y: 8 } ordered
    record B \{ p: 8, y: 8 } ordered
    record C \{ x: 8 } ordered
    record D \{ p: 8, x: 8 } ordered
    record New \{ y: 8, x: 8 } ordered
    function gety \{ y } from \{ A, B, New } calls 50
    function getx \{ x } from \{ C, D, New }
    """

  expected = """
    record A: 16 bytes, address aligned to 8, waste 0 of 2 allowed
        0   8  (header)
       +8   8  y
      table[1] = +8  y

    record B: 24 bytes, address aligned to 8, waste 0 of 4 allowed
        0   8  (header)
       +8   8  p
      +16   8  y
      table[1] = +16  y

    record C: 16 bytes, address aligned to 8, waste 0 of 2 allowed
        0   8  (header)
       +8   8  x
      table[0] = +8  x

    record D: 24 bytes, address aligned to 8, waste 0 of 4 allowed
        0   8  (header)
       +8   8  p
      +16   8  x
      table[0] = +16  x

    record New: 24 bytes, address aligned to 8, waste 0 of 4 allowed
        0   8  (header)
       +8   8  y
      +16   8  x
      table[0] = +16  x
      table[1] = +8  y

    function gety: 3 types, 50 calls
      y  table[1]     3 loads

    function getx: 3 types, 1 call
      x  table[0]     3 loads

    accesses: 0 direct, 2 by table, 0 unreached
    loads:    153 in all calls, against 51 if every access were direct
    records:  104 bytes in 5 types, 0 wasted
    tables:   5, with 6 entries in 6 slots
    changed:  table of A
    changed:  table of B
    changed:  y in gety, was table[0]

    """

  expect_kept(old_report, input, expected)
}

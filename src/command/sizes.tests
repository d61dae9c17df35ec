// An access reads a field of one size. A report settles that size, and --keep lists a change in it.
import server/scenarios
import ./tool { expect_kept, expect_mistake, expect_report, failure, run_keeping }

test "an access to fields of different sizes is a mistake" with scenarios {
  input = """
    record A \{ id: 4, age: 4 }
    record B \{ id: 8 }
    function f \{ id } from \{ A, B }
    """

  expect_mistake(input, "line 3, column 29: id has size 8 in B but 4 in A, and f reads both")
}

test "sizes are compared in the order of the `from` list" with scenarios {
  input = """
    function g \{ x, tag } from \{ D, C, B, A }
    record A \{ x: 8, tag: 4 }
    record B \{ x: 8, tag: 1 }
    record C \{ x: 8, tag: 2 }
    record D \{ x: 8, tag: 2 }
    """

  expect_mistake(input, "line 1, column 36: tag has size 1 in B but 2 in D, and g reads both")
}

test "a name may have two sizes if no function reads both" with scenarios {
  input = """
    record A \{ x: 8, id: 4 }
    record B \{ x: 8, id: 8 }
    function both \{ x } from \{ A, B }
    function small \{ id } from \{ A }
    function large \{ id } from \{ B }
    """

  expected = """
    record A: 20 bytes, address aligned to 8, waste 0 of 3 allowed
        0   8  (header)
       +8   8  x
      +16   4  id

    record B: 24 bytes, address aligned to 8, waste 0 of 4 allowed
        0   8  (header)
       +8   8  x
      +16   8  id

    function both: 2 types, 1 call
      x  direct +8    1 load

    function small: 1 type, 1 call
      id  direct +16   1 load, size 4

    function large: 1 type, 1 call
      id  direct +16   1 load, size 8

    accesses: 3 direct, 0 by table, 0 unreached
    loads:    3 in all calls, against 3 if every access were direct
    records:  44 bytes in 2 types, 0 wasted
    tables:   0, with 0 entries in 0 slots

    """

  expect_report(input, expected)
}

test "an access may read fields of different alignments" with scenarios {
  input = """
    record A \{ v: 16 }
    record B \{ v: 16 align 16 }
    function f \{ v } from \{ A, B }
    """

  expected = """
    record A: 24 bytes, address aligned to 8, waste 0 of 4 allowed
      -16  16  v
        0   8  (header)

    record B: 24 bytes, address aligned to 16, waste 0 of 4 allowed
      -16  16  v
        0   8  (header)

    function f: 2 types, 1 call
      v  direct -16   1 load

    accesses: 1 direct, 0 by table, 0 unreached
    loads:    1 in all calls, against 1 if every access were direct
    records:  48 bytes in 2 types, 0 wasted
    tables:   0, with 0 entries in 0 slots

    """

  expect_report(input, expected)
}

const one_size_report = """
  record A: 16 bytes, address aligned to 8, waste 0 of 2 allowed
      0   8  (header)
     +8   8  id

  function f: 1 type, 1 call
    id  direct +8    1 load

  accesses: 1 direct, 0 by table, 0 unreached
  loads:    1 in all calls, against 1 if every access were direct
  records:  16 bytes in 1 type, 0 wasted
  tables:   0, with 0 entries in 0 slots

  """

test "a resized field is listed, though all the function's types are new" with scenarios {
  input = `record B { id: 4, age: 4 } function f { id } from { B }`
  expected = """
    record B: 16 bytes, address aligned to 8, waste 0 of 2 allowed
        0   8  (header)
       +8   4  id
      +12   4  age

    function f: 1 type, 1 call
      id  direct +8    1 load

    accesses: 1 direct, 0 by table, 0 unreached
    loads:    1 in all calls, against 1 if every access were direct
    records:  16 bytes in 1 type, 0 wasted
    tables:   0, with 0 entries in 0 slots
    changed:  id in f, was direct +8

    """

  expect_kept(one_size_report, input, expected)
}

const two_sizes = `record A { id: 8 } record B { id: 4, age: 4 } function f { id } from { A }`

const two_sizes_report = """
  record A: 16 bytes, address aligned to 8, waste 0 of 2 allowed
      0   8  (header)
     +8   8  id

  record B: 16 bytes, address aligned to 8, waste 0 of 2 allowed
      0   8  (header)
     +8   4  id
    +12   4  age

  function f: 1 type, 1 call
    id  direct +8    1 load, size 8

  accesses: 1 direct, 0 by table, 0 unreached
  loads:    1 in all calls, against 1 if every access were direct
  records:  32 bytes in 2 types, 0 wasted
  tables:   0, with 0 entries in 0 slots

  """

test "a resized field is listed, though only the `from` list has changed" with scenarios {
  expect_kept(two_sizes_report, two_sizes, two_sizes_report + "changed:  nothing\n")
  expect_kept(
    two_sizes_report,
    two_sizes.replace(`from { A }`, `from { B }`),
    two_sizes_report.replace("size 8", "size 4") + "changed:  id in f, was direct +8\n",
  )
}

test "an older report that leaves a size unsettled can still be kept" with scenarios {
  (reaching, size) = each((`from { A }`, "size 8"), (`from { B }`, "size 4"))
  expect_kept(
    two_sizes_report.replace(", size 8", ""),
    two_sizes.replace(`from { A }`, reaching),
    two_sizes_report.replace("size 8", size) + "changed:  nothing\n",
  )
}

test "an access isn't listed just because its name has gained another size" with scenarios {
  input = """
    record New \{ id: 8 }
    record Blob \{ id: 1024 } ordered
    function f \{ id } from \{ New }
    function g \{ id } from \{ Blob }
    """

  expected = """
    record New: 16 bytes, address aligned to 8, waste 0 of 2 allowed
        0   8  (header)
       +8   8  id

    record Blob: 1,032 bytes, address aligned to 8, waste 0 of 256 allowed
          0     8  (header)
         +8  1024  id

    function f: 1 type, 1 call
      id  direct +8    1 load, size 8

    function g: 1 type, 1 call
      id  direct +8    1 load, size 1024

    accesses: 2 direct, 0 by table, 0 unreached
    loads:    2 in all calls, against 2 if every access were direct
    records:  1,048 bytes in 2 types, 0 wasted
    tables:   0, with 0 entries in 0 slots
    changed:  nothing

    """

  expect_kept(one_size_report, input, expected)
}

test "a resized lookup is listed, and an unreached access has no size" with scenarios {
  old_report = """
    record A: 24 bytes, address aligned to 8, waste 0 of 4 allowed
        0   8  (header)
       +8   8  id
      +16   8  x
      table[0] = +8  id

    record B: 24 bytes, address aligned to 8, waste 0 of 4 allowed
        0   8  (header)
       +8   8  x
      +16   8  id
      table[0] = +16  id

    function f: 2 types, 1 call
      id  table[0]     3 loads

    function idle: 0 types, 1 call
      id  unreached    0 loads

    accesses: 0 direct, 1 by table, 1 unreached
    loads:    3 in all calls, against 1 if every access were direct
    records:  48 bytes in 2 types, 0 wasted
    tables:   2, with 2 entries in 2 slots

    """

  input = """
    record C \{ id: 4, y: 4 } ordered
    record D \{ y: 4, id: 4 } ordered
    record E \{ id: 8 } ordered
    function f \{ id } from \{ C, D }
    function idle \{ id } from \{ }
    function g \{ y } from \{ C }
    """

  expected = """
    record C: 16 bytes, address aligned to 8, waste 0 of 2 allowed
        0   8  (header)
       +8   4  id
      +12   4  y
      table[0] = +8  id

    record D: 16 bytes, address aligned to 8, waste 0 of 2 allowed
        0   8  (header)
       +8   4  y
      +12   4  id
      table[0] = +12  id

    record E: 16 bytes, address aligned to 8, waste 0 of 2 allowed
        0   8  (header)
       +8   8  id

    function f: 2 types, 1 call
      id  table[0]     3 loads, size 4

    function idle: 0 types, 1 call
      id  unreached    0 loads

    function g: 1 type, 1 call
      y  direct +12   1 load

    accesses: 1 direct, 1 by table, 1 unreached
    loads:    4 in all calls, against 2 if every access were direct
    records:  48 bytes in 3 types, 0 wasted
    tables:   2, with 2 entries in 2 slots
    changed:  id in f, was table[0]

    """

  expect_kept(old_report, input, expected)
}

test "a report with a size of 0 isn't whole" with scenarios {
  message = `"old.report" isn't a whole report: line 11 is cut short or out of place`
  old_report = two_sizes_report.replace("size 8", "size 0")
  expect run_keeping(old_report, two_sizes) == failure(2, message)
}

test "a size with a sign isn't whole, and that's reported before the input's mistake"
    with scenarios {
  message = `"old.report" isn't a whole report: line 11 is cut short or out of place`
  old_report = two_sizes_report.replace("size 8", "size +8")
  expect run_keeping(old_report, `record A { id: 8 } function f { id } from { Missing }`)
    == failure(2, message)
}

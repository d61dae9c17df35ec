// This has every kind of line.
const sample = """
  record Label: 24 bytes, address aligned to 8, waste 0 of 4 allowed
     -8   8  color
      0   8  (header)
     +8   8  text
    table[0] = +8  text

  record Cursor: 1,032 bytes, address aligned to 16, waste 1,000 of 2,000 allowed
      -16    16  τ
        0     8  (header)
       +8  1000  (unused)
    +1008     8  text
    table[0] = +1008  text

  function show: 2 types, 1,000 calls
    text  table[0]     3 loads

  function paint: 1 type, 1 call
    color  direct -8    1 load, size 8
    text   direct +8    1 load

  function idle: 0 types, 1 call
    text  unreached    0 loads

  accesses: 2 direct, 1 by table, 1 unreached
  loads:    3,002 in all calls, against 1,002 if every access were direct
  records:  1,056 bytes in 2 types, 1,000 wasted
  tables:   2, with 2 entries in 2 slots
  changed:  table of Label
  changed:  text in show, was direct +8

  """

fn refusal(text: Str, header: Number = 8) -> Text? {
  _ = read(text, header) catch e { return e.reason }
  none
}

test "reads each record's fields, alignment and table, and each access's route" {
  text = each("", "\u{feff}") + sample
  report = read(text, header: 8)
  expect report.records.keys() == ["Label", "Cursor"]
  cursor = report.records["Cursor"]
  expect cursor.fields.keys() == ["τ", "text"] and cursor.align == 16
  expect cursor.fields.values()
    == [Place { offset: -16, size: 16 }, Place { offset: 1008, size: 8 }]
  expect cursor.table.map((slot, offset) => (Int(slot), offset)) == [(0, 1008)]
  expect report.accesses.map((names, _) => "{names.0} {names.1}")
    == ["show text", "paint color", "paint text", "idle text"]
  expect report.accesses.map((_, was) => was.route)
    == [:lookup(0), :direct(-8), :direct(8), :unreached]
}

// Returns the function, the field and the size of each access whose size the report settles.
fn sizes_in(text: Str) -> List<Text> {
  read(text, header: 8).accesses
    .filter_map(((function, field), was) => "{function} {field} {try was.bytes_read}")
}

test "an access's size is the one on its line, or else the only one that its name has" {
  expect sizes_in(sample) == ["show text 8", "paint color 8", "paint text 8"]

  stated = sample.replace("3 loads", "3 loads, size 4294967295")
  expect sizes_in(stated) == ["show text 4294967295", "paint color 8", "paint text 8"]

  unsettled =
    sample.replace("1000  (unused)", "1004  (unused)").replace("+1008     8", "+1012     4")
  expect sizes_in(unsettled) == ["paint color 8"]
}

test "an access's size has to be a positive number" {
  size = each("0", "-8", "+8", "8,", "1,024", "8.5", "eight", "", "8 8", "4294967296")
  expect refusal(sample.replace("size 8", "size {size}"))
    == "isn't a whole report: line 18 is cut short or out of place"
  expect refusal(sample.replace("3 loads", "3 loads, size {size}")) is not none
}

expect refusal(sample.replace("0 loads", "0 loads, size 8")) is not none

test "a report that's cut short is refused just if its totals haven't ended" {
  totals_end = sample.cut_text("\nchanged:").0.size
  for size in 0..=sample.size {
    reason = refusal(sample.first_bytes(size))
    expect (reason is none) == (size >= totals_end)
    expect reason is none or (reason is some(text) and text.starts_with("isn't a whole report: "))
  }
}

test "a report that has lost or repeated a line is refused" {
  lines = sample.cut_text("\nchanged:").0.lines()
  for at, line in lines {
    if line.is_empty() { continue }
    expect refusal((lines[..at] + lines[at + 1..]).join("\n")) is not none
    expect refusal((lines[..at + 1] + lines[at..]).join("\n")) is not none
  }
}

test "a report that has lost or repeated a record or a function is refused" {
  parts = sample.split_text("\n\n").list()
  for at in 0..parts.size {
    expect refusal((parts[..at] + parts[at + 1..]).join("\n\n")) is not none
    expect refusal((parts[..at + 1] + parts[at..]).join("\n\n")) is not none
  }
}

test "other text isn't a report" {
  expect refusal("") == "isn't a whole report: it ends too soon"
  expect refusal(`record A { x: 8 }`) == "isn't a whole report: line 1 is cut short or out of place"
  expect refusal(sample + "more\n") == "isn't a whole report: line 30 is cut short or out of place"
}

test "a number that no report could have is refused" {
  (good, bad) = each(
    ("-8   8  color", "-9223372036854775808   8  color"),
    ("-8   8  color", "9223372036854775807   8  color"),
    ("-8   8  color", "-8   0  color"),
    ("aligned to 8", "aligned to 0"),
    ("table[0]", "table[-1]"),
    ("table[0]", "table[9223372036854775807]"),
    ("direct -8", "direct eight"),
  )

  expect refusal(sample.replace(good, bad)) is not none
}

test "fields may not overlap each other or the header" {
  (good, bad) = each(("+8   8  text", "-9   8  text"), ("+8   8  text", "+7   8  text"))
  expect refusal(sample.replace(good, bad)) == "has fields that overlap, in record Label"
}

test "a report has to be for the same header" {
  header = each(0, 4, 16)
  expect refusal(sample, header) == "was made for --header 8, and not {header}"

  bare = """
    record Empty: 0 bytes, address aligned to 1, waste 0 of 0 allowed

    accesses: 0 direct, 0 by table, 0 unreached
    loads:    0 in all calls, against 0 if every access were direct
    records:  0 bytes in 1 type, 0 wasted
    tables:   0, with 0 entries in 0 slots
    """

  expect refusal(bare, header: 0) is none
  expect refusal(bare, header: 8) == "was made for --header 0, and not 8"
}

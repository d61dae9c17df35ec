import ./program { Positive }

fn record_of(sizes: [Int], allowed_waste: Size) -> Record {
  fields = sizes.map(size => {
    Field { name: "f", size: Positive(size), align: program.natural_alignment(Positive(size)) }
  })

  Record { name: "R", fields, allowed_waste }
}

test "loose fields fill the gap that a pin leaves" {
  record = record_of([1, 8, 4, 2, 1], 0)
  var frame = Frame.new(record, 8)
  expect frame.cost_to_pin(1, 16) == 8
  expect frame.cost_to_pin(1, 24) is none
  frame.pin(1, 16)
  expect frame.finish() == [14, 16, 8, 12, 15]
}

test "fields of one size are each packed by their own alignment" {
  fields = [4, 2, 1].map(align => Field { name: "f", size: 4, align })
  record = Record { name: "R", fields, allowed_waste: 0 }
  var frame = Frame.new(record, 2)
  frame.pin(2, 6)
  expect frame.finish() == [-4, 2, 6]
}

test "a field goes below the address if that saves padding" {
  record = record_of([4, 8], 0)
  expect Frame.new(record, 4).finish() == [4, -8]
}

type FieldSize = Int where 1 <= it <= 16
type Header = Int where 0 <= it <= 9
type Allowed = Int where 0 <= it <= 12
type Exponent = Int where 0 <= it <= 4

// A field that's aligned to the largest power of two, up to 2^exponent, that divides its size. With
// no exponent, it has no `align` of its own.
type Drawn { size: FieldSize, exponent: Exponent? }

fn drawn_record(drawn: [Drawn], allowed_waste: Size) -> Record {
  fields = drawn.map(field => {
    Field { name: "f", size: field.size, align: field.size.gcd(1 << (field.exponent else 3)) }
  })

  Record { name: "R", fields, allowed_waste }
}

test "a record with no pins wastes nothing" (fields: List<Drawn>, header: Header) {
  record = drawn_record(fields, 0)
  expect layout.checked(record, header, Frame.new(record, header).finish()) is not none
}

// The plain version has no bounds to take shortcuts by: it pins, packs and checks.
fn can_pin(frame: Frame, record: Record, header: Header, field: Int, offset: Int) -> Bool {
  end = offset + record.fields[field].size
  if 0 < end and offset < header { return false }
  for other, pin in frame.pins {
    if pin is some(at) and at < end and offset < at + record.fields[other].size { return false }
  }

  var trial = copy frame
  trial.pin(field, offset)
  layout.checked(record, header, trial.finish()) is not none
}

test "a pin is allowed just when the finished record would be sound" (
  fields: [Drawn; 5],
  header: Header,
  allowed: Allowed,
  choices: [u8; 5],
) {
  record = drawn_record(fields, allowed)
  var frame = Frame.new(record, header)
  unpinned = frame.finish()
  for field, choice in choices {
    offsets = List.filled_by(97, i => i - 48).filter(at => frame.cost_to_pin(field, at) is not none)
    expect offsets
      == List.filled_by(97, i => i - 48).filter(at => can_pin(frame, record, header, field, at))

    if offsets.is_empty() { continue }
    frame.pin(field, offsets[Int(choice) % offsets.size])
    expect layout.checked(record, header, frame.finish())?.waste == frame.waste()
  }

  for field in 0..5 { frame.unpin(field) }
  expect frame.finish() == unpinned
}

// Packing would put the 8 in the gap, and leave no room for the 12.
test "a pin is allowed if the hints finish the record, and they're followed unless they waste more" {
  record = record_of([4, 12, 8], 0)
  expect Frame.new(record, 8).cost_to_pin(0, 20) is none

  hints = [Hint { field: 1, offset: 8 }]
  var frame = Frame.new(record, 8, hints)
  expect frame.cost_to_pin(0, 20) == 12
  frame.pin(0, 20)
  expect frame.waste() == 0 and frame.finish() == [20, 8, 24]

  frame.unpin(0)
  frame.pin(0, -4)
  expect frame.waste() == 0 and frame.finish() == [-4, 16, 8]
}

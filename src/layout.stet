// What makes one record's layout sound, and the check that every layout has to pass.
import ./program { Number, Positive, Record }

// The bytes from start up to, but not including, end. Both are offsets from a record's address.
pub data Span { start: Int, end: Int }

// Each field's offset, in the order of the record's fields, and the bytes that the record takes.
// The record's address has to be a multiple of `align`.
pub data Layout { offsets: List<Int>, extent: Span, waste: Int, align: Positive }

pub spec fn is_sound(layout: Layout, record: Record, header: Int) -> Bool {
  layout.offsets.size == record.fields.size
    and has_no_overlap(layout.offsets, record, header)
    and is_aligned(layout.offsets, record)
    and is_address_alignment(layout.align, record, header)
    and is_within_allowance(layout, record, header)
    and (not record.is_ordered or is_in_order(layout.offsets, record, header))
}

pub spec fn has_no_overlap(offsets: [Int], record: Record, header: Int) -> Bool {
  require offsets.size == record.fields.size

  every i, field in record.fields {
    (offsets[i] + field.size <= 0 or header <= offsets[i]) and every j in 0..i {
      offsets[i] + field.size <= offsets[j] or offsets[j] + record.fields[j].size <= offsets[i]
    }
  }
}

pub spec fn is_aligned(offsets: [Int], record: Record) -> Bool {
  require offsets.size == record.fields.size

  every i, field in record.fields { offsets[i] % field.align == 0 }
}

// The alignment is enough for the header and for every field, and no more than one of them needs.
spec fn is_address_alignment(align: Positive, record: Record, header: Int) -> Bool {
  every field in record.fields { align % field.align == 0 }
    and every needed in 1..=8 {
      if header_needs(header, needed) { align % needed == 0 }
    }
    and (align == 1
      or header_needs(header, align)
      or any field in record.fields { field.align == align })
}

// A header is aligned as a field of its size would be.
spec fn header_needs(header: Int, align: Int) -> Bool {
  header > 0 and align is 2 | 4 | 8 and header % align == 0
}

// The extent is the least that holds the header and every field, and what's left of it is the
// waste.
pub spec fn is_within_allowance(layout: Layout, record: Record, header: Int) -> Bool {
  require layout.offsets.size == record.fields.size

  extent = layout.extent
  extent.start <= 0
    and header <= extent.end
    and every i, field in record.fields {
      extent.start <= layout.offsets[i] and layout.offsets[i] + field.size <= extent.end
    }
    and (extent.start == 0 or layout.offsets.has(extent.start))
    and (extent.end == header
      or any i, field in record.fields { layout.offsets[i] + field.size == extent.end })
    and layout.waste == extent.end - extent.start - header - record.fields.sum(f => Int(f.size))
    and layout.waste <= record.allowed_waste
}

// Each field is at the first multiple of its alignment from the end of the one before, or of the
// header.
pub spec fn is_in_order(offsets: [Int], record: Record, header: Int) -> Bool {
  offsets.size == record.fields.size and every i, field in record.fields {
    is_rounded_up(offsets[i], end_of_first(i, offsets, record, header), field.align)
  }
}

spec fn is_rounded_up(start: Int, least: Int, align: Positive) -> Bool {
  least <= start < least + align and start % align == 0
}

// Where the header and the first `count` fields of an ordered record end.
spec fn end_of_first(count: Int, offsets: [Int], record: Record, header: Int) -> Int {
  require 0 <= count <= offsets.size, count <= record.fields.size

  if count == 0 { header } else { offsets[count - 1] + record.fields[count - 1].size }
}

// There's only one way to lay the first `count` fields in order.
pub proof fn order_is_unique(a: [Int], b: [Int], record: Record, header: Int, count: Int) {
  require is_in_order(a, record, header), is_in_order(b, record, header), 0 <= count <= a.size
  claim every i in 0..count { a[i] == b[i] }

  if count > 0 { order_is_unique(a, b, record, header, count - 1) }
}

// A record's fields laid one after another, and the unused bytes that their alignments leave.
pub data Struct { offsets: List<Int>, padding: Int }

// Nothing lies beyond the last field, and the padding is all that's unused before its end.
spec fn is_padding_exact(laid: Struct, record: Record, header: Int) -> Bool {
  require laid.offsets.size == record.fields.size

  end = end_of_first(record.fields.size, laid.offsets, record, header)
  header <= end <= Int.max_value()
    and every i, field in record.fields { laid.offsets[i] + field.size <= end }
    and laid.padding == end - header - record.fields.sum(f => Int(f.size))
}

pub fn in_order(record: Record, header: Number) -> Struct {
  claim is_in_order(result.offsets, record, header)
  claim every other: List<Int> {
    if is_in_order(other, record, header) { other == result.offsets }
  } by {
    order_is_unique(other, result.offsets, record, header, other.size)
  }

  claim has_no_overlap(result.offsets, record, header) and is_padding_exact(result, record, header)

  var offsets = List<Int>(), end = Int(header)
  for done, field in record.fields {
    invariant offsets.size == done and end == end_of_first(done, offsets, record, header)

    invariant every i in 0..done {
      header <= offsets[i] and offsets[i] + record.fields[i].size <= end
    }

    start = end.round_up(field.align)
    offsets.push(start)
    end = start + field.size
  }

  Struct { offsets, padding: end - header - record.field_bytes() }
}

// Returns the layout that has these offsets, or none if it would break a rule.
pub fn checked(record: Record, header: Number, offsets: [Int]) -> Layout? {
  claim if result is some(layout) {
    layout.offsets == offsets and is_sound(layout, record, header)
  }

  // It never costs the user a layout that was sound.
  claim if result is none {
    every other: Layout {
      other.offsets != offsets or not is_sound(other, record, header)
    }
  }

  if offsets.size != record.fields.size { return none }
  if record.is_ordered and offsets != in_order(record, header).offsets { return none }
  var spans = List<Span>(), extent = Span { start: 0, end: header }
  for i, field in record.fields {
    span = Span { start: offsets[i], end: offsets[i] + field.size }
    if span.start % field.align != 0 or (0 < span.end and span.start < header) { return none }
    extent = Span { start: min(extent.start, span.start), end: max(extent.end, span.end) }
    spans.push(span)
  }

  waste = extent.end - extent.start - header - record.field_bytes()
  if waste > record.allowed_waste or not are_disjoint(spans) { return none }
  Layout { offsets, extent, waste, align: address_alignment(record, header) }
}

fn address_alignment(record: Record, header: Number) -> Positive {
  claim is_address_alignment(result, record, header)

  var align: Positive = if header == 0 { 1 } else { program.natural_alignment(header) }
  for field in record.fields { align = max(align, field.align) }
  prove every field in record.fields { align % field.align == 0 } by {
    smaller_power_divides(field.align, align)
  }

  prove every needed in 1..=8 {
    if header_needs(header, needed) { align % needed == 0 }
  } by {
    smaller_power_divides(needed, align)
  }

  align
}

proof fn smaller_power_divides(small: Positive, large: Positive) {
  require small.is_power_of_two(), large.is_power_of_two(), small <= large
  claim large % small == 0
}

pub fn are_disjoint(spans: [Span]) -> Bool {
  proved require every span in spans { span.start < span.end }
  claim result == every i in 0..spans.size {
    every j in 0..i { are_apart(spans[i], spans[j]) }
  }

  sorted = spans.sorted_by(span => span.start)
  for i in 1..sorted.size {
    if sorted[i].start < sorted[i - 1].end { return false }
  }

  true
}

spec fn are_apart(a: Span, b: Span) -> Bool { a.end <= b.start or b.end <= a.start }

// The harm that soundness rules out: writing one field never changes another, or the header.
pub proof fn each_byte_has_one_owner(layout: Layout, record: Record, header: Number, byte: Int) {
  require is_sound(layout, record, header)
  claim every i, field in record.fields {
    if layout.offsets[i] <= byte < layout.offsets[i] + field.size {
      not 0 <= byte < header and every j, other in record.fields {
        i == j or not layout.offsets[j] <= byte < layout.offsets[j] + other.size
      }
    }
  }
}

// The other harm that it rules out: a misaligned load, wherever the record is allocated.
pub proof fn fields_are_aligned_in_memory(
  layout: Layout,
  record: Record,
  header: Number,
  address: Int,
) {
  require is_sound(layout, record, header), address % layout.align == 0
  claim every i, field in record.fields { (address + layout.offsets[i]) % field.align == 0 }
  claim if header is 4 | 8 { address % header == 0 }
}

// An ordered record has a layout just when it can afford its padding.
pub proof fn only_padding_rules_out_order(record: Record, header: Number) {
  require record.is_ordered
  claim (checked(record, header, in_order(record, header).offsets) is not none)
    == (in_order(record, header).padding <= record.allowed_waste)

  Struct { offsets, padding } = in_order(record, header)
  if padding <= record.allowed_waste {
    extent = Span { start: 0, end: end_of_first(offsets.size, offsets, record, header) }
    align = address_alignment(record, header)
    prove is_sound(Layout { offsets, extent, waste: padding, align }, record, header)
  }
}

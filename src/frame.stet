// One record while it's being laid out. Some fields are pinned to offsets that other records share.
// The rest are loose, and are packed around the pins.
import ./layout { Span }
import ./program { Field, Number, Record }
import ./side { Side, align_up }

// Indexes of a record's two sides.
const above = 0
const below = 1

// Where a field is, as distances from the address on one side of it.
type Place { side: Int, span: Span }

// A field's size is a multiple of its alignment, so a place is aligned just when its offset is.
fn place_at(offset: Int, size: Int) -> Place {
  if offset >= 0 {
    return Place { side: above, span: Span { start: offset, end: offset + size } }
  }

  Place { side: below, span: Span { start: -offset - size, end: -offset } }
}

fn Place.offset(self) -> Int {
  if @side == above { @span.start } else { -@span.end }
}

pub type Frame {
  pub readonly fields: [Field],
  pub readonly allowed_waste: Int,
  packing_order: List<Int>,  // The strictest alignment comes first, and then the largest size.
  max_align: Int,
  pub readonly pins: List<Int?>,
  loose_bytes: Int,
  sides: [Side; 2],
}

pub fn Frame.new(record: Record, header: Number) -> Frame {
  fields = record.fields[..]
  var packing_order = List.filled_by(fields.size, i => i)
  packing_order.sort_by(i => (-fields[i].align, -fields[i].size))
  Frame {
    fields,
    allowed_waste: record.allowed_waste,
    packing_order,
    max_align: if packing_order.first() is some(first) { fields[first].align } else { 1 },
    pins: List.filled_by(fields.size, _ => none),
    loose_bytes: record.field_bytes(),
    sides: [Side.new(header), Side.new(0)],
  }
}

// Visits the multiples of `align` that would put the field against a pin or the header: on top of
// each side, and at the near end of each gap that has room.
pub fn Frame.each_snug_offset(self, field: Int, align: Int, visit: fn(Int)) {
  size = @fields[field].size
  visit(align_up(@sides[above].top, align))
  visit(-align_up(@sides[below].top + size, align))
  for gap in @sides[above].gaps {
    start = align_up(gap.start, align)
    if start + size <= gap.end { visit(start) }
  }

  for gap in @sides[below].gaps {
    end = align_up(gap.start + size, align)
    if end <= gap.end { visit(-end) }
  }
}

// Returns how many bytes the gaps between pins would grow by if this loose field were pinned here.
// Returns none if it wouldn't fit, or if the record would then waste too much.
pub fn Frame.cost_to_pin(self, field: Int, offset: Int) -> Int? {
  size = @fields[field].size
  place = place_at(offset, size)
  if offset & (@fields[field].align - 1) != 0 or not @sides[place.side].is_free(place.span) {
    return none
  }

  // Two bounds settle most cases without packing. At best, every loose byte fills a gap. At worst
  // none does, and one side is padded once.
  growth = @sides[place.side].gap_growth(place.span)
  gap_bytes = @sides[above].gap_bytes + @sides[below].gap_bytes + growth
  if gap_bytes - (@loose_bytes - size) > @allowed_waste { return none }
  tops = [max(@sides[place.side].top, place.span.end), @sides[1 - place.side].top]
  most_padding = min(padding(tops[0], @max_align), padding(tops[1], @max_align))
  if gap_bytes + most_padding <= @allowed_waste { return growth }

  var sides = copy @sides
  sides[place.side].occupy(place.span)
  if @pack(edit sides, skipped: field, visit: (_, _) => {}) > @allowed_waste { return none }
  growth
}

pub fn Frame.pin(edit self, field: Int, offset: Int) {
  require @pins[field] is none

  place = place_at(offset, @fields[field].size)
  @sides[place.side].occupy(place.span)
  @pins[field] = offset
  @loose_bytes -= @fields[field].size
}

// Does nothing to a loose field. Packing is greedy, so the waste may go up afterward.
pub fn Frame.unpin(edit self, field: Int) {
  offset = @pins[field].take() else return
  place = place_at(offset, @fields[field].size)
  @sides[place.side].release(place.span)
  @loose_bytes += @fields[field].size
}

// Returns the bytes that would be wasted if the record were finished now.
pub fn Frame.waste(self) -> Int {
  var sides = copy @sides
  @pack(edit sides, skipped: none, visit: (_, _) => {})
}

// Returns every field's offset.
pub fn Frame.finish(self) -> List<Int> {
  var offsets = copy @pins, sides = copy @sides
  _ = @pack(edit sides, skipped: none, visit: (field, offset) => { offsets[field] = offset })
  offsets.map(offset => offset else panic("packing places every loose field"))
}

// Puts each loose field in `sides`, passes its offset to `visit`, and returns the waste. With no
// pins that's 0, since the side below starts aligned and each field leaves it aligned for the next.
fn Frame.pack(self, edit sides: [Side; 2], skipped: Int?, visit: fn(Int, Int)) -> Int {
  for field in @packing_order {
    if @pins[field] is not none or skipped == field { continue }
    place = find_place(sides, @fields[field])
    sides[place.side].occupy(place.span)
    visit(field, place.offset())
  }

  sides[above].gap_bytes + sides[below].gap_bytes
}

// Chooses the first gap that has room, or else the top of the side that needs less padding.
fn find_place(sides: [Side; 2], field: Field) -> Place {
  for side in [above, below] {
    start = sides[side].find_gap(field.size, field.align) else continue
    return Place { side, span: Span { start, end: start + field.size } }
  }

  is_below = padding(sides[below].top, field.align) < padding(sides[above].top, field.align)
  side = if is_below { below } else { above }
  start = align_up(sides[side].top, field.align)
  Place { side, span: Span { start, end: start + field.size } }
}

fn padding(top: Int, align: Int) -> Int { align_up(top, align) - top }

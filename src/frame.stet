// One record while it's being laid out. Some fields are pinned to offsets that other records share.
// The rest are loose, and are packed around the pins.
import ./layout { Span }
import ./program { Field, Number, Record }
import ./side { Side, align_up }

// Indexes of a record's two sides.
const above = 0
const below = 1

// Where a field is, as distances from the address on one side of it.
type Place { side: Int, span: Span }

// A field's size is a multiple of its alignment, so a place is aligned just when its offset is.
fn place_at(offset: Int, size: Int) -> Place {
  if offset >= 0 {
    return Place { side: above, span: Span { start: offset, end: offset + size } }
  }

  Place { side: below, span: Span { start: -offset - size, end: -offset } }
}

// Fields of one size and alignment. They're packed together, so that the time that takes doesn't
// depend on how many there are.
type Shape { size: Int, align: Int, loose_count: Int }

// A suggested offset for one field. A record's hints are another way to finish it than packing.
// They're in the order of its fields, and the first has its way if two clash.
pub data Hint { field: Size, offset: Int }

pub type Frame {
  pub readonly fields: [Field],
  pub readonly allowed_waste: Int,
  pub readonly pins: List<Int?>,
  shapes: List<Shape>,  // The strictest alignment comes first, and then the largest size.
  shape_of: List<Int>,  // For each field.
  loose_bytes: Int,
  sides: [Side; 2],
  hints: [Hint],
}

pub fn Frame.new(record: Record, header: Number, hints: [Hint] = []) -> Frame {
  fields = record.fields[..]
  order = List.filled_by(fields.size, i => i).sorted_by(i => (-fields[i].align, -fields[i].size))
  var shapes = List<Shape>(), shape_of = List.filled(fields.size, 0)
  for alike in order.chunks_by(i => (fields[i].align, fields[i].size)) {
    for field in alike { shape_of[field] = shapes.size }
    first = fields[alike[0]]
    shapes.push(Shape { size: first.size, align: first.align, loose_count: alike.size })
  }

  Frame {
    fields,
    allowed_waste: record.allowed_waste,
    pins: List.filled_by(fields.size, _ => none),
    shapes,
    shape_of,
    loose_bytes: record.field_bytes(),
    sides: [Side.new(header), Side.new(0)],
    hints,
  }
}

// Visits the multiples of `align` that would put the field against a pin or the header: on top of
// each side, and at the near end of each gap that has room.
pub fn Frame.each_snug_offset(self, field: Int, align: Int, visit: fn(Int)) {
  size = @fields[field].size
  visit(align_up(@sides[above].top, align))
  visit(-align_up(@sides[below].top + size, align))
  for gap in @sides[above].gaps {
    start = align_up(gap.start, align)
    if start + size <= gap.end { visit(start) }
  }

  for gap in @sides[below].gaps {
    end = align_up(gap.start + size, align)
    if end <= gap.end { visit(-end) }
  }
}

// Returns an offset on each side that would put this field beyond the pins, with room before
// it for some of the other loose fields. `choose` is given how many have each shape, and says how
// many of them to leave room for.
pub fn Frame.outer_offsets(self, field: Int, choose: fn(Int) -> Int) -> [Int; 2] {
  var room = 0
  for index, shape in @shapes {
    is_counted = @pins[field] is none and @shape_of[field] == index
    room += shape.size * choose(shape.loose_count - Int(is_counted))
  }

  Field { size, align, .. } = @fields[field]
  [align_up(@sides[above].top + room, align), -align_up(@sides[below].top + room + size, align)]
}

// Returns how many bytes the gaps between pins would grow by if this loose field were pinned here.
// Returns none if it wouldn't fit, or if the record would then waste too much. This is the search's
// hot path, and it's some 5% slower unless it and `pack` are inlined.
pub inline fn Frame.cost_to_pin(self, field: Int, offset: Int) -> Int? {
  size = @fields[field].size
  place = place_at(offset, size)
  if not @has_room(field, place) { return none }

  // Two bounds settle most cases without packing. At best, every loose byte fills a gap. At worst
  // none does, and one side is padded once.
  growth = @sides[place.side].gap_growth(place.span)
  gap_bytes = @sides[above].gap_bytes + @sides[below].gap_bytes + growth
  if gap_bytes - (@loose_bytes - size) > @allowed_waste { return none }
  tops = [max(@sides[place.side].top, place.span.end), @sides[1 - place.side].top]
  max_align = @shapes[0].align
  most_padding = min(padding(tops[0], max_align), padding(tops[1], max_align))
  if gap_bytes + most_padding <= @allowed_waste { return growth }

  var sides = copy @sides
  sides[place.side].occupy(place.span)
  if @pack(edit sides, skipped: field, visit: (_, _) => {}) <= @allowed_waste { return growth }
  if not @hints.is_empty() and @can_finish_by_hints(field, offset) { growth } else { none }
}

fn Frame.can_finish_by_hints(self, field: Int, offset: Int) -> Bool {
  var trial = copy self
  trial.pin(field, offset)
  trial.with_hints_pinned().packed_waste() <= @allowed_waste
}

// Whether the field would be aligned here, and clear of the pins and the header.
fn Frame.has_room(self, field: Int, place: Place) -> Bool {
  place.span.start & (@fields[field].align - 1) == 0 and @sides[place.side].is_free(place.span)
}

// Packing is greedy, so it may not find the way that fields once filled the gaps between others.
fn Frame.with_hints_pinned(take self) -> Frame {
  for hint in @hints {
    Hint { field, offset } = hint
    place = place_at(offset, @fields[field].size)
    if @pins[field] is none and @has_room(field, place) { @pin(field, offset) }
  }

  self
}

pub fn Frame.pin(edit self, field: Int, offset: Int) {
  require @pins[field] is none

  place = place_at(offset, @fields[field].size)
  @sides[place.side].occupy(place.span)
  @pins[field] = offset
  @loose_bytes -= @fields[field].size
  @shapes[@shape_of[field]].loose_count -= 1
}

// Does nothing to a loose field. Packing is greedy, so the waste may go up afterward.
pub fn Frame.unpin(edit self, field: Int) {
  offset = @pins[field].take() else return
  place = place_at(offset, @fields[field].size)
  @sides[place.side].release(place.span)
  @loose_bytes += @fields[field].size
  @shapes[@shape_of[field]].loose_count += 1
}

// Returns the bytes that would be wasted if the record were finished now.
pub fn Frame.waste(self) -> Int {
  packed = @packed_waste()
  if @hints.is_empty() { packed } else { min(packed, @with_hints_pinned().packed_waste()) }
}

fn Frame.packed_waste(self) -> Int {
  var sides = copy @sides
  @pack(edit sides, skipped: none, visit: (_, _) => {})
}

// Returns every field's offset. The hints are followed unless that wastes more.
pub fn Frame.finish(self) -> List<Int> {
  if @hints.is_empty() { return @packed_offsets() }
  hinted = @with_hints_pinned()
  if hinted.packed_waste() <= @packed_waste() { hinted.packed_offsets() } else { @packed_offsets() }
}

fn Frame.packed_offsets(self) -> List<Int> {
  var sides = copy @sides, packed = List.filled(@shapes.size, Deque<Int>())
  _ = @pack(edit sides, skipped: none, visit: (shape, run) => {
    size = @shapes[shape].size
    for start in run.span.start..run.span.end by size {
      packed[shape].push_back(if run.side == above { start } else { -start - size })
    }
  })

  List.filled_by(@fields.size, field => {
    @pins[field] else packed[@shape_of[field]].pop_front() else panic("every loose field is packed")
  })
}

// Puts the loose fields in `sides`, and returns the waste. They go in gaps if they can, or else on
// top of the side that needs less padding. `visit` gets each run of fields that have one shape.
//
// With no pins the waste is 0, since the side below starts aligned, and each shape leaves it
// aligned for the next.
inline fn Frame.pack(self, edit sides: [Side; 2], skipped: Int?, visit: fn(Int, Place)) -> Int {
  for index, shape in @shapes {
    var left = shape.loose_count - Int(skipped is some(field) and @shape_of[field] == index)
    for side in [above, below] {
      left = sides[side].fill_gaps(shape.size, shape.align, left, span => {
        visit(index, Place { side, span })
      })
    }

    if left == 0 { continue }
    is_below = padding(sides[below].top, shape.align) < padding(sides[above].top, shape.align)
    side = if is_below { below } else { above }
    start = align_up(sides[side].top, shape.align)
    span = Span { start, end: start + left * shape.size }
    sides[side].occupy(span)
    visit(index, Place { side, span })
  }

  sides[above].gap_bytes + sides[below].gap_bytes
}

fn padding(top: Int, align: Int) -> Int { align_up(top, align) - top }

// The free space on one side of a record's address. Positions are distances from the address, so
// the same code serves both sides.
import ./layout { Span }

// Everything from `top` on is free, and so are the gaps below it. They're in order, and no two
// touch.
pub type Side { pub readonly top: Int, pub readonly gaps: List<Span>, pub readonly gap_bytes: Int }

// The first `reserved` bytes are never free.
pub fn Side.new(reserved: Int) -> Side { Side { top: reserved, gaps: [], gap_bytes: 0 } }

pub fn Side.is_free(self, span: Span) -> Bool {
  if span.start >= @top { return true }
  gap = @gaps.get(@first_gap_past(span.start)) else return false
  gap.start <= span.start and span.end <= gap.end
}

// Returns how much gap_bytes would grow if this free span were occupied. It's negative in a gap.
pub fn Side.gap_growth(self, span: Span) -> Int {
  if span.start >= @top { span.start - @top } else { span.start - span.end }
}

// Puts up to `count` aligned items in the gaps, nearest first, and returns how many are left over.
// `visit` gets the span of each run of them.
pub fn Side.fill_gaps(edit self, size: Int, align: Int, count: Int, visit: fn(Span)) -> Int {
  var left = count, at = 0
  while left > 0 and at < @gaps.size {
    start = align_up(@gaps[at].start, align)
    room = @gaps[at].end - start
    if room < size {
      at += 1
      continue
    }

    // What's left of this gap is looked at again, but has no room.
    fitted = min(left, room / size)
    run = Span { start, end: start + fitted * size }
    @occupy_gap(at, run)
    visit(run)
    left -= fitted
  }

  left
}

// The span has to be free.
pub fn Side.occupy(edit self, span: Span) {
  if span.start < @top { return @occupy_gap(@first_gap_past(span.start), span) }
  if span.start > @top { @gaps.push(Span { start: @top, end: span.start }) }
  @gap_bytes += span.start - @top
  @top = span.end
}

fn Side.occupy_gap(edit self, at: Int, span: Span) {
  @gap_bytes -= span.end - span.start
  before = Span { start: @gaps[at].start, end: span.start }
  after = Span { start: span.end, end: @gaps[at].end }
  match (before.start < before.end, after.start < after.end) {
    (false, false) => _ = @gaps.remove(at)
    (true, false) => @gaps[at] = before
    (false, true) => @gaps[at] = after
    (true, true) => {
      @gaps[at] = before
      @gaps.insert(at + 1, after)
    }
  }
}

// Undoes `occupy`.
pub fn Side.release(edit self, span: Span) {
  var freed = span, at = @first_gap_past(span.start)
  if at < @gaps.size and @gaps[at].start == freed.end { freed.end = @gaps.remove(at).end }
  if at > 0 and @gaps[at - 1].end == freed.start {
    at -= 1
    freed.start = @gaps.remove(at).start
  }

  if freed.end == @top {
    @top = freed.start
    @gap_bytes -= span.start - freed.start
  } else {
    @gaps.insert(at, freed)
    @gap_bytes += span.end - span.start
  }
}

fn Side.first_gap_past(self, position: Int) -> Int {
  @gaps.partition_point(gap => gap.end <= position)
}

// `align` is a power of two. This is `round_up` without its division.
pub fn align_up(position: Int, align: Int) -> Int { (position + align - 1) & -align }

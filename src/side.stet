// The free space on one side of a record's address. Positions are distances from the address, so
// the same code serves both sides.
import ./layout { Span }

// Everything from `top` on is free, and so are the gaps below it. They're in order, and no two
// touch.
pub type Side { pub readonly top: Int, pub readonly gaps: List<Span>, pub readonly gap_bytes: Int }

// The first `reserved` bytes are never free.
pub fn Side.new(reserved: Int) -> Side { Side { top: reserved, gaps: [], gap_bytes: 0 } }

pub fn Side.is_free(self, span: Span) -> Bool {
  if span.start >= @top { return true }
  gap = @gaps.get(@first_gap_past(span.start)) else return false
  gap.start <= span.start and span.end <= gap.end
}

// Returns how much gap_bytes would grow if this free span were occupied. It's negative in a gap.
pub fn Side.gap_growth(self, span: Span) -> Int {
  if span.start >= @top { span.start - @top } else { span.start - span.end }
}

// Returns the first aligned start in a gap that has room.
pub fn Side.find_gap(self, size: Int, align: Int) -> Int? {
  for gap in @gaps {
    start = align_up(gap.start, align)
    if start + size <= gap.end { return start }
  }

  none
}

// The span has to be free.
pub fn Side.occupy(edit self, span: Span) {
  @gap_bytes += @gap_growth(span)
  if span.start >= @top {
    if span.start > @top { @gaps.push(Span { start: @top, end: span.start }) }
    @top = span.end
    return
  }

  at = @first_gap_past(span.start)
  gap = @gaps.remove(at)
  if span.end < gap.end { @gaps.insert(at, Span { start: span.end, end: gap.end }) }
  if gap.start < span.start { @gaps.insert(at, Span { start: gap.start, end: span.start }) }
}

// Undoes `occupy`.
pub fn Side.release(edit self, span: Span) {
  var freed = span, at = @first_gap_past(span.start)
  if at < @gaps.size and @gaps[at].start == freed.end { freed.end = @gaps.remove(at).end }
  if at > 0 and @gaps[at - 1].end == freed.start {
    at -= 1
    freed.start = @gaps.remove(at).start
  }

  if freed.end == @top {
    @top = freed.start
    @gap_bytes -= span.start - freed.start
  } else {
    @gaps.insert(at, freed)
    @gap_bytes += span.end - span.start
  }
}

fn Side.first_gap_past(self, position: Int) -> Int {
  @gaps.partition_point(gap => gap.end <= position)
}

// `align` is a power of two. This is `round_up` without its division.
pub fn align_up(position: Int, align: Int) -> Int { (position + align - 1) & -align }

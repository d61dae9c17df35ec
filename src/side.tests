type Start = Int where 0 <= it < 24
type Length = Int where 1 <= it <= 6
type Step = occupy(Start, Length) | release(u8)

test "a Side agrees with a flag for each byte" (steps: List<Step>) {
  var side = Side.new(2), held = List<Span>()
  var is_used = List.filled_by(32, at => at < 2)
  for step in steps {
    match step {
      :occupy(start, length) => {
        span = Span { start, end: start + length }
        expect side.is_free(span) == not is_used[span.start..span.end].has(true)
        if not side.is_free(span) { continue }
        side.occupy(span)
        is_used[span.start..span.end].fill(true)
        held.push(span)
      }
      :release(choice) => {
        if held.is_empty() { continue }
        span = held.remove(Int(choice) % held.size)
        side.release(span)
        is_used[span.start..span.end].fill(false)
      }
    }

    top = (is_used.find_last_where(used => used) else panic("two bytes are reserved")) + 1
    expect side.top == top
    expect side.gap_bytes == is_used[..top].count(used => not used)
    expect side.gaps.size == is_used[..top].chunks_by(used => used).count(run => not run[0])

    var filled = copy side, starts = List<Int>()
    left = filled.fill_gaps(4, 4, 2, run => for at in run.start..run.end by 4 { starts.push(at) })
    free = List.filled_by(top / 4, i => 4 * i).filter(at => not is_used[at..at + 4].has(true))
    expect starts == free.first_items(2) and left == 2 - starts.size
    expect filled.gap_bytes == side.gap_bytes - 4 * starts.size
  }
}

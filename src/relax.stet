// Chooses accesses to lay the records out without. Agreeing with a kept or ordered record can cost
// far more calls than it saves, in groups that are too large for the search's moves to mend.
import ./conflicts { Anchor, ConflictGraph }
import ./program { Access }

// The indexes of some accesses to leave out, and the calls that they make in each part of the
// graph.
pub data Relaxation { left_out: Set<Int> = Set(), calls_by_part: Map<Size, Int> = Map() }

// One relaxation leaves out every access that a kept or ordered record holds to an offset, unless
// old code relies on it. If some of those are far colder than the rest, another leaves out just
// them.
pub fn choices(accesses: [Access], anchors: [Anchor?], graph: ConflictGraph) -> List<Relaxation> {
  var held_by_part = Map<Size, List<Int>>()
  for i, access in accesses {
    anchor = anchors[i] else continue
    if anchor.was_direct { continue }
    held_by_part.get_or_insert(graph.part_of_record[access.targets[0].record], []).push(i)
  }

  var whole = Relaxation {}, cold = Relaxation {}
  for part, held in held_by_part {
    coldest_first = held.sorted_by(i => accesses[i].calls)
    calls = coldest_first.map(i => Int(accesses[i].calls))
    whole.left_out.extend(coldest_first)
    whole.calls_by_part[part] = calls.sum()

    count = cold_count(calls)
    cold.left_out.extend(coldest_first[..count])
    cold.calls_by_part[part] = calls[..count].sum()
  }

  if cold.left_out.size < whole.left_out.size { [cold, whole] } else { [whole] }
}

// Cuts the sorted numbers of calls where the next one outweighs all before it by the largest
// factor. Returns how many come before the cut, which is all of them if none outweighs those before
// it.
fn cold_count(calls: [Int]) -> Size {
  var count = calls.size, widest = 1.0, sum = 0
  for i, next in calls {
    if i > 0 and F64(next) / F64(sum) > widest { (count, widest) = (i, F64(next) / F64(sum)) }
    sum += next
  }

  count
}

expect cold_count([]) == 0 and cold_count([7]) == 1 and cold_count([1, 1, 2, 3]) == 4
expect cold_count([1, 1, 3]) == 2 and cold_count([1, 2, 5, 1000, 5000]) == 3

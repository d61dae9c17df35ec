// The search's start, which colors one group after another and never goes back.
import ./coloring
import ./conflicts { Anchored, ConflictGraph }
import ./draft { Draft }
import ./frame { Frame }

// Puts earlier direct accesses back where it can, and then colors the groups in this order.
pub fn color(take frames: List<Frame>, graph: ConflictGraph, order: [Int]) -> Draft {
  from frames

  coloring.restore(most_wanted_first(graph, order), edit frames)
  for group in order {
    coloring.color(graph.groups[group], edit frames, (edit _) => {})
  }

  Draft.new(frames, graph)
}

// Returns the anchored demands. Those that share an earlier offset with the most others in their
// group come first, since they're likely to be restored by the same pins.
fn most_wanted_first(graph: ConflictGraph, groups: [Int]) -> List<Anchored> {
  var ranked = List<(Int, Anchored)>()
  for group in groups {
    anchored = graph.anchored_demands([group])
    var votes = Map<Int?, Int>()
    for one in anchored { votes.increment(one.demand.earlier_offset()) }
    for one in anchored { ranked.push((votes[one.demand.earlier_offset()], one)) }
  }

  ranked.sort_by(((votes, one)) => (-votes, -one.demand.calls))
  ranked.map(((_, one)) => one)
}

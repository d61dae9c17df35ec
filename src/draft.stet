// The two forms that the search holds its layouts in. A draft can still be colored, and an outcome
// is a draft whose loose fields have been packed.
//
// They're costed apart, because loose fields may happen to be packed at one offset. So an outcome
// may cost less than its draft, and a better draft may have a worse outcome.
import ./coloring { pin_of }
import ./conflicts { ConflictGraph, Group }
import ./cost { Ledger, Loss, loss_in }
import ./frame { Frame }

// There's a frame for each record. The ledger only counts an access as direct if pins make it so.
pub data Draft { frames: List<Frame>, ledger: Ledger }

pub fn Draft.new(take frames: List<Frame>, graph: ConflictGraph) -> Draft {
  from frames

  waste = frames.map(frame => frame.waste())
  losses = graph.groups.map(group => loss_by_pins(group, frames))
  Draft { frames, ledger: Ledger { losses, waste } }
}

pub fn loss_by_pins(group: Group, frames: [Frame]) -> Loss {
  loss_in(group, target => pin_of(target, frames))
}

pub fn Draft.finish(self, graph: ConflictGraph) -> Outcome {
  Outcome.new(@frames.map(frame => frame.finish()), @ledger.waste, graph)
}

// The offset of each field of each record.
pub data Outcome { offsets: List<List<Int>>, ledger: Ledger }

pub fn Outcome.new(
  take offsets: List<List<Int>>,
  take waste: List<Int>,
  graph: ConflictGraph,
) -> Outcome {
  losses = graph.groups.map(group => loss_in(group, target => offsets[target.record][target.field]))
  Outcome { offsets, ledger: Ledger { losses, waste } }
}

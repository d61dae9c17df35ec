// What a coloring of the conflict graph costs. In a Loss or a Cost, the first field matters more
// than any amount of the second.
import ./conflicts { ConflictGraph, Demand, Group }
import ./program { Target }

// What some accesses cost. `moved` counts those that were direct in an earlier report and aren't at
// that offset now, and `calls` counts their calls through tables.
pub data Loss { moved: Int = 0, calls: Int = 0 }

pub Loss is Ordered

// An earlier report can ask for offsets so far out that an Int wouldn't hold the wasted bytes.
pub data Cost { loss: Loss = Loss {}, waste: i128 = 0 }

pub Cost is Ordered

fn Loss.add(edit self, other: Loss) {
  @moved += other.moved
  @calls += other.calls
}

// `direct_at` is none if the demand's access needs a table.
pub fn loss_of(demand: Demand, direct_at: Int?) -> Loss {
  Loss {
    moved: Int(demand.earlier_offset() is some(offset) and direct_at != offset),
    calls: if direct_at is none { demand.calls } else { 0 },
  }
}

pub fn loss_in(group: Group, offset_of: fn(Target) -> Int?) -> Loss {
  var loss = Loss {}
  for demand in group.demands {
    loss.add(loss_of(demand, group.agreed_offset(demand, offset_of)))
  }

  loss
}

pub fn total_loss(losses: [Loss]) -> Loss {
  var sum = Loss {}
  for loss in losses { sum.add(loss) }
  sum
}

pub fn total_waste(waste: [Int]) -> i128 { waste.sum(bytes => i128(bytes)) }

// The loss of each group, and the waste of each record.
pub data Ledger { losses: List<Loss>, waste: List<Int> }

pub fn Ledger.total(self) -> Cost {
  Cost { loss: total_loss(@losses), waste: total_waste(@waste) }
}

// Returns what each part of the graph costs, by its number.
pub fn Ledger.by_part(self, graph: ConflictGraph) -> List<Cost> {
  var costs = List.filled(graph.part_of_record.size, Cost {})
  for group, loss in @losses { costs[graph.part_of_group(group)].loss.add(loss) }
  for record, part in graph.part_of_record { costs[part].waste += @waste[record] }
  costs
}

// Takes the other's figures for each part that costs less there. Returns the records of those
// parts, so that the caller can take their layouts.
pub fn Ledger.take_cheaper_parts(edit self, other: Ledger, graph: ConflictGraph) -> List<Size> {
  own_costs = @by_part(graph)
  other_costs = other.by_part(graph)
  for group, loss in other.losses {
    part = graph.part_of_group(group)
    if other_costs[part] < own_costs[part] { @losses[group] = loss }
  }

  var taken = List<Size>()
  for record, part in graph.part_of_record {
    if other_costs[part] >= own_costs[part] { continue }
    @waste[record] = other.waste[record]
    taken.push(record)
  }

  taken
}

// Colors one node of the conflict graph. A color is an offset, on either side of the address.
//
// A field is only pinned where its record can still be finished within its allowed waste. So any
// group can be left out, wholly or in part, and its accesses then fall back to tables.
import ./conflicts { Demand, Group }
import ./frame { Frame }
import ./program { Target }

// How many offsets are tried for a group. More than this are only on offer if records have many
// gaps or fields of many sizes.
const max_candidates = 48

// How many offsets are chosen for a group as a whole. Each takes a pass over the group, so with no
// limit the time could grow with the square of its size.
const max_rounds = 4

// Pins the group's fields, which have to be loose. If no offset suits every demand, this takes the
// one that serves the most calls, and tries again for the demands that it didn't touch.
// `vary` may add to the offsets and reorder them. Of two that are equally good, the earlier wins.
pub fn color(group: Group, edit frames: [Frame], vary: fn(edit List<Int>)) {
  var open = List.filled_by(group.demands.size, i => i)
  var costs = List.filled(group.members.size, Cost.unknown)
  for _ in 0..max_rounds {
    var offsets = candidates(group, open, frames)
    vary(edit offsets)
    best = best_trial(group, open, frames, offsets, edit costs) else return
    for demand in best.served {
      for member in group.demands[demand].members {
        target = group.members[member]
        if frames[target.record].pins[target.field] is none {
          frames[target.record].pin(target.field, best.offset)
        }
      }
    }

    open.retain(demand => is_untouched(group, group.demands[demand], frames))
    if open.is_empty() { return }
  }

  for demand in open.sorted_by(demand => -group.demands[demand].calls) {
    serve_alone(group.demands[demand].members.map(member => group.members[member]), edit frames)
  }
}

// Pins one demand's loose fields if that makes them all agree, with no regard for other demands.
fn serve_alone(targets: [Target], edit frames: [Frame]) {
  pins = targets.filter_map(target => frames[target.record].pins[target.field])
  if pins.any(pin => pin != pins[0]) { return }

  loose = targets.filter(target => frames[target.record].pins[target.field] is none)
  demand = Demand { members: List.filled_by(loose.size, i => i), calls: 1 }
  group = Group { members: loose, demands: [demand] }
  offsets: List<Int> = if pins.is_empty() { candidates(group, [0], frames) } else { [pins[0]] }
  var costs = List.filled(loose.size, Cost.unknown)
  best = best_trial(group, [0], frames, offsets, edit costs) else return
  for target in loose { frames[target.record].pin(target.field, best.offset) }
}

fn is_untouched(group: Group, demand: Demand, frames: [Frame]) -> Bool {
  demand.members.all(member => {
    target = group.members[member]
    frames[target.record].pins[target.field] is none
  })
}

// What one offset would do for a group's open demands.
type Trial { offset: Int, served: List<Int>, lost_calls: Int, gap_growth: Int }

// What is known about pinning one member at the offset that's being tried.
type Cost = unknown | refused | grows(Int) | counted

// Returns none if no offset serves any of the open demands. `costs` is scratch space.
fn best_trial(
  group: Group,
  open: [Int],
  frames: [Frame],
  offsets: [Int],
  edit costs: [Cost],
) -> Trial? {
  var best: Trial? = none
  for offset in offsets {
    most_lost = best?.lost_calls else Int.max_value()
    trial = try_offset(group, open, frames, offset, most_lost, edit costs) else continue
    if best is some(so_far)
        and (so_far.lost_calls, so_far.gap_growth) <= (trial.lost_calls, trial.gap_growth) {
      continue
    }

    best = trial
  }

  best
}

// Returns none if the offset serves no demand, or as soon as it has lost more than `most_lost`.
fn try_offset(
  group: Group,
  open: [Int],
  frames: [Frame],
  offset: Int,
  most_lost: Int,
  edit costs: [Cost],
) -> Trial? {
  costs.fill(:unknown)
  var trial = Trial { offset, served: [], lost_calls: 0, gap_growth: 0 }
  for index in open {
    demand = group.demands[index]
    var fits = true
    for member in demand.members {
      if costs[member] is :unknown {
        target = group.members[member]
        growth = frames[target.record].cost_to_pin(target.field, offset)
        costs[member] = if growth is some(bytes) { :grows(bytes) } else { :refused }
      }

      fits = costs[member] is not :refused
      if not fits { break }
    }

    if not fits {
      trial.lost_calls += demand.calls
      if trial.lost_calls > most_lost { return none }
      continue
    }

    trial.served.push(index)
    for member in demand.members {
      if replace(edit costs[member], :counted) is :grows(bytes) { trial.gap_growth += bytes }
    }
  }

  if trial.served.is_empty() { none } else { trial }
}

// Returns the offsets that are snug in some member's record, those that suit the most coming first.
fn candidates(group: Group, open: [Int], frames: [Frame]) -> List<Int> {
  var is_open = List.filled(group.members.size, false), align = 1
  for demand in open {
    for member in group.demands[demand].members {
      target = group.members[member]
      is_open[member] = true
      align = max(align, frames[target.record].fields[target.field].align)
    }
  }

  var votes = Map<Int, Int>()
  for member, target in group.members {
    if not is_open[member] { continue }
    frame = frames[target.record]
    frame.each_snug_offset(target.field, align, offset => { votes.increment(offset) })
    own_align = frame.fields[target.field].align
    if own_align < align {
      frame.each_snug_offset(target.field, own_align, offset => { votes.increment(offset) })
    }
  }

  ranked = votes.entry_list().sorted_by(entry => (-entry.value, entry.key < 0, entry.key.abs()))
  var offsets = ranked.map(entry => entry.key)
  if offsets.size <= max_candidates { return offsets }

  // The highest is free in every record, so with enough allowed waste no access needs a table.
  highest = offsets.max() else panic("there are many")
  offsets.truncate(max_candidates - 1)
  offsets.push_unique(highest)
  offsets
}

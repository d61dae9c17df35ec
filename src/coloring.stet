// Colors one node of the conflict graph. A color is an offset, on either side of the address.
//
// A field is only pinned where its record can still be finished within its allowed waste. So any
// group can be left out, wholly or in part, and its accesses then fall back to tables.
import ./conflicts { Anchored, Demand, Group }
import ./frame { Frame }
import ./program { Target }

// How many offsets are tried for a group. More than this are only on offer if records have many
// gaps or fields of many sizes.
const max_candidates = 48

// How many offsets are chosen for a group as a whole. Each takes a pass over the group, so with no
// limit the time could grow with the square of its size.
const max_rounds = 4

// Pins the group's loose fields. If no offset suits every demand, this takes the one that serves
// the most calls, and tries again for the demands that it didn't touch.
// `vary` may add to the offsets and reorder them. Of two that are equally good, the earlier wins.
pub fn color(group: Group, edit frames: [Frame], vary: fn(edit List<Int>)) {
  is_held = has_held_demand(group, frames)
  var open = List.filled_by(group.demands.size, i => i)
  if is_held {
    open.retain(demand => is_open(group, group.demands[demand], frames))
  }

  var fits = List.filled(group.members.size, Fit.unknown)
  for _ in 0..max_rounds {
    if open.is_empty() { return }
    var offsets = candidates(group, open, frames, is_held)
    vary(edit offsets)
    best = best_trial(group, open, frames, offsets, edit fits) else return
    for demand in best.served {
      pin_loose(group, group.demands[demand], best.offset, edit frames)
    }

    open.retain(demand => not has_pin_at(group, group.demands[demand], best.offset, frames))
  }

  for demand in open.sorted_by(demand => -group.demands[demand].calls) {
    serve_alone(group, group.demands[demand], edit frames)
  }
}

// Pins one demand's loose fields if that makes them all agree, with no regard for other demands.
fn serve_alone(group: Group, demand: Demand, edit frames: [Frame]) {
  if only_offset(group, demand, frames) is some(offset) {
    return serve_at(group, demand, offset, edit frames)
  }

  alone = Group {
    members: demand.members.map(member => group.members[member]),
    demands: [Demand { members: List.filled_by(demand.members.size, i => i), calls: 1 }],
  }

  var fits = List.filled(demand.members.size, Fit.unknown)
  offsets = candidates(alone, [0], frames, is_held: false)
  best = best_trial(alone, [0], frames, offsets, edit fits) else return
  pin_loose(group, demand, best.offset, edit frames)
}

// Serves each demand at its earlier offset, unless one before it is in the way.
pub fn restore(anchored: [Anchored], edit frames: [Frame]) {
  for one in anchored {
    offset = one.demand.earlier_offset() else continue
    serve_at(one.group, one.demand, offset, edit frames)
  }
}

// Pins the demand's loose fields at this offset, if that serves it.
pub fn serve_at(group: Group, demand: Demand, offset: Int, edit frames: [Frame]) {
  if can_serve_at(group, demand, offset, frames) { pin_loose(group, demand, offset, edit frames) }
}

fn can_serve_at(group: Group, demand: Demand, offset: Int, frames: [Frame]) -> Bool {
  demand.allows(offset) and demand.members.all(member => {
    target = group.members[member]
    if pin_of(target, frames) is some(pin) { return pin == offset }
    frames[target.record].cost_to_pin(target.field, offset) is not none
  })
}

fn pin_loose(group: Group, demand: Demand, offset: Int, edit frames: [Frame]) {
  for member in demand.members {
    target = group.members[member]
    if pin_of(target, frames) is none { frames[target.record].pin(target.field, offset) }
  }
}

// Whether the demand isn't served yet, and still may be.
fn is_open(group: Group, demand: Demand, frames: [Frame]) -> Bool {
  offset = only_offset(group, demand, frames) else return true
  served_at(group, demand, frames) is none and can_serve_at(group, demand, offset, frames)
}

// Whether an anchor or a pin holds any demand to an offset. Most groups have neither, and this is
// far quicker than asking each demand if they share many members.
fn has_held_demand(group: Group, frames: [Frame]) -> Bool {
  group.demands.any(demand => demand.required_offset() is not none)
    or group.members.any(member => pin_of(member, frames) is not none)
}

// Returns the offset that an anchor or a pin holds the demand to, or none if it's free.
fn only_offset(group: Group, demand: Demand, frames: [Frame]) -> Int? {
  if demand.required_offset() is some(offset) { return offset }
  for member in demand.members {
    if pin_of(group.members[member], frames) is some(offset) { return offset }
  }

  none
}

// Returns the offset at which the pins make the demand's access direct, if they do.
pub fn served_at(group: Group, demand: Demand, frames: [Frame]) -> Int? {
  group.agreed_offset(demand, target => pin_of(target, frames))
}

fn has_pin_at(group: Group, demand: Demand, offset: Int, frames: [Frame]) -> Bool {
  demand.members.any(member => pin_of(group.members[member], frames) == offset)
}

pub fn pin_of(target: Target, frames: [Frame]) -> Int? { frames[target.record].pins[target.field] }

// What one offset would do for a group's open demands.
type Trial { offset: Int, served: List<Int>, lost_calls: Int, gap_growth: i128 }

// What is known about pinning one member at the offset that's being tried.
type Fit = unknown | refused | grows(Int) | counted

// Returns none if no offset serves any of the open demands. `fits` is scratch space.
fn best_trial(
  group: Group,
  open: [Int],
  frames: [Frame],
  offsets: [Int],
  edit fits: [Fit],
) -> Trial? {
  var best: Trial? = none
  for offset in offsets {
    most_lost = best?.lost_calls else Int.max_value()
    trial = try_offset(group, open, frames, offset, most_lost, edit fits) else continue
    if best is some(so_far)
        and (so_far.lost_calls, so_far.gap_growth) <= (trial.lost_calls, trial.gap_growth) {
      continue
    }

    best = trial
  }

  best
}

// Returns none if the offset serves no demand, or as soon as it has lost more than `most_lost`.
fn try_offset(
  group: Group,
  open: [Int],
  frames: [Frame],
  offset: Int,
  most_lost: Int,
  edit fits: [Fit],
) -> Trial? {
  fits.fill(:unknown)
  var trial = Trial { offset, served: [], lost_calls: 0, gap_growth: 0 }
  for index in open {
    demand = group.demands[index]
    var all_fit = true
    for member in demand.members {
      if fits[member] is :unknown { fits[member] = fit_at(group.members[member], offset, frames) }
      all_fit = fits[member] is not :refused
      if not all_fit { break }
    }

    if not all_fit or not demand.allows(offset) {
      trial.lost_calls += demand.calls
      if trial.lost_calls > most_lost { return none }
      continue
    }

    trial.served.push(index)
    for member in demand.members {
      if replace(edit fits[member], :counted) is :grows(bytes) { trial.gap_growth += bytes }
    }
  }

  if trial.served.is_empty() { none } else { trial }
}

inline fn fit_at(target: Target, offset: Int, frames: [Frame]) -> Fit {
  if pin_of(target, frames) is some(pin) {
    return if pin == offset { :grows(0) } else { :refused }
  }

  :grows(frames[target.record].cost_to_pin(target.field, offset) else return :refused)
}

// Returns the offsets that are snug in some member's record, or that some demand is held to. Those
// that suit the most come first.
fn candidates(group: Group, open: [Int], frames: [Frame], is_held: Bool) -> List<Int> {
  var votes = Map<Int, Int>(), is_free = List.filled(group.members.size, false), align = 1
  for index in open {
    demand = group.demands[index]
    if is_held and only_offset(group, demand, frames) is some(offset) {
      votes.get_or_insert(offset, 0) += demand.members.size
      continue
    }

    for member in demand.members {
      if replace(edit is_free[member], true) { continue }
      target = group.members[member]
      align = max(align, frames[target.record].fields[target.field].align)
    }
  }

  for member, target in group.members {
    if not is_free[member] { continue }
    frame = frames[target.record]
    frame.each_snug_offset(target.field, align, offset => { votes.increment(offset) })
    own_align = frame.fields[target.field].align
    if own_align < align {
      frame.each_snug_offset(target.field, own_align, offset => { votes.increment(offset) })
    }
  }

  ranked = votes.entry_list().sorted_by(entry => (-entry.value, entry.key < 0, entry.key.abs()))
  var offsets = ranked.map(entry => entry.key)
  if offsets.size <= max_candidates { return offsets }

  // The highest is free in every record, so with enough allowed waste no access needs a table.
  highest = offsets.max() else panic("there are many")
  offsets.truncate(max_candidates - 1)
  offsets.push_unique(highest)
  offsets
}

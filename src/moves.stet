// Improves a draft by random moves. A move uncolors a few groups around a lookup or a gap, colors
// them in another order, and keeps the result unless it's worse.
//
// Between moves, every frame can be finished within its record's allowed waste.
import random { Rng }
import ./coloring { pin_of, served_at }
import ./conflicts { ConflictGraph, Group }
import ./cost { Cost, Loss, loss_of, total_loss, total_waste }
import ./draft { Draft, loss_by_pins }
import ./frame { Frame }
import ./program { Target }

// The limits for each step of effort. Work is counted in fields visited and not by a clock, so that
// the answer is the same on every machine.
const max_work = 3_000_000
const max_sweeps = 1000

// A group with more members than this joins fewer moves, in proportion, as it costs more to color.
const large_group = 32
const max_neighbors = 8

pub type LocalSearch {
  pub readonly graph: ConflictGraph,
  pub readonly order: List<Int>,  // The groups, in the order that they get their turns.
  pub draft: Draft,
  rng: Rng,
  work_left: Int = 0,
  turn: Int = 0,  // How far the current sweep has got.
}

pub fn LocalSearch.new(
  take graph: ConflictGraph,
  take order: List<Int>,
  take start: Draft,
) -> LocalSearch {
  LocalSearch { graph, order, draft: start, rng: random.new(0) }
}

// Makes the moves for one step of effort.
pub fn LocalSearch.improve(edit self) {
  @work_left = max_work
  for _ in 0..max_sweeps {
    if @work_left <= 0 or @draft.ledger.total() == Cost {} { return }
    @sweep()
  }
}

// Makes a move around each group that could do better. If the work runs out, the next call goes on
// from there, or a large program's later groups would never get a turn.
fn LocalSearch.sweep(edit self) {
  @work_left -= @draft.frames.size + @order.size
  while @turn < @order.size {
    if @work_left <= 0 { return }
    group = @order[@turn]
    @turn += 1
    if not may_join(@graph.groups[group], edit @rng) { continue }
    @work_left -= @graph.groups[group].members.size
    record = @find_trouble(group) else continue
    @recolor(@pick_groups(group, record))
  }

  @turn = 0
}

fn may_join(group: Group, edit rng: Rng) -> Bool { rng.below(group.members.size) < large_group }

// Returns one of the group's records that has a part in its loss, or else one that wastes space.
fn LocalSearch.find_trouble(edit self, index: Int) -> Int? {
  group = @graph.groups[index]
  if @draft.ledger.losses[index] == Loss {} {
    return @rng.choice(
      group.members.filter(member => @draft.ledger.waste[member.record] > 0)
    )?.record
  }

  lost = group.demands.filter(
    demand => loss_of(demand, served_at(group, demand, @draft.frames)) != Loss {}
  )
  members = lost[@rng.below(lost.size)].members[..]
  group.members[members[@rng.below(members.size)]].record
}

// Returns the group and a few others from a short random walk that starts at the record.
fn LocalSearch.pick_groups(edit self, group: Int, record: Int) -> List<Int> {
  var picked: List<Int> = [group], at = record
  for _ in 0..@rng.between(1, max_neighbors) {
    neighbors = @graph.groups_by_record[at][..]
    neighbor = neighbors[@rng.below(neighbors.size)]
    if may_join(@graph.groups[neighbor], edit @rng) { picked.push_unique(neighbor) }
    if @rng.chance(0.5) {
      members = @graph.groups[picked[@rng.below(picked.size)]].members[..]
      at = members[@rng.below(members.size)].record
    }
  }

  // Otherwise the group that's in trouble has first choice.
  if @rng.chance(0.5) { @rng.shuffle(edit picked) }
  picked
}

// Colors the groups again in this order, and undoes that if it's worse.
fn LocalSearch.recolor(edit self, picked: [Int]) {
  var saved = List<(Target, Int?)>(), records = List<Int>()
  for group in picked {
    @work_left -= @graph.groups[group].demands.sum(demand => demand.members.size)
    for member in @graph.groups[group].members {
      saved.push((member, pin_of(member, @draft.frames)))
      records.push(member.record)
      @draft.frames[member.record].unpin(member.field)
    }
  }

  records.sort()
  records.dedup()
  @work_left -= records.sum(record => @draft.frames[record].fields.size)
  serve_anchored_at_random(@graph, picked, edit @draft.frames, edit @rng)
  for group in picked {
    color_at_random(@graph.groups[group], edit @draft.frames, edit @rng)
  }

  if @accept(picked, records) { return }
  for (member, _) in saved { @draft.frames[member.record].unpin(member.field) }
  for (member, pin) in saved {
    if pin is some(offset) { @draft.frames[member.record].pin(member.field, offset) }
  }
}

// The coloring serves all the demands that it can at one offset, which may take a field from where
// another demand is anchored. So the earlier direct ones are served alone first, and sometimes
// others.
fn serve_anchored_at_random(
  graph: ConflictGraph,
  groups: [Int],
  edit frames: [Frame],
  edit rng: Rng,
) {
  var anchored = graph.anchored_demands(groups)
  if anchored.is_empty() { return }
  rng.shuffle(edit anchored)
  coloring.restore(anchored, edit frames)
  count = if rng.chance(0.5) { 0 } else { rng.between(1, anchored.size) }
  for one in anchored[..count] {
    offset = one.demand.required_offset() else continue
    coloring.serve_at(one.group, one.demand, offset, edit frames)
  }
}

// The coloring only thinks of offsets next to a pin or the header. But fields may only be able to
// agree further out, with loose ones in between, so one member suggests such offsets too.
fn color_at_random(group: Group, edit frames: [Frame], edit rng: Rng) {
  member = group.members[rng.below(group.members.size)]
  outer = frames[member.record].outer_offsets(member.field, count => rng.between(0, count))
  coloring.color(group, edit frames, (edit offsets) => {
    for offset in outer { offsets.push_unique(offset) }
    rng.shuffle(edit offsets)

    // Otherwise a group would always take the tightest fit, even if a later one needs that place.
    if rng.chance(0.25) { offsets.truncate(rng.between(1, offsets.size)) }
  })
}

// Records the new costs of these groups and their records, unless they're worse. The loss counts
// before waste, and a tie is accepted so that the search can drift.
fn LocalSearch.accept(edit self, groups: [Int], records: [Int]) -> Bool {
  losses = groups.map(group => loss_by_pins(@graph.groups[group], @draft.frames))
  loss_before = total_loss(groups.map(group => @draft.ledger.losses[group]))
  if total_loss(losses) > loss_before { return false }

  waste = records.map(record => @draft.frames[record].waste())
  if total_loss(losses) == loss_before
      and total_waste(waste) > records.sum(record => i128(@draft.ledger.waste[record])) {
    return false
  }

  // A field that lost its pin may not be packed back into the gap that it left.
  for i, record in records {
    if waste[i] > @draft.frames[record].allowed_waste { return false }
  }

  for i, group in groups { @draft.ledger.losses[group] = losses[i] }
  for i, record in records { @draft.ledger.waste[record] = waste[i] }
  true
}

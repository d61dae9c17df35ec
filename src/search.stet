// Chooses every field's offset. It colors the conflict graph greedily, and then makes moves: it
// uncolors a few groups around a lookup or a gap, colors them in another order, and keeps the
// result unless it's worse. Wherever it chooses between two colorings, each part of the graph
// chooses for itself.
//
// Between moves, every frame can be finished within its record's allowed waste.
import random { Rng }
import ./coloring { pin_of, served_at }
import ./conflicts { Anchor, Anchored, ConflictGraph, Group }
import ./cost { Cost, Ledger, Loss, loss_in, loss_of, total_loss, total_waste }
import ./frame { Frame }
import ./program { Number, Program, Target }
import ./relax { Relaxation }

// The limits for each step of effort. Work is counted in fields visited and not by a clock, so that
// the answer is the same on every machine.
const max_work = 3_000_000
const max_sweeps = 1000

// A group with more members than this joins fewer moves, in proportion, as it costs more to color.
const large_group = 32
const max_neighbors = 8

type Search {
  graph: read ConflictGraph,
  frames: List<Frame>,
  ledger: Ledger,
  work_left: Int,
  turn: Int = 0,  // How far the current sweep has got.
}

// The offsets of each finished record. These may cost less than the pins that they came from,
// since loose fields can be packed at one offset too.
type Outcome { offsets: List<List<Int>>, ledger: Ledger }

// A search, and the best outcome that it has had.
type Attempt {
  source: read Program,
  hints: [List<Int?>],
  search: Search,
  best: Outcome,
  order: List<Int>,
  rng: Rng,
}

// Returns the offset of each field of each record. With an effort of 0 it makes no moves. Each step
// of effort goes on from the last, and the best outcome is kept, so more effort is never worse.
// If records were set aside, each access has one of the `anchors`, and each record has `hints`.
pub fn choose_offsets(
  source: Program,
  effort: Number,
  anchors: [Anchor] = [],
  hints: [List<Int?>] = [],
) -> List<List<Int>> {
  graph = conflicts.build(source, anchors)
  var attempt = Attempt.new(source, graph, hints)

  // A relaxed attempt has no hints, and random numbers of its own. So if no anchors are left, it
  // finds just the layouts that the program gets without the kept and ordered records.
  relaxations =
    relax.choices(source.accesses, anchors, graph).filter(one => attempt.may_gain_by(one))
  relaxed_graphs = relaxations.map(one => conflicts.build(source, anchors, one.left_out))
  var relaxed = relaxed_graphs.map(fewer => Attempt.new(source, fewer, []))
  for other in relaxed { attempt.learn_from(other) }

  for _ in 0..effort {
    if attempt.is_perfect() { break }
    for i, edit other in relaxed {
      if other.is_perfect() or not attempt.may_gain_by(relaxations[i]) { continue }
      other.step()
      attempt.learn_from(other)
    }

    attempt.step()
  }

  attempt.best.offsets
}

fn Attempt.new(source: Program, graph: ConflictGraph, hints: [List<Int?>]) -> Attempt {
  from source, graph, hints

  order = graph.coloring_order()
  search = color_greedily(source, graph, order, hints)
  best = search.finish()
  var attempt = Attempt { source, hints, search, best, order, rng: random.new(0) }

  // That order ignores calls, and moves seldom change which of two large groups has first choice.
  // A part that has lost nothing keeps its order, whatever the others need.
  costs = attempt.best.ledger.by_part(graph)
  if costs.any(part => part.loss != Loss {}) {
    by_calls = order.sorted_by(group => {
      if costs[graph.part_of_group(group)].loss == Loss {} { return 0 }
      -graph.groups[group].demands.sum(demand => demand.calls)
    })

    attempt.consider(color_greedily(source, graph, by_calls, hints))
  }

  attempt
}

fn Attempt.is_perfect(self) -> Bool { @best.ledger.total() == Cost {} }

// Spends one step of effort.
fn Attempt.step(edit self) {
  @search.improve(@order, edit @rng)
  @best.keep_better(@search.finish(), @search.graph)
}

// Takes the parts in which another coloring of the same graph does better.
fn Attempt.consider(edit self, take other: Search) {
  @best.keep_better(other.finish(), @search.graph)
  for record in @search.ledger.take_cheaper_parts(other.ledger, @search.graph) {
    swap(edit @search.frames[record], edit other.frames[record])
  }
}

// Whether some part has lost more calls than the relaxation would give up in it.
fn Attempt.may_gain_by(self, relaxation: Relaxation) -> Bool {
  costs = @best.ledger.by_part(@search.graph)
  relaxation.calls_by_part.any((part, calls) => costs[part].loss.calls > calls)
}

// Considers a relaxed attempt's best outcome, and its coloring with as many of the accesses that it
// left out as still fit.
fn Attempt.learn_from(edit self, relaxed: Attempt) {
  graph = @search.graph
  @best.keep_better(Outcome.new(graph, relaxed.best.offsets, relaxed.best.ledger.waste), graph)

  var frames = new_frames(@source, @hints)
  for record, edit frame in frames {
    for field, pin in relaxed.search.frames[record].pins {
      if pin is some(offset) { frame.pin(field, offset) }
    }
  }

  anchored = @order.filter(group => graph.groups[group].has_anchors)
  @consider(color_around_pins(frames, graph, anchored))
}

fn Outcome.new(
  graph: ConflictGraph,
  take offsets: List<List<Int>>,
  take waste: List<Int>,
) -> Outcome {
  losses = graph.groups.map(group => loss_in(group, target => offsets[target.record][target.field]))
  Outcome { offsets, ledger: Ledger { losses, waste } }
}

fn Outcome.keep_better(edit self, take other: Outcome, graph: ConflictGraph) {
  for record in @ledger.take_cheaper_parts(other.ledger, graph) {
    swap(edit @offsets[record], edit other.offsets[record])
  }
}

fn color_greedily(
  source: Program,
  graph: ConflictGraph,
  order: [Int],
  hints: [List<Int?>] = [],
) -> Search {
  from source, graph, hints

  color_around_pins(new_frames(source, hints), graph, order)
}

fn new_frames(source: Program, hints: [List<Int?>]) -> List<Frame> {
  from source, hints

  List.filled_by(source.records.size, i => {
    Frame.new(source.records[i], source.header, if hints.is_empty() { [] } else { hints[i][..] })
  })
}

// Of the groups in `order`, only those with anchors may have pins already.
fn color_around_pins(take frames: List<Frame>, graph: ConflictGraph, order: [Int]) -> Search {
  from frames, graph

  restore(most_wanted_first(graph, order), edit frames)
  for group in order {
    coloring.color(graph.groups[group], edit frames, (edit _) => {})
  }

  waste = frames.map(frame => frame.waste())
  losses = graph.groups.map(group => loss_by_pins(group, frames))
  Search { graph, frames, ledger: Ledger { losses, waste }, work_left: 0 }
}

// Serves each demand at its earlier offset, unless one before it is in the way.
fn restore(anchored: [Anchored], edit frames: [Frame]) {
  for one in anchored {
    offset = one.demand.anchor.earlier else continue
    coloring.serve_at(one.group, one.demand, offset, edit frames)
  }
}

// Returns the anchored demands. Those that share an earlier offset with the most others in their
// group come first, since they're likely to be restored by the same pins.
fn most_wanted_first(graph: ConflictGraph, groups: [Int]) -> List<Anchored> {
  var ranked = List<(Int, Anchored)>()
  for group in groups {
    anchored = graph.anchored_demands([group])
    var votes = Map<Int?, Int>()
    for one in anchored { votes.increment(one.demand.anchor.earlier) }
    for one in anchored { ranked.push((votes[one.demand.anchor.earlier], one)) }
  }

  ranked.sort_by(((votes, one)) => (-votes, -one.demand.calls))
  ranked.map(((_, one)) => one)
}

fn Search.finish(self) -> Outcome {
  Outcome.new(@graph, @frames.map(frame => frame.finish()), @ledger.waste)
}

// Makes the moves for one step of effort.
fn Search.improve(edit self, order: [Int], edit rng: Rng) {
  @work_left = max_work
  for _ in 0..max_sweeps {
    if @work_left <= 0 or @ledger.total() == Cost {} { return }
    @sweep(order, edit rng)
  }
}

// Makes a move around each group that could do better. If the work runs out, the next call goes on
// from there, or a large program's later groups would never get a turn.
fn Search.sweep(edit self, order: [Int], edit rng: Rng) {
  @work_left -= @frames.size + order.size
  for group in order[@turn..] {
    if @work_left <= 0 { return }
    @turn += 1
    if not @may_join(group, edit rng) { continue }
    @work_left -= @graph.groups[group].members.size
    record = @find_trouble(group, edit rng) else continue
    @recolor(@pick_groups(group, record, edit rng), edit rng)
  }

  @turn = 0
}

fn Search.may_join(self, group: Int, edit rng: Rng) -> Bool {
  rng.below(@graph.groups[group].members.size) < large_group
}

// Returns one of the group's records that has a part in its loss, or else one that wastes space.
fn Search.find_trouble(self, index: Int, edit rng: Rng) -> Int? {
  group = @graph.groups[index]
  if @ledger.losses[index] == Loss {} {
    return rng.choice(group.members.filter(member => @ledger.waste[member.record] > 0))?.record
  }

  lost =
    group.demands.filter(demand => loss_of(demand, served_at(group, demand, @frames)) != Loss {})
  members = lost[rng.below(lost.size)].members[..]
  group.members[members[rng.below(members.size)]].record
}

// Returns the group and a few others from a short random walk that starts at the record.
fn Search.pick_groups(self, group: Int, record: Int, edit rng: Rng) -> List<Int> {
  var picked: List<Int> = [group], at = record
  for _ in 0..rng.between(1, max_neighbors) {
    neighbors = @graph.groups_by_record[at][..]
    neighbor = neighbors[rng.below(neighbors.size)]
    if @may_join(neighbor, edit rng) { picked.push_unique(neighbor) }
    if rng.chance(0.5) {
      members = @graph.groups[picked[rng.below(picked.size)]].members[..]
      at = members[rng.below(members.size)].record
    }
  }

  // Otherwise the group that's in trouble has first choice.
  if rng.chance(0.5) { rng.shuffle(edit picked) }
  picked
}

// Colors the groups again in this order, and undoes that if it's worse.
fn Search.recolor(edit self, picked: [Int], edit rng: Rng) {
  var saved = List<(Target, Int?)>(), records = List<Int>()
  for group in picked {
    @work_left -= @graph.groups[group].demands.sum(demand => demand.members.size)
    for member in @graph.groups[group].members {
      saved.push((member, pin_of(member, @frames)))
      records.push(member.record)
      @frames[member.record].unpin(member.field)
    }
  }

  records.sort()
  records.dedup()
  @work_left -= records.sum(record => @frames[record].fields.size)
  serve_anchored_at_random(@graph, picked, edit @frames, edit rng)
  for group in picked {
    color_at_random(@graph.groups[group], edit @frames, edit rng)
  }

  if @accept(picked, records) { return }
  for (member, _) in saved { @frames[member.record].unpin(member.field) }
  for (member, pin) in saved {
    if pin is some(offset) { @frames[member.record].pin(member.field, offset) }
  }
}

// The coloring serves all the demands that it can at one offset, which may take a field from where
// another demand is anchored. So the earlier direct ones are served alone first, and sometimes
// others.
fn serve_anchored_at_random(
  graph: ConflictGraph,
  groups: [Int],
  edit frames: [Frame],
  edit rng: Rng,
) {
  var anchored = graph.anchored_demands(groups)
  if anchored.is_empty() { return }
  rng.shuffle(edit anchored)
  restore(anchored, edit frames)
  count = if rng.chance(0.5) { 0 } else { rng.between(1, anchored.size) }
  for one in anchored[..count] {
    offset = one.demand.anchor.required else continue
    coloring.serve_at(one.group, one.demand, offset, edit frames)
  }
}

// The coloring only thinks of offsets next to a pin or the header. But fields may only be able to
// agree further out, with loose ones in between, so one member suggests such offsets too.
fn color_at_random(group: Group, edit frames: [Frame], edit rng: Rng) {
  member = group.members[rng.below(group.members.size)]
  outer = frames[member.record].outer_offsets(member.field, count => rng.between(0, count))
  coloring.color(group, edit frames, (edit offsets) => {
    for offset in outer { offsets.push_unique(offset) }
    rng.shuffle(edit offsets)

    // Otherwise a group would always take the tightest fit, even if a later one needs that place.
    if rng.chance(0.25) { offsets.truncate(rng.between(1, offsets.size)) }
  })
}

// Records the new costs of these groups and their records, unless they're worse. The loss counts
// before waste, and a tie is accepted so that the search can drift.
fn Search.accept(edit self, groups: [Int], records: [Int]) -> Bool {
  losses = groups.map(group => loss_by_pins(@graph.groups[group], @frames))
  loss_before = total_loss(groups.map(group => @ledger.losses[group]))
  if total_loss(losses) > loss_before { return false }

  waste = records.map(record => @frames[record].waste())
  if total_loss(losses) == loss_before
      and total_waste(waste) > records.sum(record => i128(@ledger.waste[record])) {
    return false
  }

  // A field that lost its pin may not be packed back into the gap that it left.
  for i, record in records {
    if waste[i] > @frames[record].allowed_waste { return false }
  }

  for i, group in groups { @ledger.losses[group] = losses[i] }
  for i, record in records { @ledger.waste[record] = waste[i] }
  true
}

fn loss_by_pins(group: Group, frames: [Frame]) -> Loss {
  loss_in(group, target => pin_of(target, frames))
}

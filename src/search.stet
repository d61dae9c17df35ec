// Chooses every field's offset. An attempt colors the conflict graph greedily, and then improves on
// that by random moves. Where anchors cost more than they save, it also learns from relaxed
// attempts that leave some out. Between two colorings, each part of the graph chooses for itself.
import ./conflicts { Anchor, ConflictGraph }
import ./cost { Cost, Loss }
import ./draft { Draft, Outcome }
import ./frame { Frame }
import ./greedy
import ./hints { Hints, no_hints }
import ./moves { LocalSearch }
import ./program { Number, Program }
import ./relax { Relaxation }

// A search, and the best outcome that it has had, which needn't be that of its latest draft.
type Attempt { source: read Program, hints: read Hints, search: LocalSearch, best: Outcome }

// An attempt at the program without the accesses that a relaxation leaves out.
type Relaxed { relaxation: Relaxation, attempt: Attempt }

// Returns the offset of each field of each record. With an effort of 0 it makes no moves. Each step
// of effort goes on from the last, and the best outcome is kept, so more effort is never worse.
// `anchors` has an item for each access.
pub fn choose_offsets(
  source: Program,
  effort: Number,
  anchors: [Anchor?],
  hints: Hints,
) -> List<List<Int>> {
  var attempt = Attempt.new(source, conflicts.build(source, anchors), hints)
  var relaxed = relax.choices(source.accesses, anchors, attempt.search.graph)
    .filter(relaxation => attempt.may_gain_by(relaxation))
    .map(relaxation => Relaxed.new(source, anchors, relaxation))
  for other in relaxed { attempt.learn_from(other.attempt) }

  for _ in 0..effort {
    if attempt.is_perfect() { break }
    for edit other in relaxed {
      if other.attempt.is_perfect() or not attempt.may_gain_by(other.relaxation) { continue }
      other.attempt.step()
      attempt.learn_from(other.attempt)
    }

    attempt.step()
  }

  attempt.best.offsets
}

// It has no hints, and random numbers of its own. So if no anchors are left, it finds just the
// layouts that the program gets without the kept and ordered records.
fn Relaxed.new(source: Program, anchors: [Anchor?], take relaxation: Relaxation) -> Relaxed {
  from source

  graph = conflicts.build(source, anchors, relaxation.left_out)
  Relaxed { relaxation, attempt: Attempt.new(source, graph, no_hints) }
}

fn Attempt.new(source: Program, take graph: ConflictGraph, hints: Hints) -> Attempt {
  from source, hints

  order = graph.coloring_order()
  start = greedy.color(new_frames(source, hints), graph, order)
  best = start.finish(graph)
  var attempt = Attempt { source, hints, search: LocalSearch.new(graph, order, start), best }
  attempt.try_hottest_first()
  attempt
}

// The coloring order ignores calls, and moves seldom change which of two large groups has first
// choice. So each part that has lost anything is colored again, with its most called groups first.
// A part that has lost nothing keeps its order, so that it doesn't depend on what the others need.
fn Attempt.try_hottest_first(edit self) {
  graph = @search.graph
  costs = @best.ledger.by_part(graph)
  var losing = List<Int>(), others = List<Int>()
  for group in @search.order {
    edit list = if costs[graph.part_of_group(group)].loss == Loss {} { others } else { losing }
    list.push(group)
  }

  if losing.is_empty() { return }
  losing.sort_by(group => -graph.groups[group].demands.sum(demand => demand.calls))
  @consider_draft(greedy.color(new_frames(@source, @hints), graph, losing + others))
}

fn Attempt.is_perfect(self) -> Bool { @best.ledger.total() == Cost {} }

// Spends one step of effort.
fn Attempt.step(edit self) {
  @search.improve()
  @consider_outcome(@search.draft.finish(@search.graph))
}

// In the parts where the other costs less, it becomes the answer.
fn Attempt.consider_outcome(edit self, take other: Outcome) {
  for record in @best.ledger.take_cheaper_parts(other.ledger, @search.graph) {
    swap(edit @best.offsets[record], edit other.offsets[record])
  }
}

// Considers the other's outcome. In the parts where its pins cost less, moves also go on from it.
fn Attempt.consider_draft(edit self, take other: Draft) {
  @consider_outcome(other.finish(@search.graph))
  for record in @search.draft.ledger.take_cheaper_parts(other.ledger, @search.graph) {
    swap(edit @search.draft.frames[record], edit other.frames[record])
  }
}

// Whether some part has lost more calls than the relaxation would give up in it.
fn Attempt.may_gain_by(self, relaxation: Relaxation) -> Bool {
  costs = @best.ledger.by_part(@search.graph)
  relaxation.calls_by_part.any((part, calls) => costs[part].loss.calls > calls)
}

// Considers a relaxed attempt's best outcome, and its coloring with as many of the accesses that it
// left out as still fit.
fn Attempt.learn_from(edit self, relaxed: Attempt) {
  @consider_outcome(Outcome.new(relaxed.best.offsets, relaxed.best.ledger.waste, @search.graph))

  var frames = new_frames(@source, @hints)
  for record, edit frame in frames {
    for field, pin in relaxed.search.draft.frames[record].pins {
      if pin is some(offset) { frame.pin(field, offset) }
    }
  }

  anchored = @search.order.filter(group => {
    @search.graph.groups[group].demands.any(demand => demand.anchor is not none)
  })

  @consider_draft(greedy.color(frames, @search.graph, anchored))
}

fn new_frames(source: Program, hints: Hints) -> List<Frame> {
  from source, hints

  List.filled_by(source.records.size, i => {
    Frame.new(source.records[i], source.header, hints.for_record(i))
  })
}

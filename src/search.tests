// Compares the search with a plain version that tries every layout. The search can miss the best
// layout, so this holds it to what it finds today.
import random { Rng }
import ./drawn
import ./earlier { Report }
import ./layout { Span }
import ./plan
import ./program { Access, Field, Positive, Record, Target }
import ./report
import ./written { parsed }

const names: List<Text> = ["a", "b", "c", "d", "e"]

fn random_program(seed: Int) -> Program {
  var rng = random.new(seed), source = Program { header: 8, records: [], accesses: [] }
  for _ in 0..5 {
    chosen = rng.sample([0, 1, 2, 3, 4], rng.between(2, 3))
    fields = chosen.map(name => Field { name: names[name], size: 8, align: 8 })
    source.records.push(Record { name: "R", fields, allowed_waste: 8 * Int(rng.chance(0.2)) })
  }

  add_accesses(edit source, 12, edit rng)
  source
}

// Fields have different sizes, and now and then one name has two, though never in one access.
fn mixed_program(seed: Int) -> Program {
  var rng = random.new(seed), source = Program { header: 8, records: [], accesses: [] }
  usual_sizes = names.map(_ => 1 << rng.below(4))
  for _ in 0..rng.between(3, 4) {
    fields = rng.sample([0, 1, 2, 3], rng.between(1, 4)).map(name => {
      size = if rng.chance(0.3) { 1 << rng.below(4) } else { usual_sizes[name] }
      Field { name: names[name], size, align: size }
    })

    source.records.push(Record { name: "R", fields, allowed_waste: 2 * Int(rng.chance(0.3)) })
  }

  add_accesses(edit source, 6, edit rng)
  for access in source.accesses { unify_sizes(edit source.records, access) }
  source
}

fn unify_sizes(edit records: [Record], access: Access) {
  var sizes =
    records.map(record => record.fields.first_where(field => field.name == access.field)?.size)
  drawn.unify_sizes(edit sizes, access.targets.map(target => Int(target.record)))
  for i, edit record in records {
    size = sizes[i] else continue
    for edit field in record.fields {
      if field.name == access.field {
        field = Field { ..field, size, align: min(field.align, size) }
      }
    }
  }
}

fn add_accesses(edit source: Program, count: Int, edit rng: Rng) {
  for _ in 0..count {
    name = rng.below(5)
    var targets = List<Target>()
    for index, record in source.records {
      field = record.fields.find_where(field => field.name == names[name]) else continue
      if rng.chance(0.8) { targets.push(Target { record: index, field }) }
    }

    calls = Positive(rng.between(1, 9))
    source.accesses.push(Access { function: "f", field: names[name], calls, targets })
  }
}

// Returns each way to give a record's fields aligned bytes of their own, around an 8-byte header.
fn all_layouts(record: Record) -> List<List<Int>> {
  if record.is_ordered { return [drawn.struct_offsets(record.fields, header: 8)] }
  longest = 8 + record.fields.sum(field => Int(field.size)) + record.allowed_waste
  var partial: List<List<Span>> = [[Span { start: 0, end: 8 }]]
  for field in record.fields {
    places = List
      .filled_by(2 * longest, i => Span { start: i - longest, end: i - longest + field.size })
      .filter(place => place.start % field.align == 0)
    partial = partial.flat_map(taken => {
      places
        .filter(place => taken.all(other => can_share_record(place, other, longest)))
        .map(place => taken + [place])
    })
  }

  partial.map(taken => taken[1..].map(place => place.start))
}

fn can_share_record(a: Span, b: Span, longest: Int) -> Bool {
  (a.end <= b.start or b.end <= a.start) and max(a.end, b.end) - min(a.start, b.start) <= longest
}

// Counts the calls whose offsets differ, among the records that have been laid out so far.
fn calls_by_table(accesses: [Access], offsets: [List<Int>]) -> Int {
  accesses.sum(access => {
    differs = access.targets.any(target => {
      first = access.targets[0]
      target.record < offsets.size
        and offsets[target.record][target.field] != offsets[first.record][first.field]
    })

    if differs { access.calls } else { 0 }
  })
}

fn waste_of(record: Record, starts: [Int]) -> Int {
  end = List.filled_by(starts.size, i => starts[i] + record.fields[i].size).max() else 0
  max(end, 8) - min(starts.min() else 0, 0) - 8 - record.fields.sum(field => Int(field.size))
}

// The earlier direct accesses that have moved, the calls through tables and the wasted bytes. This
// is the tests' own version of cost.stet, and goes by the offsets alone.
type Score { moved: Int, calls: Int, waste: Int }

Score is Ordered

// Scores the records that have been laid out so far.
fn score(source: Program, offsets: [List<Int>], before: Report = Report {}) -> Score {
  moved = source.accesses.count(access => {
    before.route_of(access) is some(:direct(was)) and access.targets.any(target => {
      target.record < offsets.size and offsets[target.record][target.field] != was
    })
  })

  var waste = 0
  for i, starts in offsets { waste += waste_of(source.records[i], starts) }
  Score { moved, calls: calls_by_table(source.accesses, offsets), waste }
}

// The layouts that each record may have.
type Choices = List<List<List<Int>>>

// A record has no choice if its earlier offsets are still one of its layouts.
fn choices_since(before: Report, record: Record) -> List<List<Int>> {
  all = all_layouts(record)
  had = record.fields.filter_map(field => before.place_of(record.name, field.name)?.offset)
  if all.has(had) { [had] } else { all }
}

// Tries every way to lay out the records that aren't `done`. Laying out more never lowers a cost,
// so it gives up on a start that isn't cheaper.
fn can_beat(
  choices: Choices,
  edit done: List<List<Int>>,
  is_cheaper: fn([List<Int>]) -> Bool,
) -> Bool {
  if not is_cheaper(done) { return false }
  if done.size == choices.size { return true }
  for choice in choices[done.size] {
    done.push(choice)
    is_better = can_beat(choices, edit done, is_cheaper)
    _ = done.pop()
    if is_better { return true }
  }

  false
}

// Whether no layouts cost less than those that were found, which have to be among the choices.
fn is_cheapest<T: Ordered>(
  found: [List<Int>],
  choices: Choices,
  cost_of: fn([List<Int>]) -> T,
) -> Bool {
  for record, offsets in found { expect choices[record].has(offsets) }

  var done = List<List<Int>>()
  found_cost = cost_of(found)
  not can_beat(choices, edit done, offsets => cost_of(offsets) < found_cost)
}

fn has_fewest_lookups(found: [List<Int>], source: Program) -> Bool {
  choices = source.records.map(all_layouts)
  is_cheapest(found, choices, offsets => calls_by_table(source.accesses, offsets))
}

fn is_best(found: [List<Int>], source: Program, before: Report = Report {}) -> Bool {
  choices = source.records.map(record => choices_since(before, record))
  is_cheapest(found, choices, offsets => score(source, offsets, before))
}

fn planned(source: Program, effort: Number, kept: read Report? = none) -> List<List<Int>> {
  plan.make(source, effort, kept).layouts.map(placed => placed.offsets)
}

test "finds the fewest lookups on 300 small programs, where greed alone sometimes fails" {
  set_time_limit(120s)
  var improved = 0
  for seed in 0..300 {
    source = random_program(seed)
    found = planned(source, effort: 1)
    expect has_fewest_lookups(found, source)

    // This also shows that the plain version can find a better layout when there is one.
    start = planned(source, effort: 0)
    is_improved = score(source, found).calls < score(source, start).calls
    expect has_fewest_lookups(start, source) != is_improved
    improved += Int(is_improved)
  }

  expect improved >= 10
}

test "finds the fewest lookups on 1,500 small programs with fields of mixed sizes" {
  set_time_limit(120s)
  missed = List.filled_by(1500, seed => seed).filter(seed => {
    source = mixed_program(seed)
    not has_fewest_lookups(planned(source, effort: 1), source)
  })

  expect missed == []
}

fn score_of_part(source: Program, offsets: [List<Int>], graph: ConflictGraph, part: Size) -> Score {
  accesses = source.accesses.filter(access => {
    access.targets.any(target => graph.part_of_record[target.record] == part)
  })

  var waste = 0
  for i, record in source.records {
    if graph.part_of_record[i] == part { waste += waste_of(record, offsets[i]) }
  }

  Score { moved: 0, calls: calls_by_table(accesses, offsets), waste }
}

// Up to five of its records may waste a field's worth.
fn roomy_program(seed: Int) -> Program {
  var source = random_program(seed)
  for edit record in source.records[..seed % 6] { record.allowed_waste = 8 }
  source
}

test "each part takes the better of the two greedy orders, unless the first needs no table" {
  set_time_limit(120s)
  program_count = each(1, 4)
  var mixed = 0
  for seed in 0..200 {
    source = drawn.joined(List.filled_by(program_count, i => roomy_program(seed + 200 * i)))
    graph = conflicts.unanchored(source)
    order = graph.coloring_order()
    hottest_first = order.sorted_by(i => -graph.groups[i].demands.sum(demand => demand.calls))
    tried = [order, hottest_first].map(groups => {
      greedy.color(new_frames(source, no_hints), graph, groups).frames.map(frame => frame.finish())
    })

    start = planned(source, effort: 0)
    for part in Set.of(graph.part_of_record) {
      first = score_of_part(source, tried[0], graph, part)
      second = score_of_part(source, tried[1], graph, part)
      expected = if first.calls == 0 { first } else { min(first, second) }
      expect score_of_part(source, start, graph, part) == expected
    }

    mixed += Int(tried.all(offsets => score(source, start) < score(source, offsets)))
  }

  // Some of the joined programs do better than either order does as a whole.
  expect program_count == 1 or mixed >= 5
}

test "moves only trade waste for fewer calls through tables, and do save waste" {
  set_time_limit(120s)
  var saved_waste = 0
  for seed in 0..200 {
    source = roomy_program(seed)
    start = score(source, planned(source, effort: 0))
    searched = score(source, planned(source, effort: 1))
    expect searched <= start
    saved_waste += Int(start.calls == 0 and searched.waste < start.waste)
  }

  expect saved_waste >= 5
}

// Serving all that can be served at +8 would take N2's x from +16, where `right` needs it.
test "a cold link between two fresh records doesn't pull one away from its anchor" {
  text = """
    record N1 \{ x: 8, y: 8 } record N2 \{ x: 8, y: 8 }
    function left \{ x } from \{ N1 } calls 10
    function right \{ x } from \{ N2 } calls 10
    function link \{ x } from \{ N1, N2 } calls {each(1, 11)}
    """

  source = parsed(text)
  left = Anchor { offset: 8, held_by: :kept, was_direct: false }
  found = choose_offsets(source, effort: 1, [left, Anchor { ..left, offset: 16 }, none], no_hints)
  xs = found.map(offsets => offsets[0])
  expect if source.accesses[2].calls == 1 { xs == [8, 16] } else { xs == [8, 8] or xs == [16, 16] }
}

const labels: List<Text> = List.filled_by(24, i => "n{i}")

// Gives each record and function a name of its own, so that a report can tell them apart.
fn with_names(take source: Program) -> Program {
  for i, edit record in source.records { record.name = labels[i] }
  for i, edit access in source.accesses { access.function = labels[i] }
  source
}

// Returns a report for what the program may have grown from. Fewer types reached its functions,
// half the records had other names, some could waste more, and none was ordered.
fn report_before(source: Program, seed: Int) -> Text {
  var rng = random.new(seed), before = copy source
  for i, edit record in before.records {
    if rng.chance(0.5) { record.name = labels[12 + i] }
    if rng.chance(0.3) { record.allowed_waste += 8 }
    record.is_ordered = false
  }

  for edit access in before.accesses { access.targets.retain(_ => rng.chance(0.5)) }
  report.render(before, plan.make(before, effort: 0))
}

test "finds the best way to grow 1,000 small programs, and more effort is never worse" {
  set_time_limit(120s)
  var missed = List<Int>(), with_moves = 0
  for seed in 0..1000 {
    source = with_names(if seed % 4 == 0 { random_program(seed) } else { mixed_program(seed) })
    text = report_before(source, seed)
    before = earlier.read(text, header: 8)
    found = planned(source, effort: 1, before)
    if not is_best(found, source, before) { missed.push(seed) }
    searched = score(source, found, before)
    expect searched <= score(source, planned(source, effort: 0, before), before)
    with_moves += Int(searched.moved > 0)
  }

  expect missed == []
  expect with_moves >= 100
}

fn partly_ordered_program(seed: Int) -> Program {
  var source = with_names(if seed % 4 == 0 { random_program(seed) } else { mixed_program(seed) })
  for edit record in source.records[..1 + Int(seed % 3 == 0)] {
    drawn.make_ordered(edit record, header: 8)
  }

  source
}

test "finds the best way to agree with the ordered records of 1,000 small programs" {
  set_time_limit(120s)
  missed = List.filled_by(1000, seed => seed).filter(seed => {
    source = partly_ordered_program(seed)
    not is_best(planned(source, effort: 1), source)
  })

  expect missed == []
}

test "finds the best way to grow 1,000 small programs in which records have become ordered" {
  set_time_limit(120s)
  missed = List.filled_by(1000, seed => seed).filter(seed => {
    source = partly_ordered_program(seed)
    text = report_before(source, seed)
    before = earlier.read(text, header: 8)
    not is_best(planned(source, effort: 1, before), source, before)
  })

  expect missed == []
}

// The proofs end at the plan. This reads the printed report back as a compiler would, builds each
// record in a model of memory, and runs every access on every type that reaches it. What it expects
// comes from the drawn program, and never from the parser or the plan.
import random { Rng }
import ./drawn
import ./written { parsed }

type FieldSize = Int where 1 <= it <= 16
type Small = Int where 0 <= it <= 16
type Index = Int where 0 <= it < 5
type Exponent = Int where 0 <= it <= 5
type Multiple = Int where 1 <= it <= 3

type Width = small(FieldSize) | scaled(Exponent, Multiple)

// A field with an exponent has an `align`: that power of two, or the largest that its size allows.
type Shape { width: Width, exponent: Exponent? }
type Waste = usual | bytes(Small) | percent(u8)

// A function is reached by those of the records that it picks which have all its fields. Repeats in
// either list are dropped.
type Function { fields: List<Index>, picks: List<Index>, calls: FieldSize }

// Record r has field f if shapes[r][f] is given.
type World {
  header: Small,
  usual_waste: Small,
  shapes: [[Shape?; 5]; 5],
  waste: [Waste; 5],
  functions: List<Function>,
}

fn Shape.size(self) -> Int {
  match @width {
    :small(size) => size
    :scaled(exponent, multiple) => multiple << exponent
  }
}

fn Shape.align(self) -> Int { @size().gcd(1 << (@exponent else 3)) }

fn Shape.source(self) -> Text {
  if @exponent is none { "{@size()}" } else { "{@size()} align {@align()}" }
}

fn World.allowed(self, r: Int) -> Int {
  match @waste[r] {
    :usual => @usual_waste
    :bytes(count) => count
    :percent(share) => @shapes[r].sum(shape => shape?.size() else 0) * share / 100
  }
}

fn distinct(indexes: [Index]) -> List<Index> { Set.of(indexes).keys() }

fn World.reaching(self, function: Function) -> List<Index> {
  distinct(function.picks).filter(r => function.fields.all(f => @shapes[r][f] is not none))
}

// Returns the world with one size for each access, so that it's a valid program.
fn World.with_unified_sizes(take self) -> World {
  for function in @functions {
    types = @reaching(function).map(r => Int(r))
    for f in function.fields {
      var widths = @shapes.map(shapes => shapes[f]?.width)
      drawn.unify_sizes(edit widths, types)
      for r, width in widths {
        @shapes[r][f] = width.map(kept => Shape { width: kept, exponent: @shapes[r][f]?.exponent })
      }
    }
  }

  self
}

fn World.source(self) -> Text {
  var text = ""
  for r, shapes in @shapes {
    // Each record lists its fields in another order.
    order = List.filled_by(5, i => (i + r) % 5)
    fields = order.filter_map(f => shapes[f].map(shape => "f{f}: {shape.source()}"))
    text.add("record R{r} \{ {fields.join(", ")} }")
    text.add(match @waste[r] {
      :usual => "\n"
      :bytes(count) => " waste {count}\n"
      :percent(share) => " waste {share}%\n"
    })
  }

  for i, function in @functions {
    fields = distinct(function.fields).map(f => "f{f}").join(", ")
    types = @reaching(function).map(r => "R{r}").join(", ")
    text.add("function g{i} \{ {fields} } from \{ {types} } calls {function.calls}\n")
  }

  text
}

// One record as it was printed. `memory` has the label of each byte, and `table` each slot's
// offset.
type Printed { heading: Text, memory: Map<Int, Text> = Map(), table: Map<Int, Int> = Map() }

fn number(text: Str) -> Int { text.to_int() else panic("{text} isn't a number") }
fn slot_number(text: Str) -> Int { number(text.trim_prefix("table[").trim_suffix("]")) }

fn read_record(paragraph: Str) -> Printed {
  var printed = Printed { heading: paragraph.lines()[0] }
  for line in paragraph.lines()[1..] {
    match line.words().list() {
      [slot, "=", offset, label] => {
        expect not printed.table.has(slot_number(slot))
        expect printed.memory[number(offset)] == label
        printed.table[slot_number(slot)] = number(offset)
      }
      [offset, size, label] => for at in number(offset)..number(offset) + number(size) {
        if printed.memory.has(at) { panic("byte {at} has two owners") }
        printed.memory[at] = label
      }
      else => panic("unexpected line: {line}")
    }
  }

  expect printed.memory.keys().is_sorted() and printed.table.keys().is_sorted()
  printed
}

fn Printed.bytes_of(self, label: Str) -> List<Int> {
  @memory.filter_map((at, owner) => if owner == label { at } else { none })
}

// Counts the slots that have an entry, or lie between two that do.
fn Printed.slot_count(self) -> Int {
  used = @table.keys()
  last = used.last() else return 0
  List.filled_by(last + 1, slot => slot).count(slot => used.any(other => other <= slot))
}

fn World.check_record(self, r: Int, printed: Printed) {
  expect printed.bytes_of("(header)") == List.filled_by(@header, at => at)

  // The start and the alignment of the header and of each field.
  var parts: List<(Int, Int)> = if @header == 0 { [] } else { [(0, @header.gcd(8))] }
  var used = Int(@header)
  for f, shape in @shapes[r] {
    bytes = printed.bytes_of("f{f}")
    expect bytes.size == (shape?.size() else 0)
    used += bytes.size
    if shape is some(given) { parts.push((bytes[0], given.align())) }
  }

  // This is the lowest address above 0 at which every part is aligned in memory.
  address = List
      .filled_by(64, i => i + 1)
      .filter(at => parts.all(((start, align)) => (at + start) % align == 0))
      .min()
    else panic("no address suits R{r}")
  expect parts.all(((start, align)) => start % align == 0)

  extent =
    max((printed.memory.keys().max() else -1) + 1, 0) - min(printed.memory.keys().min() else 0, 0)
  expect printed.bytes_of("(unused)").size == extent - used
  expect extent - used <= @allowed(r)
  expect printed.heading
    == "record R{r}: {extent.with_noun("byte")}, address aligned to {address}, "
      + "waste {(extent - used).with_commas()} of {@allowed(r).with_commas()} allowed"
}

// Runs the access on each type that reaches it, and returns how many loads that took.
fn World.run_access(self, line: Str, field: Str, types: [Index], records: [Printed]) -> Int {
  expect line.words().first() == field
  expect Set.of(types.map(r => records[r].bytes_of(field).size)).size <= 1
  starts = types.map(r => records[r].bytes_of(field)[0])

  // The line has a size just if the records don't settle it.
  (way, stated) = line.cut_text(", size ")
  sizes = Set.of(records.map(record => record.bytes_of(field).size).filter(size => size > 0))
  expect (stated is not none) == (sizes.size > 1 and not types.is_empty())
  if stated is some(size) { expect size == "{records[types[0]].bytes_of(field).size}" }

  match way.words().list() {
    [_, "unreached", "0", "loads"] if types.is_empty() => 0
    [_, "direct", offset, "1", "load"] => {
      expect starts.size > 0 and starts.all(start => start == number(offset))
      1
    }
    [_, slot, count, "loads"] => {
      expect starts.any(start => start != starts[0])
      expect types.map(r => records[r].table[slot_number(slot)]) == starts
      expect number(count) == if @header == 0 { 2 } else { 3 }
      number(count)
    }
    else => panic("unexpected access: {line}")
  }
}

type Cost { loads: Int, calls: Int }

fn check_totals(paragraph: Str, records: [Printed], costs: [Cost]) {
  [accesses, loads, bytes, tables] = paragraph.lines().map(line => {
    line.replace(",", "").words().filter_map(word => word.to_int())
  }) else panic("unexpected totals: {paragraph}")

  expect accesses == [
    costs.count(cost => cost.loads == 1),
    costs.count(cost => cost.loads > 1),
    costs.count(cost => cost.loads == 0),
  ]

  expect loads == [
    costs.sum(cost => cost.calls * cost.loads),
    costs.sum(cost => cost.calls * min(cost.loads, 1)),
  ]

  expect bytes == [
    records.sum(record => record.memory.size),
    records.size,
    records.sum(record => record.bytes_of("(unused)").size),
  ]

  expect tables == [
    records.count(record => record.table.size > 0),
    records.sum(record => record.table.size),
    records.sum(record => record.slot_count()),
  ]
}

// Checks every line of the world's report, and returns its records.
fn World.check_report(self) -> List<Printed> {
  source = parsed(@source(), @header, :bytes(@usual_waste))
  paragraphs = render(source, plan.make(source, effort: 1)).split_text("\n\n").list()
  records = paragraphs[..5].map(read_record)
  for r, printed in records { @check_record(r, printed) }

  var costs = List<Cost>(), next = 5
  for i, function in @functions {
    if function.fields.is_empty() { continue }
    (fields, types, calls) = (distinct(function.fields), @reaching(function), function.calls)
    lines = paragraphs[next].lines()
    next += 1
    expect lines[0] == "function g{i}: {types.size.with_noun("type")}, {calls.with_noun("call")}"
    expect lines.size == 1 + fields.size
    for at, f in fields {
      costs.push(Cost { loads: @run_access(lines[1 + at], "f{f}", types, records), calls })
    }
  }

  expect paragraphs.size == next + 1
  check_totals(paragraphs[next], records, costs)
  records
}

test "a compiler that follows the report reads the right bytes" (world: World) {
  _ = world.with_unified_sizes().check_report()
}

fn random_shape(edit rng: Rng) -> Shape {
  if rng.chance(0.7) {
    return Shape { width: :small(rng.between(1, 16)), exponent: none }
  }

  exponent = Exponent(rng.below(6))
  Shape { width: :scaled(exponent, rng.between(1, 3)), exponent }
}

// Most records have most fields, so that the functions compete for offsets.
fn crowded_world(seed: Int) -> World {
  var rng = random.new(seed)
  var world = World {
    header: rng.below(17),
    usual_waste: rng.below(17),
    shapes: [[none; 5]; 5],
    waste: [:usual, :bytes(0), :bytes(rng.below(17)), :percent(10), :percent(u8(rng.below(256)))],
    functions: [],
  }

  for edit shapes in world.shapes {
    for edit shape in shapes {
      if rng.chance(0.8) { shape = random_shape(edit rng) }
    }
  }

  for _ in 0..24 {
    fields = List.filled_by(rng.between(1, 3), _ => Index(rng.below(5)))
    picks = List.filled_by(rng.between(2, 6), _ => Index(rng.below(5)))
    world.functions.push(Function { fields, picks, calls: rng.between(1, 16) })
  }

  world.with_unified_sizes()
}

test "the report is right for crowded programs, which have waste and empty slots" {
  set_time_limit(120s)
  records = List.filled_by(600, crowded_world).flat_map(world => world.check_report())
  expect records.count(record => record.bytes_of("(unused)").size > 0) >= 50
  expect records.count(record => record.table.size > 1) >= 50
  expect records.count(record => record.slot_count() > record.table.size) >= 3
}

test "with no header, the bytes from the last field up to the address are shown as unused" {
  source = parsed(`record A { x: 2 }`, header: 0, waste: :bytes(4))
  placed = layout.checked(source.records[0], 0, [-6]) else panic("this layout is sound")
  var out = ""
  add_layout(edit out, source.records[0], 0, placed)
  expect out.lines()[1..] == ["  -6  2  x", "  -4  4  (unused)"]
}

test "a function's columns line up for names outside ASCII" {
  text = `function f { τ, ab } from {} function g { τ } from {}`
  source = parsed(text)
  lines = render(source, plan.make(source, effort: 1)).lines().filter(line => line.starts_with(" "))
  expect lines
    == ["  τ   unreached    0 loads", "  ab  unreached    0 loads", "  τ  unreached    0 loads"]
}

test "a function's columns line up for letters that take two columns" {
  text = `function f { 名前, abc } from {} function g { 名, abc } from {}`
  source = parsed(text)
  lines = render(source, plan.make(source, effort: 1)).lines().filter(line => line.starts_with(" "))
  expect lines.map(line => line.cut_text("unreached").0)
    == ["  名前  ", "  abc   ", "  名   ", "  abc  "]
}

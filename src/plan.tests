import random { Rng }
import ./drawn
import ./program { Access, Allowance, Target, max_number }
import ./report
import ./written { parsed }

fn plan_of(text: Str, waste: Allowance) -> Plan { make(parsed(text, waste: waste), effort: 1) }

fn lookups(chosen: Plan) -> Int { chosen.routing.routes.count(route => route is :lookup(_)) }
fn waste_in(chosen: Plan) -> Int { chosen.layouts.sum(placed => placed.waste) }

test "two sides let a record agree with two others, with no waste" {
  chosen = plan_of(
    """
      record Named \{ name: 8 } record Aged \{ age: 8 } record Person \{ name: 8, age: 8 }
      function greet \{ name } from \{ Named, Person }
      function older \{ age } from \{ Aged, Person }
      """,
    :bytes(0),
  )

  expect chosen.routing.routes == [:direct(8), :direct(-8)]
}

fn triangle(x_calls: Int, y_calls: Int, z_calls: Int) -> Text {
  """
    record A \{ x: 8, y: 8 } record B \{ y: 8, z: 8 } record C \{ z: 8, x: 8 }
    function get_x \{ x } from \{ A, C } calls {x_calls}
    function get_y \{ y } from \{ A, B } calls {y_calls}
    function get_z \{ z } from \{ B, C } calls {z_calls}
    """
}

test "a table is used just when agreement would waste too much" {
  expect lookups(plan_of(triangle(1, 1, 1), :bytes(7))) == 1
  roomy = plan_of(triangle(1, 1, 1), :bytes(8))
  expect lookups(roomy) == 0 and waste_in(roomy) == 8
}

test "one record's allowance is enough to hold the gap" {
  chosen = plan_of(triangle(1, 1, 1).replace("x: 8 }", "x: 8 } waste 50%"), :bytes(0))
  expect lookups(chosen) == 0 and chosen.layouts.map(placed => placed.waste) == [0, 0, 8]
}

// Returns the lines of 200 records that each share a field with the next.
fn long_chain(calls: Int) -> List<Text> {
  var lines = List<Text>()
  for i in 0..200 {
    lines.push("record R{i} \{ f{i}: 8, f{i + 1}: 8 }")
    if i > 0 {
      lines.push("function get{i} \{ f{i} } from \{ R{i - 1}, R{i} } calls {calls}")
    }
  }

  lines
}

test "a long chain of records needs no table and no waste, in any order" {
  var lines = long_chain(calls: 1), rng = random.new(1)
  rng.shuffle(edit lines)
  expect lookups(plan_of(lines.join("\n"), :bytes(0))) == 0
}

// Each link has two offsets to choose from, and no move could turn so long a chain around.
test "a long chain agrees with an ordered record, wherever that joins it" {
  link = each(0, 1, 100, 101, 199)
  var lines = long_chain(calls: 5)
  lines.push("record O \{ f{link}: 8 } ordered function join \{ f{link} } from \{ O, R{link} }")
  expect lookups(plan_of(lines.join("\n"), :bytes(0))) == 0
}

test "a field that could go anywhere doesn't take the place that an ordered record needs" {
  text = """
    record A \{ x: 8, y: 8 } record B \{ x: 8, y: 8 } record O \{ y: 8 } ordered
    function hot \{ x } from \{ A, B } calls 1000
    function cold \{ y } from \{ A, O }
    """

  source = parsed(text)
  expect lookups(make(source, effort: 0)) == 0
}

// Half the fields are read, so the others have to fit the gaps between them exactly.
test "a record with an ordered one's fields agrees with it, though packing couldn't" (seed: u32) {
  var rng = random.new(seed)
  var fields = List.filled_by(12, i => "f{i}: {rng.between(1, 24)} align 1")
  var text = "record A \{ {fields.join(", ")} } ordered\n"
  if rng.chance(0.5) { fields.push("added: 5") }
  rng.shuffle(edit fields)
  text.add("record B \{ {fields.join(", ")} }\n")

  read = rng.sample(List.filled_by(12, i => "f{i}"), 6)
  text.add("function g \{ {read.join(", ")} } from \{ A, B }")
  source = parsed(text)
  expect lookups(make(source, effort: 0)) == 0
}

// Class n extends class n / 2, and adds a field.
test "single inheritance needs no table and no waste" {
  var text = ""
  for class in 1..64 {
    ancestors = List.filled_by(class.bit_width(), up => "f{class >> up}: 8")
    heirs = List.filled_by(64, n => n).filter(n => {
      n >= class and n >> (n.bit_width() - class.bit_width()) == class
    })

    text.add("record C{class} \{ {ancestors.join(", ")} }\n")
    text.add("function get{class} \{ f{class} } from \{ {heirs.map(n => "C{n}").join(", ")} }\n")
  }

  expect lookups(plan_of(text, :bytes(0))) == 0
}

// Each family is larger and hotter than the group that links them, so its own fields are pinned
// first. Those have enough sizes that the list of candidate offsets has to be cut.
test "with enough allowed waste, every access is direct" {
  var text = "", rng = random.new(each(0..3))
  common = List.filled_by(6, field => "f{field}: {rng.between(1, 200)}").join(", ")
  for family in 0..80 {
    own = "p: {rng.between(1, 200)}, q: {rng.between(1, 200)}"
    members = List.filled_by(81, member => "R{family}_{member}")
    text.add("record {members[0]} \{ {own}, {common} }\n")
    for member in members[1..] { text.add("record {member} \{ {own} }\n") }
    text.add("function own{family} \{ p, q } from \{ {members.join(", ")} } calls 2\n")
  }

  firsts = List.filled_by(80, family => "R{family}_0").join(", ")
  text.add("function all \{ f0, f1, f2, f3, f4, f5 } from \{ {firsts} }")
  source = parsed(text, waste: :bytes(10_000))
  expect lookups(make(source, effort: each(0, 1))) == 0
}

test "the largest sizes and allowances don't overflow" {
  text = triangle(4294967295, 4294967295, 4294967295).replace(": 8", ": 4294967295")
  expect lookups(plan_of(text, :percent(4294967295))) == 0
  expect lookups(plan_of(text, :bytes(4294967294))) == 1
}

test "the access with the fewest calls is the one that falls back" {
  for cold in 0..3 {
    calls = List.filled_by(3, i => if i == cold { 1 } else { 50 })
    chosen = plan_of(triangle(calls[0], calls[1], calls[2]), :bytes(0))
    expect lookups(chosen) == 1 and chosen.routing.routes[cold] is :lookup(_)
  }
}

test "a type that can't agree only costs the accesses that it reaches" {
  text = triangle(9, 9, 1) + ` record D { z: 8 } function other_z { z } from { B, D }`
  chosen = plan_of(text, :bytes(0))
  expect lookups(chosen) == 1 and chosen.routing.routes[3] is :direct(_)
}

// z is in the fewest records, so it would be colored last.
test "a hot access stays direct when thousands of types reach it" {
  var text = ""
  for i in 0..2000 {
    text.add(
      "record A{i} \{ x: 8, y: 8 } record B{i} \{ y: 8, z: 8 } record C{i} \{ z: 8, x: 8 }\n"
    )
  }

  a = List.filled_by(2000, i => "A{i}")
  b = List.filled_by(2000, i => "B{i}")
  c = List.filled_by(2000, i => "C{i}")
  text.add("function get_x \{ x } from \{ {(a + c).join(", ")} }\n")
  text.add("function get_y \{ y } from \{ {(a + b).join(", ")} }\n")
  text.add("function get_z \{ z } from \{ {(b + c[1..]).join(", ")} } calls 1000\n")
  chosen = plan_of(text, :bytes(0))
  expect lookups(chosen) == 1 and chosen.routing.routes[2] is :direct(_)
}

fn random_size(edit rng: Rng, largest: Int) -> Int {
  unit = 1 << rng.below(largest.bit_width())
  unit * rng.between(1, min(largest / unit, 5))
}

// Half the time the size gets an `align`, which is often the strictest that it can have.
fn random_shape(edit rng: Rng, size: Int) -> Text {
  most = size.trailing_zeros()
  align = 1 << min(rng.between(0, 3 * most), most)
  if rng.chance(0.5) { "{size} align {align}" } else { "{size}" }
}

// Returns a valid program of up to 12 records and 12 field names, whose lines are in any order.
fn random_source(edit rng: Rng, largest: Int) -> Text {
  names = List.filled_by(rng.between(1, 12), name => name)
  records = List.filled_by(rng.between(1, 12), _ => {
    rng.sample(names, rng.between(names.size / 2, names.size))
  })

  var sizes = names.map(_ => {
    usual = random_size(edit rng, largest)
    records.map(_ => if rng.chance(0.3) { random_size(edit rng, largest) } else { usual })
  })

  var lines = List<Text>()
  for i in 0..rng.below(16) {
    needed = rng.sample(names, rng.between(1, min(names.size, 3)))
    reaching = List
      .filled_by(records.size, r => r)
      .filter(r => needed.all(name => records[r].has(name)) and rng.chance(0.6))
    for name in needed { drawn.unify_sizes(edit sizes[name], reaching) }
    types = reaching.map(r => "R{r}")
    fields = needed.map(name => "f{name}")
    calls = rng.between(1, largest)
    lines.push("function g{i} \{ {fields.join(", ")} } from \{ {types.join(", ")} } calls {calls}")
  }

  for r, held in records {
    fields = held.map(name => "f{name}: {random_shape(edit rng, sizes[name][r])}")
    allowances: List<Text> = ["0", "{rng.below(largest)}", "{rng.below(30)}%"]
    lines.push("record R{r} \{ {fields.join(", ")} } waste {allowances[rng.below(3)]}")
  }

  rng.shuffle(edit lines)
  lines.join("\n")
}

// `make` panics if a layout fails the proved check, so a plan that it returns is right.
fn lay_out_random_source(seed: Int, effort: Number) {
  var rng = random.new(seed)
  largest = [4, 16, 64, 4096, max_number][rng.below(5)]
  header = [0, 8, rng.below(17), rng.between(0, largest)][rng.below(4)]
  text = random_source(edit rng, largest)
  source = parsed(text, header)
  chosen = make(source, effort)
  expect report.render(source, chosen).count("record R") == text.count("record R")
}

test "every valid input gets a layout from the greedy coloring" (seed: u32) {
  for i in 0..10 { lay_out_random_source(10 * Int(seed) + i, effort: 0) }
}

test "every valid input gets a layout from the search" (seed: u32) {
  set_time_limit(120s)
  lay_out_random_source(seed, effort: 1)
}

test "an ordered record's offsets don't depend on the effort or the kept report" (seed: u32) {
  set_time_limit(120s)
  var rng = random.new(seed)
  largest = [4, 16, 4096, max_number][rng.below(4)]
  header = [0, 8, rng.between(0, largest)][rng.below(3)]
  text = random_source(edit rng, largest)
  unordered = parsed(text, header)
  var printed = report.render(unordered, make(unordered, effort: 0))

  // Other records are ordered each time, so they gain the word, keep it and lose it.
  for _ in 0..3 {
    var source = copy unordered
    for edit record in source.records {
      if rng.chance(0.4) { drawn.make_ordered(edit record, header) }
    }

    effort = Int(rng.chance(0.1))
    plans = [make(source, effort), make(source, effort, earlier.read(printed, header))]
    for chosen in plans {
      for i, record in source.records {
        if not record.is_ordered { continue }
        expect chosen.layouts[i].offsets == drawn.struct_offsets(record.fields, header)
      }

      printed = report.render(source, chosen)
      expect report.render(source, make(source, 1, earlier.read(printed, header))) == printed
    }
  }
}

// The search would end on too much waste here, if it kept every move that saves a lookup.
test "a program gets a layout even where moves have to be refused for their waste" {
  text = """
    record A \{ a: 1, b: 4 } waste 1
    record B \{ a: 8, b: 4, c: 8, d: 5 } waste 1
    record C \{ a: 1, b: 2, c: 8, d: 5 } waste 0
    record D \{ b: 1, c: 8, d: 5 } waste 2
    record E \{ a: 1, b: 4, d: 5 } waste 2
    function g0 \{ a } from \{ A, C } calls 5
    function g1 \{ b } from \{ A, B, E } calls 5
    function g2 \{ c } from \{ B, D }
    function g3 \{ d } from \{ B, C, D, E }
    """

  source = parsed(text, header: 4)
  for i, placed in make(source, effort: 1).layouts { expect placed.waste <= [1, 1, 0, 2, 2][i] }
}

// The greedy coloring leaves c and d loose, and they agree because A and B are packed alike.
test "the search keeps accesses direct that only agree by how they were packed" {
  text = """
    record A \{ a: 2, b: 8, c: 4, d: 1 }
    record B \{ a: 2, b: 8, c: 4, d: 1 }
    record C \{ c: 4 }
    record D \{ a: 2 }
    function g0 \{ a } from \{ A, B } calls 5
    function g1 \{ d } from \{ A, B } calls 8
    function g2 \{ c } from \{ A, B } calls 8
    function g3 \{ a } from \{ A, D }
    """

  source = parsed(text)
  expect lookups(make(source, effort: each(0, 1, 2))) == 0
}

// Returns a program whose records mostly have the same fields, of mixed sizes, so that they're
// often packed alike.
fn similar_records(edit rng: Rng) -> Text {
  sizes = List.filled_by(5, _ => 1 << rng.below(4))
  records = List.filled_by(4, _ => rng.sample([0, 1, 2, 3, 4], min(rng.between(1, 7), 5)).sorted())
  var text = ""
  for r, held in records {
    text.add("record R{r} \{ {held.map(name => "f{name}: {sizes[name]}").join(", ")} }\n")
  }

  for i in 0..8 {
    name = rng.below(5)
    types = [0, 1, 2, 3].filter(r => records[r].has(name) and rng.chance(0.7)).map(r => "R{r}")
    calls = rng.between(1, 9)
    text.add("function g{i} \{ f{name} } from \{ {types.join(", ")} } calls {calls}\n")
  }

  text
}

// Returns the calls that go through tables, and then the wasted bytes.
fn cost_of(chosen: Plan, source: Program) -> (Int, Int) {
  var calls = 0
  for i, access in source.accesses {
    if chosen.routing.routes[i] is :lookup(_) { calls += access.calls }
  }

  (calls, waste_in(chosen))
}

test "more effort never gives a worse plan" (seed: u32) {
  set_time_limit(120s)
  var rng = random.new(seed)
  for _ in 0..30 {
    text = similar_records(edit rng)
    source = parsed(text, header: 4 * rng.below(3), waste: :bytes(rng.below(2)))
    costs = List.filled_by(3, effort => cost_of(make(source, effort), source))
    expect costs == costs.sorted().reversed()
  }
}

test "at effort 0, programs that share no record cost no more together than apart" (seed: u32) {
  var rng = random.new(seed)
  header = 4 * rng.below(3)
  waste = Allowance.bytes(rng.below(2))
  texts = List.filled_by(8, _ => {
    if rng.chance(0.5) { similar_records(edit rng) } else { random_source(edit rng, largest: 16) }
  })

  var programs = texts.map(text => parsed(text, header, waste))
  for edit one in programs[..4 * rng.below(2)] {
    for edit record in one.records {
      if rng.chance(0.2) { drawn.make_ordered(edit record, header) }
    }
  }

  rng.shuffle(edit programs)
  apart = programs.map(one => cost_of(make(one, effort: 0), one))
  whole = drawn.joined(programs)
  together = cost_of(make(whole, effort: 0), whole)
  expect together <= (apart.sum(cost => cost.0), apart.sum(cost => cost.1))

  // One program may gain by a relaxed attempt that only another's ordered records called for.
  if not whole.records.any(record => record.is_ordered) {
    expect together.0 == apart.sum(cost => cost.0)
  }
}

// `heirs` has the class itself, and all that descend from it.
type Class { lineage: List<Int>, fields: List<Text>, own_count: Int, heirs: List<Text> = [] }

// Each class adds fields of mixed sizes to an earlier one's, unless it's one of the first few.
fn random_classes(count: Int, edit rng: Rng) -> List<Class> {
  roots = [1, 1, 5][rng.below(3)]
  var classes = List<Class>()
  for i in 0..count {
    own = List.filled_by(rng.between(1, 3), j => "f{i}_{j}: {1 << rng.below(4)}")
    var class = Class { lineage: [i], fields: own, own_count: own.size }
    if i >= roots {
      parent = classes[rng.below(i)]
      class.lineage.extend(parent.lineage)
      class.fields.extend(parent.fields)
    }

    classes.push(class)
    for ancestor in class.lineage { classes[ancestor].heirs.push("C{i}") }
  }

  classes
}

// Each class has a function that reads its own fields, from all its heirs.
fn hierarchy(classes: [Class], edit rng: Rng) -> Text {
  var text = ""
  for i, class in classes {
    own = class.fields[..class.own_count].map(field => field.cut(':').0).join(", ")
    calls = rng.between(1, 1000)
    text.add("record C{i} \{ {class.fields.join(", ")} }\n")
    text.add("function m{i} \{ {own} } from \{ {class.heirs.join(", ")} } calls {calls}\n")
  }

  text
}

// Returns some ordered records, and functions of one call that each shares with a class.
fn handles(count: Int, classes: [Class], edit rng: Rng) -> (Text, Text) {
  var records = "", functions = ""
  for i in 0..count {
    class = rng.below(classes.size)
    fields = rng.sample(classes[class].fields, rng.between(1, classes[class].fields.size))
    read = fields[rng.below(fields.size)].cut(':').0
    records.add("record O{i} \{ {fields.join(", ")} } ordered waste 700%\n")
    functions.add("function log{i} \{ {read} } from \{ C{class}, O{i} }\n")
  }

  (records, functions)
}

const default_waste = Allowance.percent(25)

// Plans the program, and returns how many of its calls go through tables.
fn planned_table_calls(text: Str, effort: Number, kept: read Report? = none) -> Int {
  source = parsed(text, waste: default_waste)
  cost_of(make(source, effort, kept), source).0
}

// A hierarchy, and some `handles` to add to it. At effort 0, the whole may send as many calls
// through tables as the hierarchy does alone, and one more for each handle's function.
type Extension { base: Text, records: Text, functions: Text, allowed_calls: Int }

fn random_extension(seed: Int) -> Extension {
  var rng = random.new(seed)
  classes = random_classes(rng.between(2, 300), edit rng)
  base = hierarchy(classes, edit rng)
  count = rng.between(1, 15)
  (records, functions) = handles(count, classes, edit rng)
  Extension {
    base,
    records,
    functions,
    allowed_calls: planned_table_calls(base, effort: 0) + count,
  }
}

test "functions on ordered records add no more calls through tables than their own" (seed: u32) {
  set_time_limit(120s)
  Extension { base, records, functions, allowed_calls } = random_extension(seed)
  expect planned_table_calls(base + records + functions, effort: 0) <= allowed_calls
}

// These records have no more choice than ordered ones.
test "new functions on kept records add no more calls through tables than their own" (seed: u32) {
  set_time_limit(120s)
  Extension { base, records, functions, allowed_calls } = random_extension(seed)
  first = parsed(records, waste: default_waste)
  printed = report.render(first, make(first, effort: 0))
  grown = base + records.replace(" ordered", "") + functions
  expect planned_table_calls(grown, effort: 0, earlier.read(printed, header: 8)) <= allowed_calls
}

test "2,000 classes that need no table only use them for 100 calls on ordered records" {
  set_time_limit(120s)
  has_hot_access = each(false, true)
  var tried = 0
  for seed in 0..12 {
    var rng = random.new(seed)
    classes = random_classes(2000, edit rng)
    var text = hierarchy(classes, edit rng)
    if has_hot_access {
      field = classes[0].fields[0]
      text.add("record Hot \{ {field} } ordered\n")
      text.add("function hot \{ {field.cut(':').0} } from \{ C0, Hot } calls 1000000\n")
    }

    if planned_table_calls(text, effort: 1) > 0 { continue }
    tried += 1
    (records, functions) = handles(100, classes, edit rng)
    expect planned_table_calls(text + records + functions, effort: 1) <= 100
  }

  expect tried >= 5
}

// d has to touch the header, and so c has to lie beyond b, which no access asks for.
test "fields agree further out, if they can't next to the header" {
  text = """
    record A \{ d: 1 } record B \{ b: 8, c: 4, d: 1 } record C \{ a: 8, b: 8, c: 4 }
    function get_c \{ c } from \{ B, C }
    function get_d \{ d } from \{ A, B }
    """

  expect lookups(plan_of(text, :bytes(0))) == 0
}

// Grows drawn programs an edit at a time, and holds each report to the one that it kept.
import random { Rng }
import ./changes
import ./plan
import ./program { Access }
import ./report
import ./written { parsed }

// A record has the fields whose numbers are in `fields`. A field's size goes with its number, and
// is twice that if it's `doubled`.
type DrawnRecord { name: Int, fields: List<Int>, align_4: Bool, waste: Int, doubled: Int? = none }

// A function is reached by those of its `types` that exist and have its field, at its size.
type DrawnFunction { name: Int, field: Int, types: List<Int>, calls: Int, is_doubled: Bool = false }

type Design { sizes: List<Int>, records: List<DrawnRecord>, functions: List<DrawnFunction> }

const field_count = 6
const record_count = 10

fn numbers(count: Int) -> List<Int> { List.filled_by(count, i => i) }
fn drawn_size(edit rng: Rng) -> Int { [1, 2, 3, 4, 8, 8, 8, 12, 16][rng.below(9)] }

fn drawn_record(name: Int, edit rng: Rng) -> DrawnRecord {
  fields = rng.sample(numbers(field_count), rng.between(0, field_count))
  DrawnRecord { name, fields, align_4: rng.chance(0.2), waste: 8 * Int(rng.chance(0.3)) }
}

fn drawn_function(name: Int, edit rng: Rng) -> DrawnFunction {
  types = rng.sample(numbers(record_count), rng.between(2, 6))
  DrawnFunction { name, field: rng.below(field_count), types, calls: rng.between(1, 9) }
}

fn Design.new(edit rng: Rng) -> Design {
  Design {
    sizes: List.filled_by(field_count, _ => drawn_size(edit rng)),
    records: List.filled_by(record_count - 2, name => drawn_record(name, edit rng)),
    functions: List.filled_by(24, name => drawn_function(name, edit rng)),
  }
}

fn Design.change(edit self, edit rng: Rng) {
  record = rng.below(@records.size)
  function = rng.below(@functions.size)
  match rng.below(10) {
    0 => @sizes[rng.below(field_count)] = drawn_size(edit rng)
    1 => @records[record].fields.push_unique(rng.below(field_count))
    2 => _ = @records[record].fields.pop()
    3 => @records[record].align_4 = not @records[record].align_4
    4 => @records[record].waste = rng.below(9)
    5 => {
      name = rng.below(record_count)
      @records.retain(other => other.name != name)
      @records.push(drawn_record(name, edit rng))
    }
    6 => @records[record].name = numbers(record_count)
        .first_where(name => @records.all(other => other.name != name))
      else return
    7 => @functions[function] = drawn_function(@functions[function].name, edit rng)
    8 => {
      field = rng.below(field_count)
      for edit one in @records {
        if rng.chance(0.5) { one.doubled = field }
      }

      for edit one in @functions {
        if one.field == field or one.is_doubled { one.is_doubled = rng.chance(0.5) }
      }
    }
    else => for edit one in @functions {
      if rng.chance(0.3) { one.types.push_unique(rng.below(record_count)) }
    }
  }
}

// The declarations and the fields come in another order each time.
fn Design.text(self, edit rng: Rng) -> Text {
  var lines = List<Text>()
  for record in @records {
    var fields = record.fields.map(field => {
      size = @sizes[field] * if record.doubled == field { 2 } else { 1 }
      if record.align_4 { "f{field}: {size} align {size.gcd(4)}" } else { "f{field}: {size}" }
    })

    rng.shuffle(edit fields)
    lines.push("record R{record.name} \{ {fields.join(", ")} } waste {record.waste}")
  }

  for one in @functions {
    types = @records
      .filter(record => one.types.has(record.name) and record.fields.has(one.field))
      .filter(record => (record.doubled == one.field) == one.is_doubled)
      .map(record => "R{record.name}")
      .join(", ")
    lines.push("function g{one.name} \{ f{one.field} } from \{ {types} } calls {one.calls}")
  }

  rng.shuffle(edit lines)
  lines.join("\n")
}

// Returns what the command prints.
fn run(source: Program, kept_text: Str, effort: Number) -> Text {
  before = earlier.read(kept_text, source.header)
  chosen = plan.make(source, effort, before)
  report.render(source, chosen)
    + report.render_changes(source, changes.compare(source, chosen, before))
}

// One edit of a program, and the reports from before it and after it.
type Step {
  old_source: read Program,
  source: read Program,
  before: Report,
  after: Report,
  printed: Str,
}

fn for_each_step(seed: Int, check: fn(Step)) {
  var rng = random.new(seed), design = Design.new(edit rng)
  header = [0, 4, 8, 8][rng.below(4)]
  var old_text = design.text(edit rng)
  first = parsed(old_text, header)
  var kept_text = report.render(first, plan.make(first, effort: 0))
  for _ in 0..5 {
    for _ in 0..rng.between(1, 3) { design.change(edit rng) }
    text = design.text(edit rng)
    source = parsed(text, header)
    printed = run(source, kept_text, effort: Int(rng.chance(0.1)))
    before = earlier.read(kept_text, header)
    old_source = parsed(old_text, header)
    check(Step { old_source, source, before, after: earlier.read(printed, header), printed })
    old_text = text
    kept_text = printed
  }
}

fn Step.types_of(self, access: Access) -> List<Str> {
  access.targets.map(target => @source.records[target.record].name)
}

// How many bytes the function reads, going by the program and not by its report.
fn bytes_read(source: Program, function: Str) -> Int {
  access =
    source.accesses.first_where(one => one.function == function) else panic("none is removed")
  target = access.targets.first() else return 0
  source.records[target.record].fields[target.field].size
}

fn Step.reads_another_size(self, access: Access) -> Bool {
  bytes_read(@old_source, access.function) != bytes_read(@source, access.function)
}

// Whether a type that now reaches the access had its field at another size.
fn Step.has_resized_type(self, access: Access) -> Bool {
  @types_of(access).any(name => {
    size = @after.records[name].fields[access.field].size
    @before.records.get(name)?.fields.get(access.field) is some(had) and had.size != size
  })
}

fn Step.lists(self, what: Str) -> Bool { @printed.contains("\nchanged:  {what}") }

test "a record keeps its offsets, if it has the same fields and can afford them" (seed: u32) {
  for_each_step(seed, step => {
    for record in step.source.records {
      had = step.before.records.get(record.name)?.fields else continue
      if had.size != record.fields.size { continue }
      var low = 0, high = Int(step.source.header), used = high, fits = true
      for field in record.fields {
        place = had.get(field.name) else earlier.Place { offset: 0, size: 1000 }
        fits = fits and place.size == field.size and place.offset % field.align == 0
        (low, high) = (min(low, place.offset), max(high, place.offset + place.size))
        used += field.size
      }

      if fits and high - low - used <= record.allowed_waste {
        expect step.after.records[record.name].fields == had
      }
    }
  })
}

test "a lookup only loses its slot to one that kept it, and never if its entries were there" {
  set_time_limit(120s)
  var lost = 0, extended = 0
  for seed in 0..800 {
    for_each_step(seed, step => {
      lookups =
        step.source.accesses.filter(access => step.after.route_of(access) is some(:lookup(_)))
      for access in lookups {
        some(:lookup(slot)) = step.before.route_of(access) else continue
        types = step.types_of(access)
        had_entries = types.all(name => {
          offset = step.after.records[name].fields[access.field].offset
          step.before.records.get(name)?.table.get(slot) == offset
        })

        if step.after.route_of(access) == :lookup(slot) {
          extended += Int(not had_entries)
          continue
        }

        lost += 1
        expect not had_entries and lookups.any(other => {
          other.field != access.field
            and step.before.route_of(other) == :lookup(slot)
            and step.after.route_of(other) == :lookup(slot)
            and step.types_of(other).any(name => types.has(name))
        })
      }
    })
  }

  expect lost >= 20 and extended >= 20
}

test "a table has no entry that nothing reads" (seed: u32) {
  for_each_step(seed, step => {
    var wanted = Set<(Str, Size)>()
    for access in step.source.accesses {
      some(:lookup(slot)) = step.after.route_of(access) else continue
      for name in step.types_of(access) { wanted.add((name, slot)) }
    }

    expect step.after.records.values().sum(version => version.table.size) == wanted.size
  })
}

test "just what differs between the two reports is listed, in order" (seed: u32) {
  for_each_step(seed, step => {
    var expected = List<Text>()
    for name, now in step.after.records {
      was = step.before.records.get(name) else continue
      if was.fields != now.fields or was.align != now.align {
        expected.push("record {name}")
      } else if was.table != now.table {
        expected.push("table of {name}")
      }
    }

    for access in step.source.accesses {
      was = step.before.route_of(access) else continue
      is_resized = step.has_resized_type(access) or step.reads_another_size(access)
      if was == step.after.route_of(access) and not is_resized { continue }
      expected.push(
        "{access.field} in {access.function}, was " + match was {
          :unreached => "unreached"
          :direct(offset) => "direct {if offset > 0 { "+" } else { "" }}{offset}"
          :lookup(slot) => "table[{slot}]"
        }
      )
    }

    if expected.is_empty() { expected.push("nothing") }
    expect step.printed.lines().filter_map(line => line.strip_prefix("changed:  ")).join("\n")
      == expected.join("\n")
  })
}

test "old code that isn't listed finds its field, once what's listed is rebuilt" (seed: u32) {
  for_each_step(seed, step => {
    for access in step.source.accesses {
      route = step.before.route_of(access) else continue
      if step.lists("{access.field} in {access.function},") { continue }
      for name in step.types_of(access) {
        is_rebuilt = step.lists("record {name}\n") or not step.before.records.has(name)
        has_new_table = is_rebuilt or step.lists("table of {name}\n")
        fields = (if is_rebuilt { step.after } else { step.before }).records[name].fields
        entries = (if has_new_table { step.after } else { step.before }).records[name].table
        loaded: Int? = match route {
          :unreached => none
          :direct(offset) => offset
          :lookup(slot) => entries.get(slot)
        }

        expect loaded == fields[access.field].offset
      }
    }
  })
}

test "old code that isn't listed reads as many bytes as its field has now" {
  set_time_limit(120s)
  var only_by_size = 0
  for seed in 0..1000 {
    for_each_step(seed, step => {
      for access in step.source.accesses {
        was = step.before.route_of(access) else continue
        if not step.reads_another_size(access) { continue }
        expect step.lists("{access.field} in {access.function},")
        only_by_size += Int(
          was == step.after.route_of(access) and not step.has_resized_type(access)
        )
      }
    })
  }

  expect only_by_size >= 20
}

test "keeping an input's own report changes nothing, whatever the effort" (seed: u32) {
  for_each_step(seed, step => {
    own = step.printed.cut_text("changed:").0
    for effort in [0, 1, 1000] {
      expect run(step.source, step.printed, effort) == own + "changed:  nothing\n"
    }
  })
}

// Keeps the report of a record A whose fields lie end to end in any order, with no room for waste.
// Half of them are read directly, so the others fit the gaps exactly. `records` declares the new
// records, given A's fields, and `types` now reach the functions. Returns what has changed.
fn changes_to_full_record(seed: Int, types: Str, records: fn(Str) -> Text) -> List<Text> {
  var rng = random.new(seed)
  sizes = List.filled_by(12, _ => rng.between(1, 24))
  fields = numbers(12).map(i => "f{i}: {sizes[i]} align 1").join(", ")
  read = rng.sample(numbers(12), 6).map(i => "f{i}").join(", ")
  start = -sizes[..4].sum()
  offsets = numbers(12).map(i => start + sizes[..i].sum() + if i < 4 { 0 } else { 8 })

  first_text = "record A \{ {fields} } function g \{ {read} } from \{ A }"
  first = parsed(first_text, header: 8)
  layouts: List<Layout> = [layout.checked(first.records[0], 8, offsets) else panic("it's sound")]
  chosen = plan.Plan { layouts, routing: routes.route_all(first.accesses, layouts) }

  text = "{records(fields)} function g \{ {read} } from \{ {types} }"
  printed = run(parsed(text, header: 8), report.render(first, chosen), effort: 0)
  printed.lines().filter_map(line => line.strip_prefix("changed:  ").map(what => "{what}"))
}

test "a record that gains a field keeps its direct accesses, though packing couldn't" (seed: u32) {
  changed = changes_to_full_record(seed, "A", fields => "record A \{ added: 5, {fields} }")
  expect changed == ["record A"]
}

test "a copy of a record, or a new name for it, changes nothing" (seed: u32) {
  copied =
    changes_to_full_record(seed, "A, B", fields => "record A \{ {fields} } record B \{ {fields} }")
  renamed = changes_to_full_record(seed, "B", fields => "record B \{ {fields} }")
  expect copied == ["nothing"] and renamed == ["nothing"]
}

// No run would choose such an offset, but the file could be anyone's.
test "an earlier offset may be so far out that the waste doesn't fit in 64 bits" {
  far = (1 << 56) - (1 << 33)
  old_report = """
    function g: 1 type, 1 call
      x  direct +{far}  1 load

    accesses: 1 direct, 0 by table, 0 unreached
    loads:    1 in all calls, against 1 if every access were direct
    records:  0 bytes in 0 types, 0 wasted
    tables:   0, with 0 entries in 0 slots
    """

  names = numbers(200).map(i => "R{i}")
  records = names.map(name => "record {name} \{ x: 4294967288, y: 8 } waste 4294967295%\n").join("")
  types = names.join(", ")
  text = records + "function g \{ x } from \{ {types} } function h \{ y } from \{ {types} }"
  printed = run(parsed(text, header: 8), old_report, effort: 1)
  waste = "{200 * i128(far - 16)}".with_commas()
  expect printed.contains(" in 200 types, {waste} wasted\n") and printed.ends_with("  nothing\n")
}

// Returns the report with some offsets and slots changed, so that it describes a plan
// that no run would make.
fn forged(printed: Str, edit rng: Rng) -> Text {
  var text = ""
  for line in printed.lines() {
    var words = line.words().map(word => "{word}")
    for edit word in words {
      if word.starts_with("table[") and rng.chance(0.3) {
        word = "table[{[0, 1, 2, 1000, program.max_number][rng.below(5)]}]"
      } else if (word.starts_with("+") or word.starts_with("-")) and rng.chance(0.1) {
        word = "{rng.between(-100, 100) * [1, 1, 8, 1 << 48][rng.below(4)]}"
      }
    }

    text.add("{if line.starts_with(" ") { " " } else { "" }}{words.join(" ")}\n")
  }

  text
}

// `make` panics if a layout fails the proved check, so a plan that it returns is right.
test "a forged report is refused, or else gets a plan that can be kept in turn" {
  set_time_limit(120s)
  var accepted = 0
  for seed in 0..100 {
    var rng = random.new(seed)
    for_each_step(seed, step => {
      text = forged(step.printed, edit rng)
      _ = earlier.read(text, step.source.header) catch _ { return }
      accepted += 1
      printed = run(step.source, text, effort: Int(rng.chance(0.1)))
      expect run(step.source, printed, effort: 0).ends_with("\nchanged:  nothing\n")
    })
  }

  expect accepted >= 100
}

// Prints a plan: each record's layout and table, the cost of every access, and the totals.
import unicode
import ./changes { Changes }
import ./layout { Layout }
import ./plan { Plan }
import ./program { Access, Number, Program, Record, SizesByName }
import ./routes { Route, Table }

pub fn render(source: Program, chosen: Plan) -> Text {
  var out = "", sizes = SizesByName.new()
  for i, record in source.records {
    for field in record.fields { sizes.add(field.name, field.size) }
    add_layout(edit out, record, source.header, chosen.layouts[i])
    add_table(edit out, record, chosen.layouts[i], chosen.routing.tables[i])
    out.add("\n")
  }

  // A function's accesses are next to each other.
  var next = 0
  for accesses in source.accesses.chunks_by(access => access.function) {
    taken = chosen.routing.routes[next..next + accesses.size]
    add_function(edit out, accesses, taken, source, sizes)
    next += accesses.size
  }

  add_totals(edit out, source, chosen)
  out
}

// Returns the lines that follow the totals, if an earlier report was kept.
pub fn render_changes(source: Program, changed: Changes) -> Text {
  var out = ""
  for i, record in source.records {
    match changed.records[i] {
      :nothing => {}
      :table => out.add("changed:  table of {record.name}\n")
      :record => out.add("changed:  record {record.name}\n")
    }
  }

  for i, access in source.accesses {
    was = changed.accesses[i] else continue
    out.add("changed:  {access.field} in {access.function}, was {describe(was)}\n")
  }

  if out.is_empty() { "changed:  nothing\n" } else { out }
}

type Row { offset: Int, size: Int, label: Str }

fn add_layout(edit out: Text, record: Record, header: Number, placed: Layout) {
  var rows = List<Row>()
  if header > 0 {
    rows.push(Row { offset: 0, size: header, label: "(header)" })
  }

  for i, field in record.fields {
    rows.push(Row { offset: placed.offsets[i], size: field.size, label: field.name })
  }

  rows.sort_by_int(row => row.offset)
  extent = placed.extent
  size = extent.end - extent.start
  out.add("record {record.name}: {size.with_noun("byte")}, address aligned to {placed.align}, ")
  out.add("waste {placed.waste.with_commas()} of {record.allowed_waste.with_commas()} allowed\n")

  width = signed(size).size
  var end = extent.start
  for row in rows {
    add_row(edit out, Row { offset: end, size: row.offset - end, label: "(unused)" }, width)
    add_row(edit out, row, width)
    end = row.offset + row.size
  }

  add_row(edit out, Row { offset: end, size: extent.end - end, label: "(unused)" }, width)
}

// Leaves out a row that has no bytes.
fn add_row(edit out: Text, row: Row, width: Int) {
  if row.size == 0 { return }
  size = "{row.size}"
  out.add("  {signed(row.offset).pad_start(width)} {size.pad_start(width)}  {row.label}\n")
}

fn add_table(edit out: Text, record: Record, placed: Layout, entries: Table) {
  if entries.is_empty() { return }
  var names = Map<Int, Str>()
  for i, field in record.fields { names[placed.offsets[i]] = field.name }
  for entry in entries.entry_list().sorted_by(entry => entry.key) {
    out.add("  table[{entry.key}] = {signed(entry.value)}  {names[entry.value]}\n")
  }
}

// An access ends with its size, unless the records settle that.
fn add_function(
  edit out: Text,
  accesses: [Access],
  taken: [Route],
  source: Program,
  sizes: SizesByName,
) {
  first = accesses[0]
  out.add("function {first.function}: {first.targets.size.with_noun("type")}, ")
  out.add("{first.calls.with_noun("call")}\n")

  var width = 0
  for access in accesses { width = max(width, unicode.display_width(access.field)) }
  for i, access in accesses {
    way = describe(taken[i])
    cost = taken[i].loads(source.header).with_noun("load")
    out.add("  {unicode.pad_end(access.field, width)}  {way.pad_end(11)}  {cost}")
    if sizes.only_size(access.field) is none and access.bytes_read(source.records) is some(size) {
      out.add(", size {size}")
    }

    out.add("\n")
  }

  out.add("\n")
}

fn add_totals(edit out: Text, source: Program, chosen: Plan) {
  taken = chosen.routing.routes[..]
  direct = taken.count(route => route is :direct(_))
  lookups = taken.count(route => route is :lookup(_))
  out.add("accesses: {direct.with_commas()} direct, {lookups.with_commas()} by table, ")
  out.add("{(taken.size - direct - lookups).with_commas()} unreached\n")

  var loads = 0, least = 0
  for i, access in source.accesses {
    loads += access.calls * taken[i].loads(source.header)
    if taken[i] is not :unreached { least += access.calls }
  }

  out.add("loads:    {loads.with_commas()} in all calls, ")
  out.add("against {least.with_commas()} if every access were direct\n")

  bytes = chosen.layouts.sum(placed => i128(placed.extent.end - placed.extent.start))
  waste = chosen.layouts.sum(placed => i128(placed.waste))
  out.add("records:  {bytes.text().with_commas()} {if bytes == 1 { "byte" } else { "bytes" }} ")
  out.add("in {source.records.size.with_noun("type")}, {waste.text().with_commas()} wasted\n")

  // A table only has to be stored from its first entry to its last.
  var tables = 0, entries = 0, slots = 0
  for one in chosen.routing.tables {
    used = one.keys()
    (some(first), some(last)) = (used.min(), used.max()) else continue
    tables += 1
    entries += one.size
    slots += last - first + 1
  }

  out.add("tables:   {tables.with_commas()}, with {entries.with_noun("entry", "entries")} ")
  out.add("in {slots.with_noun("slot")}\n")
}

fn describe(route: Route) -> Text {
  match route {
    :unreached => "unreached"
    :direct(offset) => "direct {signed(offset)}"
    :lookup(slot) => "table[{slot}]"
  }
}

fn signed(offset: Int) -> Text {
  if offset > 0 { "+{offset}" } else { "{offset}" }
}

// Reads back a report that an earlier run printed.
//
// It makes sure that no part is missing, but not that the plan was a right one. So what's read here
// is only a suggestion to the planner.
import ./layout { Span }
import ./program { Access, Number, Positive, Record, SizesByName }
import ./routes { Route, Table }

pub data Place { offset: Int, size: Positive }

// One record type as it was. `fields` is by name, and `align` is for the record's address.
pub data Version { fields: Map<Str, Place>, align: Positive, table: Table }

// One access as it was compiled. `bytes_read` is none if it was unreached, or if the report is from
// before accesses had sizes and its records don't settle this one.
pub data Compiled { route: Route, bytes_read: Positive? }

// Records are found by name, and accesses by the names of their function and field.
pub data Report { records: Map<Str, Version> = Map(), accesses: Map<(Str, Str), Compiled> = Map() }

pub fn Report.compiled(self, access: Access) -> Compiled? {
  @accesses.get((access.function, access.field))
}

pub fn Report.route_of(self, access: Access) -> Route? { @compiled(access)?.route }

pub fn Report.place_of(self, record: Str, field: Str) -> Place? {
  (try @records.get(record)).fields.get(field)
}

// The record had just these field names and sizes, at these offsets.
pub spec fn had_offsets(version: Version, record: Record, offsets: [Int]) -> Bool {
  version.fields.size == record.fields.size
    and offsets.size == record.fields.size
    and every i, field in record.fields {
      version.fields.get(field.name) is some(place)
        and place.size == field.size
        and place.offset == offsets[i]
    }
}

// Returns the offset that each of the record's fields had, or none if the record had other field
// names or sizes.
pub fn Version.offsets_for(self, record: Record) -> List<Int>? {
  claim if result is some(found) { had_offsets(self, record, found) }
  claim every other: List<Int> {
    if had_offsets(self, record, other) { result == other }
  }

  if @fields.size != record.fields.size { return none }
  var offsets = List<Int>()
  for field in record.fields {
    place = try @fields.get(field.name)
    if place.size != field.size { return none }
    offsets.push(place.offset)
  }

  offsets
}

// Why a report can't be kept. It reads on from the file's name.
pub data Unusable { reason: Text }

// `header` is the size that this run was given.
pub fn read(text: Str, header: Number) -> Report fails Unusable {
  proved require not text.has('\r')

  var report = Report {}, function_names = Set<Str>()
  var lines = Lines { all: text.trim_prefix("\u{feff}").lines() }
  while lines.skip_to("record") { read_record(edit lines, edit report, header) }

  var sizes = SizesByName.new()
  for _, version in report.records {
    for name, place in version.fields { sizes.add(name, place.size) }
  }

  while lines.skip_to("function") {
    read_function(edit lines, edit report, edit function_names, sizes)
  }

  read_totals(edit lines, report)

  // What that run said had changed is of no use now, so it may be cut short.
  while lines.skip_to("changed:") { _ = lines.next_words() }
  if lines.next < lines.all.size {
    rest = lines.next_words().join(" ")
    if lines.next < lines.all.size or not "changed:".starts_with(rest) { fail lines.damaged() }
  }

  report
}

fn read_record(edit lines: Lines, edit report: Report, header: Number) {
  [_, label, size, _, "address", "aligned", "to", align, "waste", _, "of", _, "allowed"] =
    lines.next_words() else fail lines.damaged()
  name = label.strip_suffix(":") else fail lines.damaged()
  if report.records.has(name) { fail lines.damaged() }

  var version = Version { fields: Map(), align: lines.positive(lines.count(align)), table: Table() }
  var bytes_left = i128(lines.count(size)), spans = List<Span>(), own_header = 0
  while lines.is_at_row() {
    match lines.next_words() {
      [slot, "=", offset, _] => {
        if version.table.put(lines.slot(slot), lines.offset(offset)) is not none {
          fail lines.damaged()
        }
      }
      [_, gap, "(unused)"] => bytes_left -= lines.count(gap)
      ["0", bytes, "(header)"] if own_header == 0 => own_header = lines.positive(lines.count(bytes))
      [offset, bytes, field] => {
        place = Place { offset: lines.offset(offset), size: lines.positive(lines.count(bytes)) }
        if version.fields.put(field, place) is not none { fail lines.damaged() }
        spans.push(Span { start: place.offset, end: place.offset + place.size })
        bytes_left -= place.size
      }
      else => fail lines.damaged()
    }
  }

  if own_header > 0 { spans.push(Span { start: 0, end: own_header }) }
  if not layout.are_disjoint(spans) {
    fail Unusable { reason: "has fields that overlap, in record {name}" }
  }

  if bytes_left != own_header { fail not_whole("the rows of record {name} don't add up") }
  if own_header != header {
    fail Unusable { reason: "was made for --header {own_header}, and not {header}" }
  }

  report.records[name] = version
}

fn read_function(edit lines: Lines, edit report: Report, edit names: Set<Str>, sizes: SizesByName) {
  [_, label, _, "type," | "types,", _, "call" | "calls"] =
    lines.next_words() else fail lines.damaged()
  name = label.strip_suffix(":") else fail lines.damaged()
  if not names.add(name) { fail lines.damaged() }

  while lines.is_at_row() {
    (field, compiled) = read_access(edit lines, sizes)
    if report.accesses.put((name, field), compiled) is not none { fail lines.damaged() }
  }
}

// Reads a row such as `id  direct +8  1 load, size 8`, and returns its field's name too.
fn read_access(edit lines: Lines, sizes: SizesByName) -> (Str, Compiled) {
  from lines

  var words = lines.next_words(), stated_size: Positive? = none
  if words is [.., noun, "size", size] and noun.strip_suffix(",") is some(bare_noun) {
    stated_size = lines.positive(lines.digits(size))
    words.truncate(words.size - 3)
    words.push(bare_noun)
  }

  route: Route = match words {
    [_, "unreached", "0", "loads"] if stated_size is none => :unreached
    [_, "direct", offset, "1", "load"] => :direct(lines.offset(offset))
    [_, slot, "2" | "3", "loads"] => :lookup(lines.slot(slot))
    else => fail lines.damaged()
  }

  field = words[0]
  bytes_read = if route is :unreached { none } else { stated_size else sizes.only_size(field) }
  (field, Compiled { route, bytes_read })
}

// The totals show whether a record, an entry or an access has been lost.
fn read_totals(edit lines: Lines, report: Report) {
  ["accesses:", direct, "direct,", lookups, "by", "table,", unreached, "unreached"] =
    lines.next_words() else fail lines.damaged()
  if lines.count(direct) + lines.count(lookups) + lines.count(unreached) != report.accesses.size {
    fail not_whole("its totals count another number of accesses")
  }

  ["loads:", _, "in", "all", "calls,", "against", _, "if", "every", "access", "were", "direct"] =
    lines.next_words() else fail lines.damaged()
  ["records:", _, _, "in", types, _, _, "wasted"] = lines.next_words() else fail lines.damaged()
  if lines.count(types) != report.records.size {
    fail not_whole("its totals count another number of records")
  }

  ["tables:", _, "with", entries, _, "in", slots, noun] =
    lines.next_words() else fail lines.damaged()
  if "{slots} {noun}" != lines.count(slots).with_noun("slot") { fail lines.damaged() }

  var held = 0
  for _, version in report.records { held += version.table.size }
  if lines.count(entries) != held {
    fail not_whole("its totals count another number of table entries")
  }
}

// `next` is the index of the next line, and so the number of the last one that was read.
type Lines { all: List<Str>, next: Int = 0 }

// Skips blank lines, and returns whether the next line begins with this word.
fn Lines.skip_to(edit self, word: Str) -> Bool {
  while @next < @all.size and @all[@next].is_blank() { @next += 1 }
  @next < @all.size and @all[@next].words().first() == word
}

// The rows under a heading are indented.
fn Lines.is_at_row(self) -> Bool {
  @all.get(@next) is some(line) and line.starts_with(" ") and not line.is_blank()
}

fn Lines.next_words(edit self) -> List<Str> {
  line = @all.get(@next) else fail not_whole("it ends too soon")
  @next += 1
  line.words().list()
}

// Headings and totals have commas in and after their numbers, and offsets have a sign. This allows
// both, and reads every number that `digits` doesn't.
fn Lines.count(self, word: Str) -> Size {
  digits = if word.has(',') { word.replace(",", "").to_int() } else { word.to_int() }
  Size.of(digits else fail @damaged()) else fail @damaged()
}

// A slot or an access's size is always printed as plain digits, and a report that has anything else
// there isn't whole (NOTES.md).
fn Lines.digits(self, word: Str) -> Number { program.parse_number(word) else fail @damaged() }

fn Lines.positive(self, number: Int) -> Positive { Positive.of(number) else fail @damaged() }

fn Lines.offset(self, word: Str) -> Int {
  if word.strip_prefix("-") is some(distance) { -@count(distance) } else { @count(word) }
}

fn Lines.slot(self, word: Str) -> Number {
  @digits(word.strip_prefix("table[")?.strip_suffix("]") else fail @damaged())
}

fn Lines.damaged(self) -> Unusable { not_whole("line {@next} is cut short or out of place") }

fn not_whole(detail: Str) -> Unusable { Unusable { reason: "isn't a whole report: {detail}" } }

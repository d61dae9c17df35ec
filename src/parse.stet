// Reads a program from text such as this. Declarations may come in any order.
//
//   # A field's size is in bytes.
//   record Point { x: 8, y: 8 }
//   record Body { x: 8, y: 8, spin: 16 align 16 } waste 50%
//   record Stat { kind: 1, size: 8 } ordered waste 7
//   function norm { x, y } from { Point, Body } calls 1000
import scan { Scanner }
import unicode
import ./layout
import ./program { Allowance, Field, Number, Program, Record }
import ./resolve { Function, Word }

// A name may have letters from outside ASCII too.
const word_bytes = ascii_set_where(c => c is 'a'..='z' | 'A'..='Z' | '0'..='9' | '_' | '.' | '\'')

// What the command line chooses. `waste` is for records that don't give their own.
pub data Settings { header: Number, waste: Allowance }

// A line may end at LF, CR LF or a CR alone. But the scanner only ends a comment or counts a line
// at LF, so the input goes through this before it's parsed.
pub fn with_lf_ends(text: Str) -> Text {
  claim not result.has('\r')

  text.replace("\r\n", "\n").replace("\r", "\n")
}

pub fn parse(text: Str, settings: Settings) -> Program fails scan.ParseError {
  proved require not text.has('\r')
  claim if succeeds {
    result.header == settings.header and program.has_distinct_names(result.records)
  }

  claim if succeeds {
    any resolve.accesses(_, _, declared) returned _ {
      resolve.are_accesses_of(result.accesses, declared, result.records)
    }
  }

  var scanner = scan.new(text.trim_prefix("\u{feff}"), scan.Comments { line: "#" })
  var records = List<Record>(), record_names = Set<Str>()
  var functions = List<Function>(), function_names = Set<Str>()
  while scanner.skip_to_token() is not none {
    invariant every record in records { record_names.has(record.name) }

    keyword = read_word(edit scanner)
    if keyword.text == "record" {
      name = read_new_name(edit scanner, edit record_names, "record")
      records.push(read_record(edit scanner, name.text, settings))
    } else if keyword.text == "function" {
      name = read_new_name(edit scanner, edit function_names, "function")
      functions.push(read_function(edit scanner, name.text))
    } else {
      fail scanner.error_at(keyword.at, "expected `record` or `function`")
    }
  }

  accesses = resolve.accesses(scanner, records, functions)
  Program { header: settings.header, records, accesses }
}

fn read_record(edit scanner: Scanner, name: Str, settings: Settings) -> Record {
  claim if succeeds { result.name == name and program.has_distinct_fields(result) }

  var record = Record { name, fields: [], allowed_waste: 0 }, field_names = Set<Str>()
  scanner.expect_token("\{")
  while not scanner.eat_token("}") {
    invariant every field in record.fields { field_names.has(field.name) }

    field_name = read_new_name(edit scanner, edit field_names, "field")
    record.fields.push(read_field(edit scanner, field_name.text))
    end_item(edit scanner)
  }

  // `eat_keyword` would also take the start of a word that goes on outside ASCII.
  var ahead = copy scanner
  mark = read_word(edit ahead)
  record.is_ordered = mark.text == "ordered"
  if record.is_ordered { scanner = ahead }

  waste = if eat_keyword(edit scanner, "waste") { read_waste(edit scanner) } else { settings.waste }
  record.allowed_waste = waste.in_bytes(record.field_bytes())
  if record.is_ordered { check_padding(scanner, mark.at, record, settings.header) }

  record
}

// An ordered record has only one layout, so it has none if that wastes too much.
fn check_padding(scanner: Scanner, at: Size, record: Record, header: Number) {
  claim succeeds == (layout.in_order(record, header).padding <= record.allowed_waste)

  padding = layout.in_order(record, header).padding
  if padding <= record.allowed_waste { return }
  fail scanner.error_at(
    at,
    "{record.name} wastes {padding.with_noun("byte")} in this order, "
      + "but its allowed waste is {record.allowed_waste.with_commas()}",
  )
}

fn read_field(edit scanner: Scanner, name: Str) -> Field {
  scanner.expect_token(":")
  size = read_number(edit scanner, "a size in bytes", least: 1)
  if not eat_keyword(edit scanner, "align") {
    return Field { name, size, align: program.natural_alignment(size) }
  }

  _ = scanner.skip_to_token()
  at = scanner.offset()
  align = read_number(edit scanner, "an alignment", least: 1)
  if not align.is_power_of_two() or size % align != 0 {
    fail scanner.error_at(at, "an alignment has to be a power of two that divides the size")
  }

  Field { name, size, align }
}

fn read_waste(edit scanner: Scanner) -> Allowance {
  amount = read_number(edit scanner, "an allowed waste", least: 0)
  if scanner.eat_token("%") { :percent(amount) } else { :bytes(amount) }
}

fn read_function(edit scanner: Scanner, name: Str) -> Function {
  fields = read_names(edit scanner, "field")
  if not eat_keyword(edit scanner, "from") {
    fail scanner.error("expected `from`, and then the records that reach {name}")
  }

  types = read_names(edit scanner, "record")
  has_calls = eat_keyword(edit scanner, "calls")
  calls = if has_calls { read_number(edit scanner, "a number of calls", least: 1) } else { 1 }
  Function { name, fields, types, calls }
}

fn read_names(edit scanner: Scanner, kind: Str) -> List<Word> {
  var names = List<Word>(), seen = Set<Str>()
  scanner.expect_token("\{")
  while not scanner.eat_token("}") {
    names.push(read_new_name(edit scanner, edit seen, kind))
    end_item(edit scanner)
  }

  names
}

// Reads the comma after an item in braces, which the last item needn't have.
fn end_item(edit scanner: Scanner) {
  if not scanner.eat_token(",") and scanner.skip_to_token() != '}' {
    fail scanner.error("expected `,` or `}`")
  }
}

fn read_new_name(edit scanner: Scanner, edit seen: Set<Str>, kind: Str) -> Word {
  name = read_word(edit scanner)
  if name.text.is_empty() { fail scanner.error("expected a {kind} name") }
  if not seen.add(name.text) {
    fail scanner.error_at(name.at, "{kind} {name.text} appears twice")
  }

  name
}

fn read_number(edit scanner: Scanner, what: Str, least: Number) -> Number {
  word = read_word(edit scanner)
  if program.parse_number(word.text) is some(number) and number >= least { return number }
  fail scanner.error_at(word.at, "expected {what}, from {least} to {program.max_number}")
}

// The word is empty if something else comes next.
fn read_word(edit scanner: Scanner) -> Word {
  _ = scanner.skip_to_token()
  at = scanner.offset()
  text = scanner.eat_chars_while(c => {
    if Int(c) < 128 { word_bytes.has(u8(Int(c))) } else { unicode.is_letter(c) }
  })

  Word { text, at }
}

fn eat_keyword(edit scanner: Scanner, keyword: Str) -> Bool {
  scanner.eat_keyword(keyword, word_bytes)
}

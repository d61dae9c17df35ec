// What the input describes: record types, and the field accesses that they reach.

// Every number in the input fits in 32 bits, so that sums of them fit in an Int.
pub const max_number = 4_294_967_295

pub type Number = Int where 0 <= it <= max_number
pub type Positive = Int where 1 <= it <= max_number

pub data Field { name: Str, size: Positive, align: Positive }
  where align.is_power_of_two() and size % align == 0

// An ordered record is laid out as a plain struct, with one field after another.
pub data Record { name: Str, fields: List<Field>, allowed_waste: Size, is_ordered: Bool = false }

// One field of one record type, as indexes into the program's records and that record's fields.
pub data Target { record: Size, field: Size }

// One function's use of one field. It has one target for each record type that reaches the
// function, in the order of the records.
pub data Access { function: Str, field: Str, calls: Positive, targets: List<Target> }
  where every i in 1..targets.size { targets[i - 1].record < targets[i].record }

// Every record has a header of `header` bytes at offset 0.
pub data Program { header: Number, records: List<Record>, accesses: List<Access> }

// No two records have the same name, and nor do two fields of one record.
pub spec fn has_distinct_names(records: [Record]) -> Bool {
  every i, record in records {
    has_distinct_fields(record) and every j in 0..i { records[j].name != record.name }
  }
}

pub spec fn has_distinct_fields(record: Record) -> Bool {
  every i, field in record.fields {
    every j in 0..i { record.fields[j].name != field.name }
  }
}

// One load, of one width, takes just the access's field from whichever type reaches it.
pub spec fn reads_one_size(access: Access, records: [Record]) -> Bool {
  every a in access.targets {
    every b in access.targets { size_of(a, records) == size_of(b, records) }
  }
}

pub spec fn size_of(target: Target, records: [Record]) -> Positive? {
  (try records.get(target.record)).fields.get(target.field)?.size
}

pub fn Record.field_bytes(self) -> Int { @fields.sum(field => Int(field.size)) }

// Returns how many bytes the access reads, or none if no type reaches it.
pub fn Access.bytes_read(self, records: [Record]) -> Positive? {
  target = try @targets.first()
  records[target.record].fields[target.field].size
}

// The size that each field name has among some records, or none where it has several.
pub type SizesByName { sizes: Map<Str, Positive?> }

pub fn SizesByName.new() -> SizesByName { SizesByName { sizes: Map() } }

pub fn SizesByName.add(edit self, name: Str, size: Positive) {
  from name

  edit only = @sizes.get_or_insert(name, size)
  if only != size { only = none }
}

pub fn SizesByName.only_size(self, name: Str) -> Positive? { try @sizes.get(name) }

// Returns the largest of 1, 2, 4 and 8 that divides the size.
pub fn natural_alignment(size: Positive) -> Positive {
  claim result is 1 | 2 | 4 | 8 and size % result == 0
  claim result == 8 or size % (2 * result) != 0

  1 << min(size.trailing_zeros(), 3)
}

// How much a record may waste.
pub type Allowance = bytes(Number) | percent(Number)

Allowance is Shown {
  fn text(self) -> Text {
    match self {
      :bytes(count) => "{count}"
      :percent(share) => "{share}%"
    }
  }
}

pub Allowance is FromText {
  misfit = "must be a number of bytes or a percentage, such as 8 or 25%"

  fn read(text: Str) -> Allowance? {
    if text.strip_suffix("%") is some(digits) { return :percent(try parse_number(digits)) }
    :bytes(try parse_number(text))
  }
}

// A percentage is rounded down. One that's more than any record could waste is as good as the
// largest Size.
pub fn Allowance.in_bytes(self, field_bytes: Size) -> Size {
  claim match self {
    :bytes(count) => result == count
    :percent(share) => 100 * result <= share * field_bytes
      and (share * field_bytes < 100 * (result + 1) or result == 1 << 56)
  }

  match self {
    :bytes(count) => count
    :percent(share) => Size(Int(min(i128(field_bytes) * share / 100, 1 << 56)))
  }
}

pub fn parse_number(digits: Str) -> Number? { Number.of(try digits.parse_digits(10)) }

expect [1, 2, 3, 4, 12, 8, 24, 64].map(size => Int(natural_alignment(Positive(size))))
  == [1, 2, 1, 4, 4, 8, 8, 8]

expect Allowance.percent(25).in_bytes(31) == 7 and Allowance.bytes(25).in_bytes(31) == 25

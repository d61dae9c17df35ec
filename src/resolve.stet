// Looks up the names that functions use, and so turns each function into accesses.
import scan { Scanner }
import ./program { Access, Positive, Record, Target }

// A word, and its position in the text for messages.
pub data Word { text: Str, at: Size }

// A function whose names haven't been looked up yet. `types` is its `from` list.
pub data Function { name: Str, fields: List<Word>, types: List<Word>, calls: Positive }

// There's one access for each field of each function, in the order that they were written.
pub spec fn are_accesses_of(accesses: [Access], functions: [Function], records: [Record]) -> Bool {
  wanted = uses_in(functions)
  accesses.size == wanted.size
    and every i, access in accesses { is_access_of(access, wanted[i].0, wanted[i].1, records) }
}

pub spec fn uses_in(functions: [Function]) -> [(Function, Word)] {
  functions.flat_map(function => function.fields.map(field => (function, field)))
}

// The access has a target for just the types in the `from` list, and each is the field of that
// name. They all have one size.
pub spec fn is_access_of(
  access: Access,
  function: Function,
  field: Word,
  records: [Record],
) -> Bool {
  access.function == function.name
    and access.field == field.text
    and access.calls == function.calls
    and every target in access.targets { is_field_named(target, field, records) }
    and program.reads_one_size(access, records)
    and every index, record in records {
      (any target in access.targets { target.record == index }) == reaches(record, function)
    }
}

pub spec fn reaches(record: Record, function: Function) -> Bool {
  any name in function.types { name.text == record.name }
}

spec fn is_field_named(target: Target, name: Word, records: [Record]) -> Bool {
  target.record < records.size
    and target.field < records[target.record].fields.size
    and records[target.record].fields[target.field].name == name.text
}

// Every type in the `from` list is declared, and each field is in all of them, with one size.
spec fn is_well_typed(function: Function, records: [Record]) -> Bool {
  every name in function.types { is_declared(name, records) }
    and every field in function.fields { is_readable(field, function, records) }
}

spec fn is_declared(name: Word, records: [Record]) -> Bool {
  any record in records { record.name == name.text }
}

spec fn is_readable(name: Word, function: Function, records: [Record]) -> Bool {
  is_in_every_type(name, function, records) and has_one_size(name, function, records)
}

spec fn is_in_every_type(name: Word, function: Function, records: [Record]) -> Bool {
  every record in records {
    if reaches(record, function) {
      any field in record.fields { field.name == name.text }
    }
  }
}

spec fn has_one_size(name: Word, function: Function, records: [Record]) -> Bool {
  every a in records {
    every b in records {
      if reaches(a, function) and reaches(b, function) { agree_on_size(name, a, b) }
    }
  }
}

spec fn agree_on_size(name: Word, a: Record, b: Record) -> Bool {
  every in_a in a.fields {
    every in_b in b.fields {
      if in_a.name == name.text and in_b.name == name.text { in_a.size == in_b.size }
    }
  }
}

pub fn accesses(scanner: Scanner, records: [Record], functions: [Function]) -> List<Access> {
  proved require program.has_distinct_names(records)
  claim succeeds == every function in functions { is_well_typed(function, records) }
  claim if succeeds { are_accesses_of(result, functions, records) }

  record_indexes = index_by_name(records, record => record.name)
  field_indexes = records.map(record => index_by_name(record.fields, field => field.name))
  var found = List<Access>()
  for function in functions {
    types = find_types(scanner, function, proof_only(records), record_indexes)
    var own = List<Access>()
    for at, field in function.fields {
      invariant own.size == at

      // These are the accesses of the fields that are done.
      invariant every i, access in own {
        is_access_of(access, function, function.fields[i], records)
      }

      invariant every earlier in function.fields[..at] { is_readable(earlier, function, records) }

      own.push(find_access(scanner, function, field, types, records, field_indexes))
    }

    found.append(own)
  }

  found
}

type Indexes = Map<Str, Size>

spec fn is_index_of<T: Exact>(indexes: Indexes, items: [T], name_of: fn(T) -> Str) -> Bool {
  every item in items { indexes.has(name_of(item)) }
    and every name, at in indexes { at < items.size and name_of(items[at]) == name }
}

fn index_by_name<T>(items: [T], name_of: fn(T) -> Str) -> Indexes {
  claim is_index_of(result, items, name_of)

  var indexes = Indexes()
  for at, item in items { indexes[name_of(item)] = at }
  indexes
}

// A name in a `from` list, and the index of its record.
type Listed { record: Size, name: Word }

spec fn are_types_of(types: [Listed], function: Function, records: [Record]) -> Bool {
  every listed in types { listed.record < records.size } and every index, record in records {
    (any listed in types { listed.record == index }) == reaches(record, function)
  }
}

// Returns the function's `from` list, in the order of the records.
fn find_types(
  scanner: Scanner,
  function: Function,
  records: ProofOnly<[Record]>,
  indexes: Indexes,
) -> List<Listed> {
  proved require program.has_distinct_names(records)
  proved require is_index_of(indexes, records, record => record.name)
  claim succeeds == every name in function.types { is_declared(name, records) }
  claim if succeeds { are_types_of(result, function, records) }

  var types = List<Listed>()
  for name in function.types {
    record = indexes.get(name.text)
      else fail scanner.error_at(name.at, "there's no record named {name.text}")
    types.push(Listed { record, name })
  }

  types.sort_by_int(listed => listed.record)
  types
}

fn find_access(
  scanner: Scanner,
  function: Function,
  wanted: Word,
  types: [Listed],
  records: [Record],
  indexes: [Indexes],
) -> Access {
  proved require program.has_distinct_names(records)
  proved require are_types_of(types, function, records)
  proved require indexes.size == records.size
  proved require every i, record in records {
    is_index_of(indexes[i], record.fields, field => field.name)
  }

  claim succeeds == is_readable(wanted, function, records)
  claim if succeeds { is_access_of(result, function, wanted, records) }

  var targets = List<Target>()
  for listed in types {
    field = indexes[listed.record].get(wanted.text) else fail scanner.error_at(
      listed.name.at,
      "{listed.name.text} has no field {wanted.text}, which {function.name} needs",
    )

    targets.push(Target { record: listed.record, field })
  }

  sizes = targets.map(target => records[target.record].fields[target.field].size)
  check_sizes(scanner, function, wanted, types, sizes)
  Access { function: function.name, field: wanted.text, calls: function.calls, targets }
}

// A function is compiled once, so it loads the same number of bytes from each of its types. `sizes`
// has the field's size in each.
fn check_sizes(
  scanner: Scanner,
  function: Function,
  field: Word,
  types: [Listed],
  sizes: [Positive],
) {
  proved require sizes.size == types.size
  claim succeeds == every size in sizes { size == sizes[0] }

  if sizes.all(size => size == sizes[0]) { return }

  written =
    List.filled_by(types.size, i => (types[i].name, sizes[i])).sorted_by(((name, _)) => name.at)
  (first, first_size) = written[0]
  (other, other_size) =
    written.first_where(((_, size)) => size != first_size) else panic("the sizes differ")
  fail scanner.error_at(
    other.at,
    "{field.text} has size {other_size} in {other.text} but {first_size} in {first.text}, "
      + "and {function.name} reads both",
  )
}

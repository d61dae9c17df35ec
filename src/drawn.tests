// Helpers for the tests that draw programs.
import ./program { Field, Record }

// Makes a drawn access valid, without taking any type from it. `sizes` has the field's size in each
// record, and those in `types` come to share one. Sizes that were equal stay equal, so earlier
// accesses stay valid.
pub fn unify_sizes<T: Equal + Plain>(edit sizes: [T], types: [Int]) {
  for record in types {
    (kept, dropped) = (sizes[types[0]], sizes[record])
    for edit size in sizes {
      if size == dropped { size = kept }
    }
  }
}

// Returns where a plain struct has these fields. It doesn't use the program's own rounding.
pub fn struct_offsets(fields: [Field], header: Int) -> List<Int> {
  var offsets = List<Int>(), at = header
  for field in fields {
    if at % field.align != 0 { at += field.align - at % field.align }
    offsets.push(at)
    at += field.size
  }

  offsets
}

// Marks the record as ordered. To keep it valid, this raises its allowance if it has to.
pub fn make_ordered(edit record: Record, header: Int) {
  record.is_ordered = true
  last = record.fields.last() else return
  end = struct_offsets(record.fields, header)[record.fields.size - 1] + last.size
  record.allowed_waste = max(record.allowed_waste, end - header - record.field_bytes())
}

// Returns one program with the records and accesses of them all.
pub fn joined(programs: [program.Program]) -> program.Program {
  var whole = program.Program { header: programs[0].header, records: [], accesses: [] }
  for one in programs {
    for access in one.accesses {
      targets = access.targets.map(target => program.Target {
        ..target,
        record: whole.records.size + target.record,
      })

      whole.accesses.push(program.Access { ..access, targets })
    }

    whole.records.extend(one.records)
  }

  whole
}

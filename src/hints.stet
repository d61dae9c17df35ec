// Suggests offsets for the records that are laid out afresh. Packing may not find how to fill the
// gaps between the fields that have to stay put, though an earlier or ordered record shows a way.
import ./conflicts { Anchor }
import ./earlier { Report }
import ./frame { Hint }
import ./layout
import ./program { Field, Number, Positive, Program, Record }

// How many layouts of the same fields are remembered. A record may try them all, so with no limit
// the time could grow with the square of the number of types.
const max_models = 256

// The earlier records' offsets, by their fields' names and sizes. Both are in the order of the
// names.
type Models = Map<List<(Str, Positive)>, Set<List<Int>>>

// The hints for a program's records.
pub type Hints { by_record: Map<Size, List<Hint>> = Map() }

pub const no_hints = Hints {}

pub fn Hints.for_record(self, record: Size) -> [Hint] { @by_record.get(record) else [] }

// A record is modeled on an earlier one with the same fields, if that suits its direct accesses.
// Otherwise a field's hint is where it was, or else where an earlier direct access wants it.
pub fn from_report(fresh: Program, anchors: [Anchor?], before: Report) -> Hints {
  var wanted = fresh.records.map(record => List<Int?>.filled(record.fields.size, none))
  for i, access in fresh.accesses {
    some(Anchor { offset, was_direct: true, .. }) = anchors[i] else continue
    for target in access.targets { wanted[target.record][target.field] = offset }
  }

  models = models_in(before)
  var hints = no_hints
  for i, record in fresh.records {
    model = find_model(record, fresh.header, wanted[i], models)
    hints.by_record[i] = hints_by(record, (at, field) => {
      own = before.place_of(record.name, field.name)?.offset
      model.map(offsets => offsets[at]) else own else wanted[i][at]
    })
  }

  hints
}

// `offset_of` is given each field, with its index.
fn hints_by(record: Record, offset_of: fn(Size, Field) -> Int?) -> List<Hint> {
  var hints = List<Hint>()
  for at, field in record.fields {
    if offset_of(at, field) is some(offset) { hints.push(Hint { field: at, offset }) }
  }

  hints
}

fn models_in(before: Report) -> Models {
  var models = Models()
  for _, version in before.records {
    fields = version.fields.entry_list().sorted_by(field => field.key)
    edit alike = models.get_or_insert(fields.map(field => (field.key, field.value.size)), Set())
    if alike.size < max_models { alike.add(fields.map(field => field.value.offset)) }
  }

  models
}

// Returns the offsets of an earlier record with the same fields, if they'd be sound for this one
// and include all that are `wanted`.
fn find_model(record: Record, header: Number, wanted: [Int?], models: Models) -> List<Int>? {
  fields = record.fields[..]
  by_name = List.filled_by(fields.size, i => i).sorted_by(i => fields[i].name)
  var offsets = List.filled(fields.size, 0)
  for model in try models.get(by_name.map(i => (fields[i].name, fields[i].size))) {
    for at, field in by_name { offsets[field] = model[at] }
    suits = by_name.all(field => wanted[field] is none or wanted[field] == offsets[field])
    if suits and layout.checked(record, header, offsets) is not none { return offsets }
  }

  none
}

// An ordered record, and the indexes of the fresh records that share more calls with it than with
// any other.
pub data Leader { record: read Record, followers: List<Size> }

// Gives each follower the offsets that its fields have in the leader, unless it already has other
// hints.
pub fn Hints.follow(edit self, leader: Leader, fresh: Program) {
  offsets = by_field(leader.record, fresh.header)
  for i in leader.followers {
    followed = hints_by(fresh.records[i], (_, field) => offsets.get((field.name, field.size)))
    if is_part_of(@for_record(i), followed) { @by_record[i] = followed }
  }
}

// The key is a field's name and size.
type OffsetsByField = Map<(Str, Positive), Int>

fn by_field(ordered: Record, header: Number) -> OffsetsByField {
  var offsets = OffsetsByField()
  for i, offset in layout.in_order(ordered, header).offsets {
    offsets[(ordered.fields[i].name, ordered.fields[i].size)] = offset
  }

  offsets
}

// Both are in the order of the fields.
fn is_part_of(hints: [Hint], others: [Hint]) -> Bool {
  hints.all(hint => others.get(others.partition_point(other => other.field < hint.field)) == hint)
}

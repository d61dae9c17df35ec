// Chooses offsets and slots for a program that has grown since an earlier report. The records that
// can keep their offsets are set aside, as are the ordered ones, and the search lays out the others
// to agree with them. A program that has ordered records and no report comes with an empty one.
import ./conflicts { Anchor }
import ./earlier { Report }
import ./hints
import ./layout { Layout }
import ./program { Access, Number, Program, Record, Target }
import ./routes { EarlierSlot, Route }
import ./search

// `fresh` holds the record's index among those that are laid out afresh.
type Fate = fixed(offsets: List<Int>) | fresh(index: Size)

// The record had these offsets, and they still make a sound layout.
spec fn can_keep(had: Layout, record: Record, header: Int, before: Report) -> Bool {
  before.records.get(record.name) is some(version)
    and earlier.had_offsets(version, record, had.offsets)
    and layout.is_sound(had, record, header)
}

// `offsets` are the record's earlier ones, if it can keep those.
pub spec fn keeps_if_sound(offsets: [Int]?, record: Record, header: Int, before: Report) -> Bool {
  every had: Layout {
    if can_keep(had, record, header, before) { offsets == had.offsets }
  }
}

// Returns the offset of each field of each record.
pub fn choose_offsets(source: Program, before: Report, effort: Number) -> List<List<Int>> {
  claim result.size == source.records.size
  claim every i, record in source.records {
    keeps_if_sound(result[i], record, source.header, before)
  }

  var fates = List<Fate>(), rest = Program { header: source.header, records: [], accesses: [] }
  for done, record in source.records {
    invariant fates.size == done and every i, fate in fates {
      match fate {
        :fixed(offsets) => keeps_if_sound(offsets, source.records[i], source.header, before)
        :fresh(_) => keeps_if_sound(none, source.records[i], source.header, before)
      }
    }

    if kept_offsets(record, source.header, before) is some(offsets) {
      fates.push(:fixed(offsets))
    } else if record.is_ordered {
      fates.push(:fixed(layout.in_order(record, source.header).offsets))
    } else {
      fates.push(:fresh(rest.records.size))
      rest.records.push(record)
    }
  }

  var anchors = List<Anchor>()
  for access in source.accesses {
    (narrowed, anchor) =
      narrow(access, before.route_of(access), source.records, fates) else continue
    rest.accesses.push(narrowed)
    anchors.push(anchor)
  }

  var suggested = hints.suggest(rest, anchors, before)
  hints.follow_ordered(edit suggested, rest, anchors, source.records)
  found = search.choose_offsets(rest, effort, anchors, suggested)
  fates.map(fate => match fate {
    :fixed(offsets) => offsets
    :fresh(index) => found[index]
  })
}

fn kept_offsets(record: Record, header: Number, before: Report) -> List<Int>? {
  claim keeps_if_sound(result, record, header, before)

  offsets = try (try before.records.get(record.name)).offsets_for(record)
  layout.checked(record, header, offsets)?.offsets
}

// Returns the access with just its fresh records, and an anchor that stands for the fixed ones.
// Returns none if no layout of the fresh records could change what the access costs.
fn narrow(access: Access, was: Route?, records: [Record], fates: [Fate]) -> (Access, Anchor)? {
  var targets = List<Target>(), required: Int? = none
  for target in access.targets {
    match fates[target.record] {
      :fresh(index) => targets.push(Target { record: index, field: target.field })
      :fixed(offsets) => {
        if required is some(offset) and offset != offsets[target.field] { return none }
        required = offsets[target.field]
      }
    }
  }

  if targets.is_empty() { return none }
  narrowed = Access { function: access.function, field: access.field, calls: access.calls, targets }
  ordered = access.targets.first_where(target => records[target.record].is_ordered)?.record
  var anchor = Anchor { required, ordered }
  if was is some(:direct(offset)) and anchor.allows(offset) { anchor.earlier = offset }
  (narrowed, anchor)
}

// Returns the slots that accesses had, in the order that they get to keep them. First come those
// whose entries were all in the earlier tables, since no two of those can need different ones.
pub fn earlier_slots(source: Program, layouts: [Layout], before: Report) -> List<EarlierSlot> {
  var unchanged = List<EarlierSlot>(), others = List<EarlierSlot>()
  for i, access in source.accesses {
    some(:lookup(slot)) = before.route_of(access) else continue
    had_entries = access.targets.all(target => {
      version = before.records.get(source.records[target.record].name)
      version?.table.get(slot) == routes.offset_of(target, layouts)
    })

    edit list = if had_entries { unchanged } else { others }
    list.push(EarlierSlot { access: i, slot })
  }

  unchanged + others.sorted_by(had => source.accesses[had.access].field)
}

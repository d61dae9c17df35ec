// What a program can keep of an earlier report: its records' offsets, and its lookups' slots.
import ./earlier { Report }
import ./layout { Layout }
import ./program { Number, Program, Record }
import ./routes { EarlierSlot }

// The record had these offsets, and they still make a sound layout.
spec fn can_keep(had: Layout, record: Record, header: Int, before: Report) -> Bool {
  before.records.get(record.name) is some(version)
    and earlier.had_offsets(version, record, had.offsets)
    and layout.is_sound(had, record, header)
}

// `offsets` are the record's earlier ones, if it can keep those.
pub spec fn keeps_if_sound(offsets: [Int]?, record: Record, header: Int, before: Report) -> Bool {
  every had: Layout {
    if can_keep(had, record, header, before) { offsets == had.offsets }
  }
}

// Returns the record's earlier offsets, if it can keep them.
pub fn earlier_offsets(record: Record, header: Number, before: Report) -> List<Int>? {
  claim keeps_if_sound(result, record, header, before)

  offsets = try (try before.records.get(record.name)).offsets_for(record)
  layout.checked(record, header, offsets)?.offsets
}

// Returns the slots that accesses had, in the order that they get to keep them. First come those
// whose entries were all in the earlier tables, since no two of those can need different ones.
pub fn earlier_slots(source: Program, layouts: [Layout], before: Report) -> List<EarlierSlot> {
  var unchanged = List<EarlierSlot>(), others = List<EarlierSlot>()
  for i, access in source.accesses {
    some(:lookup(slot)) = before.route_of(access) else continue
    had_entries = access.targets.all(target => {
      version = before.records.get(source.records[target.record].name)
      version?.table.get(slot) == routes.offset_of(target, layouts)
    })

    edit list = if had_entries { unchanged } else { others }
    list.push(EarlierSlot { access: i, slot })
  }

  unchanged + others.sorted_by(had => source.accesses[had.access].field)
}

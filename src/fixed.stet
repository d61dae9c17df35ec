// A record is fixed if it's ordered, or can keep its offsets from an earlier report. This sets the
// fixed records aside, and has the search lay out the fresh ones to agree with them.
import ./conflicts { Anchor }
import ./earlier { Report }
import ./hints
import ./keep { keeps_if_sound }
import ./layout
import ./program { Access, Number, Program, Record, Target }
import ./routes { Route }
import ./search

// `fresh` holds the record's index among those that are laid out afresh.
type Fate = fixed(offsets: List<Int>) | fresh(index: Size)

// Returns the offset of each field of each record.
pub fn choose_offsets(source: Program, effort: Number, kept: read Report?) -> List<List<Int>> {
  claim result.size == source.records.size
  claim if kept is some(before) {
    every i, record in source.records { keeps_if_sound(result[i], record, source.header, before) }
  }

  fates = fates_of(source, kept)
  var rest = Program { header: source.header, records: [], accesses: [] }
  for i, record in source.records {
    if fates[i] is :fresh(_) { rest.records.push(record) }
  }

  var anchors = List<Anchor>()
  for access in source.accesses {
    (narrowed, anchor) = narrow(access, kept?.route_of(access), source.records, fates) else continue
    rest.accesses.push(narrowed)
    anchors.push(anchor)
  }

  var suggested = hints.suggest(rest, anchors, kept)
  hints.follow_ordered(edit suggested, rest, anchors, source.records)
  found = search.choose_offsets(rest, effort, anchors, suggested)
  fates.map(fate => match fate {
    :fixed(offsets) => offsets
    :fresh(index) => found[index]
  })
}

fn fates_of(source: Program, kept: read Report?) -> List<Fate> {
  claim result.size == source.records.size and keeps_all_it_can(result, source, kept)

  var fates = List<Fate>(), fresh_count = 0
  for done, record in source.records {
    invariant fates.size == done and keeps_all_it_can(fates, source, kept)

    if kept is some(before)
        and keep.earlier_offsets(record, source.header, before) is some(offsets) {
      fates.push(:fixed(offsets))
    } else if record.is_ordered {
      fates.push(:fixed(layout.in_order(record, source.header).offsets))
    } else {
      fates.push(:fresh(fresh_count))
      fresh_count += 1
    }
  }

  fates
}

// Of the records that have a fate so far, each is fixed at its earlier offsets if those are sound.
spec fn keeps_all_it_can(fates: [Fate], source: Program, kept: read Report?) -> Bool {
  before = kept else return true
  fates.size <= source.records.size and every i, fate in fates {
    match fate {
      :fixed(offsets) => keeps_if_sound(offsets, source.records[i], source.header, before)
      :fresh(_) => keeps_if_sound(none, source.records[i], source.header, before)
    }
  }
}

// Returns the access with just its fresh records, and an anchor that stands for the fixed ones.
// Returns none if no layout of the fresh records could change what the access costs.
fn narrow(access: Access, was: Route?, records: [Record], fates: [Fate]) -> (Access, Anchor)? {
  var targets = List<Target>(), required: Int? = none
  for target in access.targets {
    match fates[target.record] {
      :fresh(index) => targets.push(Target { record: index, field: target.field })
      :fixed(offsets) => {
        if required is some(offset) and offset != offsets[target.field] { return none }
        required = offsets[target.field]
      }
    }
  }

  if targets.is_empty() { return none }
  narrowed = Access { function: access.function, field: access.field, calls: access.calls, targets }
  ordered = access.targets.first_where(target => records[target.record].is_ordered)?.record
  var anchor = Anchor { required, ordered }
  if was is some(:direct(offset)) and anchor.allows(offset) { anchor.earlier = offset }
  (narrowed, anchor)
}

// A record is fixed if it's ordered, or can keep its offsets from an earlier report. This sets the
// fixed records aside, and has the search lay out the fresh ones to agree with them.
import ./conflicts { Anchor, Holder }
import ./earlier { Report }
import ./hints { Leader, no_hints }
import ./keep { keeps_if_sound }
import ./layout
import ./program { Access, Number, Program, Record, Target }
import ./search

// `fresh` holds the record's index among those that are laid out afresh.
type Fate = fixed(offsets: List<Int>) | fresh(index: Size)

// What the fixed records do to an access.
type Hold =
  | free             // Only fresh records reach it.
  | at(offset: Int)  // It's direct if the fresh ones have its field here too.
  | settled          // No layout of the fresh ones could change what it costs.

// Returns the offset of each field of each record.
pub fn choose_offsets(source: Program, effort: Number, kept: read Report?) -> List<List<Int>> {
  claim result.size == source.records.size
  claim if kept is some(before) {
    every i, record in source.records { keeps_if_sound(result[i], record, source.header, before) }
  }

  fates = fates_of(source, kept)
  holds = source.accesses.map(access => hold_on(access, fates))
  anchors =
    List.filled_by(holds.size, i => anchor_of(source.accesses[i], holds[i], source.records, kept))

  // A program with no fixed record isn't copied, as its accesses may take much memory.
  has_fixed = fates.any(fate => fate is :fixed(_))
  fresh = if has_fixed { without_fixed(source, fates, holds) } else { source }
  var suggested = kept.map(before => hints.from_report(fresh, anchors, before)) else no_hints
  for leader in find_leaders(source, fresh, anchors) { suggested.follow(leader, fresh) }

  found = search.choose_offsets(fresh, effort, anchors, suggested)
  fates.map(fate => match fate {
    :fixed(offsets) => offsets
    :fresh(index) => found[index]
  })
}

fn fates_of(source: Program, kept: read Report?) -> List<Fate> {
  claim result.size == source.records.size and keeps_all_it_can(result, source, kept)

  var fates = List<Fate>(), fresh_count = 0
  for done, record in source.records {
    invariant fates.size == done and keeps_all_it_can(fates, source, kept)

    if kept is some(before)
        and keep.earlier_offsets(record, source.header, before) is some(offsets) {
      fates.push(:fixed(offsets))
    } else if record.is_ordered {
      fates.push(:fixed(layout.in_order(record, source.header).offsets))
    } else {
      fates.push(:fresh(fresh_count))
      fresh_count += 1
    }
  }

  fates
}

// Of the records that have a fate so far, each is fixed at its earlier offsets if those are sound.
spec fn keeps_all_it_can(fates: [Fate], source: Program, kept: read Report?) -> Bool {
  before = kept else return true
  fates.size <= source.records.size and every i, fate in fates {
    match fate {
      :fixed(offsets) => keeps_if_sound(offsets, source.records[i], source.header, before)
      :fresh(_) => keeps_if_sound(none, source.records[i], source.header, before)
    }
  }
}

fn hold_on(access: Access, fates: [Fate]) -> Hold {
  var hold = Hold.free, has_fresh = false
  for target in access.targets {
    match fates[target.record] {
      :fresh(_) => has_fresh = true
      :fixed(offsets) => {
        if hold is :at(offset) and offset != offsets[target.field] { return :settled }
        hold = :at(offsets[target.field])
      }
    }
  }

  if has_fresh { hold } else { :settled }
}

fn anchor_of(access: Access, hold: Hold, records: [Record], kept: read Report?) -> Anchor? {
  match hold {
    :free => {
      some(:direct(offset)) = kept?.route_of(access) else return none
      Anchor { offset, held_by: none, was_direct: true }
    }
    :at(offset) => {
      held_by: Holder = if first_ordered(access, records) is none { :kept } else { :ordered }
      Anchor { offset, held_by, was_direct: kept?.route_of(access) == :direct(offset) }
    }
    :settled => none
  }
}

fn first_ordered(access: Access, records: [Record]) -> Size? {
  access.targets.first_where(target => records[target.record].is_ordered)?.record
}

// Returns the program with just its fresh records. Every access keeps its index, but no record
// reaches a settled one.
fn without_fixed(source: Program, fates: [Fate], holds: [Hold]) -> Program {
  var records = List<Record>()
  for i, record in source.records {
    if fates[i] is :fresh(_) { records.push(record) }
  }

  accesses = List.filled_by(holds.size, i => {
    access = source.accesses[i]
    targets = if holds[i] is :settled { [] } else { fresh_targets(access, fates) }
    Access { function: access.function, field: access.field, calls: access.calls, targets }
  })

  Program { header: source.header, records, accesses }
}

// Returns the access's targets in fresh records, with the indexes that those have among themselves.
fn fresh_targets(access: Access, fates: [Fate]) -> List<Target> {
  access.targets.filter_map(target => {
    :fresh(index) = fates[target.record] else return none
    Target { record: index, field: target.field }
  })
}

// A fresh record follows the ordered one that it shares the most calls with. An access's calls
// count for the first ordered record that reaches it. `follower` is an index into `fresh`, and
// `ordered` is one into `source`.
fn find_leaders(source: Program, fresh: Program, anchors: [Anchor?]) -> List<Leader> {
  var shared_calls = Map<Size, Map<Size, Int>>()
  for i, access in source.accesses {
    if anchors[i] is none { continue }
    ordered = first_ordered(access, source.records) else continue
    for target in fresh.accesses[i].targets {
      shared_calls.get_or_insert(target.record, Map()).get_or_insert(ordered, 0) += access.calls
    }
  }

  var followers_of = Map<Size, List<Size>>()
  for follower, calls in shared_calls {
    ordered = calls.entry_list().max_by(entry => entry.value)?.key else panic("it shares an access")
    followers_of.get_or_insert(ordered, []).push(follower)
  }

  followers_of.map((ordered, followers) => Leader { record: source.records[ordered], followers })
}

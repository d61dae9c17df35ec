// What has to be rebuilt, when a plan takes the place of an earlier report's.
import ./earlier { Compiled, Report }
import ./layout { Layout }
import ./plan { Plan }
import ./program { Access, Field, Program, Record, Target }
import ./routes { Route, Table }

// What has to be rebuilt for one record type. Rebuilding a record includes its table.
pub type Rebuild = nothing | table | record

// There's an item for each record and each access of the program. An access has its earlier route
// if it has to be compiled again. What wasn't in the earlier report hasn't changed.
pub data Changes { records: List<Rebuild>, accesses: List<Route?> }

// Just what differs between the earlier report and the plan is listed.
pub spec fn is_right(changed: Changes, source: Program, chosen: Plan, before: Report) -> Bool {
  changed.records.size == source.records.size
    and chosen.layouts.size == source.records.size
    and chosen.routing.tables.size == source.records.size
    and every i, record in source.records {
      is_rebuild_for(
        changed.records[i],
        record,
        chosen.layouts[i],
        chosen.routing.tables[i],
        before,
      )
    }
    and changed.accesses.size == source.accesses.size
    and chosen.routing.routes.size == source.accesses.size
    and every i, access in source.accesses {
      is_listing_for(changed.accesses[i], access, chosen.routing.routes[i], source.records, before)
    }
}

spec fn is_rebuild_for(
  rebuild: Rebuild,
  record: Record,
  placed: Layout,
  entries: Table,
  before: Report,
) -> Bool {
  version = before.records.get(record.name) else return rebuild is :nothing
  is_same = earlier.had_offsets(version, record, placed.offsets) and version.align == placed.align
  match rebuild {
    :nothing => is_same and version.table == entries
    :table => is_same and version.table != entries
    :record => not is_same
  }
}

spec fn is_listing_for(
  listed: Route?,
  access: Access,
  route: Route,
  records: [Record],
  before: Report,
) -> Bool {
  was = before.accesses.get((access.function, access.field)) else return listed is none
  is_stale = was.route != route
    or any target in access.targets { had_other_size(target, records, before) }
    or (was.bytes_read is some(size)
      and any target in access.targets { program.size_of(target, records) != size })
  if is_stale { listed == was.route } else { listed is none }
}

spec fn had_other_size(target: Target, records: [Record], before: Report) -> Bool {
  record = records.get(target.record) else return false
  field = record.fields.get(target.field) else return false
  before.records.get(record.name)?.fields.get(field.name) is some(place)
    and place.size != field.size
}

pub fn compare(source: Program, chosen: Plan, before: Report) -> Changes {
  proved require plan.is_right(chosen, source)
  claim is_right(result, source, chosen, before)

  records = List.filled_by(source.records.size, i => {
    rebuild_for(source.records[i], chosen.layouts[i], chosen.routing.tables[i], before)
  })

  accesses = List.filled_by(source.accesses.size, i => {
    stale_route(source.accesses[i], chosen.routing.routes[i], source.records, before)
  })

  Changes { records, accesses }
}

fn rebuild_for(record: Record, placed: Layout, entries: Table, before: Report) -> Rebuild {
  version = before.records.get(record.name) else return :nothing
  offsets = version.offsets_for(record) else return :record
  if offsets != placed.offsets or version.align != placed.align { return :record }
  if version.table == entries { :nothing } else { :table }
}

// Returns the access's earlier route, unless code that was compiled for it is still right.
fn stale_route(access: Access, route: Route, records: [Record], before: Report) -> Route? {
  was = try before.compiled(access)
  is_stale = was.route != route or access.targets.any(target => {
    record = records[target.record]
    field = record.fields[target.field]
    reads_wrong_size(was, field) or was_resized(record, field, before)
  })

  if is_stale { was.route } else { none }
}

// Whether the old code would load too much of this field, or too little. This catches a new size
// even in a type that's new, or that has only now come to reach the function.
fn reads_wrong_size(was: Compiled, field: Field) -> Bool {
  was.bytes_read is some(size) and size != field.size
}

// Whether this type had the field at another size. That's the only sign of a new size in an older
// report, which may not settle how many bytes the access read.
fn was_resized(record: Record, field: Field, before: Report) -> Bool {
  before.place_of(record.name, field.name) is some(place) and place.size != field.size
}

// Code that takes this route finds the field, in a record that has its earlier table and offsets
// unless they're rebuilt or its type is new.
spec fn finds_field(
  route: Route,
  target: Target,
  rebuild: Rebuild,
  source: Program,
  chosen: Plan,
  before: Report,
) -> Bool {
  record = source.records.get(target.record) else return false
  field = record.fields.get(target.field) else return false
  version = before.records.get(record.name)
  offset = if version is some(had) and rebuild is not :record {
    had.fields.get(field.name)?.offset
  } else {
    chosen.layouts.get(target.record)?.offsets.get(target.field)
  }

  loaded: Int? = match route {
    :unreached => none
    :direct(fixed) => fixed
    :lookup(slot) if version is some(had) and rebuild is :nothing => had.table.get(slot)
    :lookup(slot) => chosen.routing.tables.get(target.record)?.get(slot)
  }

  loaded is not none and loaded == offset
}

// The harm that the list rules out: code that isn't compiled again loads the wrong bytes.
pub proof fn old_code_finds_its_field(
  changed: Changes,
  source: Program,
  chosen: Plan,
  before: Report,
  at: Size,
) {
  require plan.is_right(chosen, source), is_right(changed, source, chosen, before)
  require at < source.accesses.size, changed.accesses[at] is none
  claim if before.route_of(source.accesses[at]) is some(compiled) {
    every target in source.accesses[at].targets {
      finds_field(compiled, target, changed.records[target.record], source, chosen, before)
    }
  }
}

// The other harm that it rules out: such code loads too much of its field, or too little.
pub proof fn old_code_reads_as_many_bytes(
  changed: Changes,
  source: Program,
  chosen: Plan,
  before: Report,
  at: Size,
) {
  require is_right(changed, source, chosen, before)
  require at < source.accesses.size, changed.accesses[at] is none
  claim if before.compiled(source.accesses[at])?.bytes_read is some(bytes) {
    every target in source.accesses[at].targets { program.size_of(target, source.records) == bytes }
  }
}

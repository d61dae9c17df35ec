// What has to be rebuilt, when a plan takes the place of an earlier report's.
import ./earlier { Report }
import ./layout { Layout }
import ./plan { Plan }
import ./program { Access, Program, Record }
import ./routes { Route, Table }

// What has to be rebuilt for one record type. Rebuilding a record includes its table.
pub type Rebuild = nothing | table | record

// There's an item for each record and each access of the program. An access has its earlier route
// if it has to be compiled again. What wasn't in the earlier report hasn't changed.
pub data Changes { records: List<Rebuild>, accesses: List<Route?> }

pub fn compare(source: Program, chosen: Plan, before: Report) -> Changes {
  records = List.filled_by(source.records.size, i => {
    rebuild_for(source.records[i], chosen.layouts[i], chosen.routing.tables[i], before)
  })

  accesses = List.filled_by(source.accesses.size, i => {
    stale_route(source.accesses[i], chosen.routing.routes[i], source.records, before)
  })

  Changes { records, accesses }
}

fn rebuild_for(record: Record, placed: Layout, entries: Table, before: Report) -> Rebuild {
  version = before.records.get(record.name) else return :nothing
  offsets = version.offsets_for(record) else return :record
  if offsets != placed.offsets or version.align != placed.align { return :record }
  if version.table == entries { :nothing } else { :table }
}

// Returns the access's earlier route, unless code that was compiled for it is still right.
fn stale_route(access: Access, route: Route, records: [Record], before: Report) -> Route? {
  was = try before.route_of(access)
  is_resized = access.targets.any(target => {
    record = records[target.record]
    field = record.fields[target.field]
    before.place_of(record.name, field.name) is some(place) and place.size != field.size
  })

  if was != route or is_resized { was } else { none }
}

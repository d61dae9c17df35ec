// The whole answer for a program: its layouts, and how each access finds its field.
import ./search
import ./layout { Layout }
import ./program { Number, Program }
import ./routes { Routing }

pub data Plan { layouts: List<Layout>, routing: Routing }

pub fn make(program: Program, effort: Number) -> Plan {
  claim result.layouts.size == program.records.size
  claim every i, record in program.records {
    layout.is_sound(result.layouts[i], record, program.header)
  }

  claim result.routing.routes.size == program.accesses.size
  claim every i, access in program.accesses {
    routes.is_right(result.routing.routes[i], access, result.layouts, result.routing.tables)
  }

  // Nothing is proved about how the offsets are chosen, so each layout is checked.
  offsets = search.choose_offsets(program, effort)
  var layouts = List<Layout>()
  for i, record in program.records {
    layouts.push(
      layout.checked(record, program.header, offsets[i]) else panic("an unsound layout was chosen")
    )
  }

  routing = routes.route_all(program.accesses, layouts)
  Plan { layouts, routing }
}

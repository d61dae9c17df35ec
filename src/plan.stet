// The whole answer for a program: its layouts, and how each access finds its field.
import ./fixed
import ./keep
import ./earlier { Report }
import ./layout { Layout }
import ./program { Number, Program }
import ./resolve { Function }
import ./routes { Route, Routing, Table }

pub data Plan { layouts: List<Layout>, routing: Routing }

// Every record has a sound layout, and every access the right route.
pub spec fn is_right(chosen: Plan, source: Program) -> Bool {
  chosen.layouts.size == source.records.size
    and every i, record in source.records {
      layout.is_sound(chosen.layouts[i], record, source.header)
    }
    and chosen.routing.tables.size == source.records.size
    and chosen.routing.routes.size == source.accesses.size
    and every i, access in source.accesses {
      routes.is_right(chosen.routing.routes[i], access, chosen.layouts, chosen.routing.tables)
    }
}

// It can't read a clock or anything else, so the same input always gets the same plan. It changes
// as little as it can of the `kept` report.
pub fn make(program: Program, effort: Number, kept: read Report? = none) -> Plan uses nothing {
  claim is_right(result, program)
  claim if kept is some(before) {
    every i, record in program.records {
      keep.keeps_if_sound(result.layouts[i].offsets, record, program.header, before)
    }
  }

  // Nothing is proved about how the offsets are chosen, so each layout is checked.
  offsets = fixed.choose_offsets(program, effort, kept)
  var layouts = List<Layout>()
  for i, record in program.records {
    layouts.push(
      layout.checked(record, program.header, offsets[i]) else panic("an unsound layout was chosen")
    )
  }

  slots = kept.map(before => keep.earlier_slots(program, layouts, before)) else []
  routing = routes.route_all(program.accesses, layouts, slots)
  Plan { layouts, routing }
}

// The offset that compiled code loads from, when it takes this route in a record of this type.
spec fn offset_loaded(route: Route, record: Int, tables: [Table]) -> Int? {
  match route {
    :unreached => none
    :direct(offset) => offset
    :lookup(slot) => (try tables.get(record)).get(slot)
  }
}

// The harm that a right plan rules out, in the input's own names: whichever type in its `from` list
// a function is given, it never loads another field than the one that it asked for.
pub proof fn loads_the_named_field(
  chosen: Plan,
  source: Program,
  functions: [Function],
  at: Size,
  arriving: Size,
) {
  require is_right(chosen, source)
  require resolve.are_accesses_of(source.accesses, functions, source.records)
  require at < resolve.uses_in(functions).size, arriving < source.records.size
  require resolve.reaches(source.records[arriving], resolve.uses_in(functions)[at].0)
  claim any i, field in source.records[arriving].fields {
    field.name == resolve.uses_in(functions)[at].1.text
      and offset_loaded(chosen.routing.routes[at], arriving, chosen.routing.tables)
        == chosen.layouts[arriving].offsets[i]
  }
}

// The harm that ordering rules out: outside code that was built for a record in one plan finds a
// field elsewhere in another, though the record's own fields are the same.
pub proof fn ordered_fields_never_move(
  chosen: Plan,
  source: Program,
  at: Size,
  other_plan: Plan,
  other: Program,
  other_at: Size,
) {
  require is_right(chosen, source), is_right(other_plan, other), source.header == other.header
  require at < source.records.size, other_at < other.records.size
  require source.records[at].is_ordered, other.records[other_at].is_ordered
  require source.records[at].fields == other.records[other_at].fields
  claim chosen.layouts[at].offsets == other_plan.layouts[other_at].offsets

  (here, there) = (chosen.layouts[at].offsets, other_plan.layouts[other_at].offsets)
  layout.order_is_unique(here, there, source.records[at], source.header, here.size)
}

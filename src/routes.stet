// Decides how each access finds its field, once the records are laid out, and builds the tables.
//
// Each record type has one table, from slots to offsets. An access that isn't direct reads the same
// slot in the table of whichever type arrives. Slots are a second coloring: two accesses can share
// one unless they need different entries in some type's table.
import ./layout { Layout, Span }
import ./program { Access, Number, Target }

pub type Route = unreached | direct(offset: Int) | lookup(slot: Size)
pub type Table = Map<Size, Int>

// A route for each access, and a table for each record type.
pub data Routing { routes: List<Route>, tables: List<Table> }

// A lookup loads the table's address from the header, if there is one, then the offset, and then
// the field.
pub fn Route.loads(self, header: Number) -> Int {
  match self {
    :unreached => 0
    :direct(_) => 1
    :lookup(_) => if header == 0 { 2 } else { 3 }
  }
}

spec fn lies_at(target: Target, offset: Int?, layouts: [Layout]) -> Bool {
  target.record < layouts.size
    and target.field < layouts[target.record].offsets.size
    and offset == layouts[target.record].offsets[target.field]
}

spec fn has_entry(target: Target, slot: Size, layouts: [Layout], tables: [Table]) -> Bool {
  target.record < tables.size and lies_at(target, tables[target.record].get(slot), layouts)
}

spec fn has_room(target: Target, slot: Size, layouts: [Layout], tables: [Table]) -> Bool {
  tables.get(target.record)?.get(slot) is none or has_entry(target, slot, layouts, tables)
}

// The route leads to the field in every type that can arrive, and only uses a table if it has to.
pub spec fn is_right(route: Route, access: Access, layouts: [Layout], tables: [Table]) -> Bool {
  match route {
    :unreached => access.targets.size == 0
    :direct(offset) => access.targets.size > 0
      and every target in access.targets { lies_at(target, offset, layouts) }
    :lookup(slot) => disagree(access.targets, layouts)
      and every target in access.targets { has_entry(target, slot, layouts, tables) }
  }
}

spec fn disagree(targets: [Target], layouts: [Layout]) -> Bool {
  first = targets.first() else return false
  offset = layouts.get(first.record)?.offsets.get(first.field)
  any target in targets { not lies_at(target, offset, layouts) }
}

spec fn keeps_entries(before: [Table], after: [Table]) -> Bool {
  after.size == before.size and every record in 0..before.size {
    every slot: Size {
      if before[record].has(slot) { after[record].get(slot) == before[record].get(slot) }
    }
  }
}

spec fn are_lookups_right(
  routes: [Route],
  accesses: [Access],
  layouts: [Layout],
  tables: [Table],
) -> Bool {
  routes.size == accesses.size and every i, access in accesses {
    if routes[i] is :lookup(_) { is_right(routes[i], access, layouts, tables) }
  }
}

// The slot that an access had in an earlier report. `access` is its index.
pub data EarlierSlot { access: Size, slot: Size }

// Each lookup in `earlier` keeps its slot, unless one before it has put another entry there.
pub fn route_all(accesses: [Access], layouts: [Layout], earlier: [EarlierSlot] = []) -> Routing {
  claim result.routes.size == accesses.size and result.tables.size == layouts.size
  claim every i, access in accesses { is_right(result.routes[i], access, layouts, result.tables) }

  var routes = List.filled(accesses.size, Route.unreached)
  var tables = List.filled(layouts.size, Table())
  var extents = List<Span?>.filled(layouts.size, none)
  for had in earlier {
    targets = accesses[had.access].targets[..]
    if needs_table(targets, layouts) and is_usable(had.slot, targets, layouts, tables) {
      enter(accesses[had.access], had.slot, layouts, edit tables, edit extents)
      routes[had.access] = :lookup(had.slot)
    }
  }

  // Taking one field name at a time means that no table has more slots than there are such names.
  order = List.filled_by(accesses.size, i => i).sorted_by(i => accesses[i].field)
  for done, i in order {
    invariant are_lookups_right(routes, accesses, layouts, tables)
    invariant every j in order[..done] { is_right(routes[j], accesses[j], layouts, tables) }

    if routes[i] is :lookup(_) { continue }
    routes[i] = route(accesses[i], layouts, edit tables, edit extents)
  }

  Routing { routes, tables }
}

// A table's extent is the slots that have to be stored, from its first entry to its last.
fn route(access: Access, layouts: [Layout], edit tables: [Table], edit extents: [Span?]) -> Route {
  claim is_right(result, access, layouts, tables)
  claim keeps_entries(old tables, tables)

  first = access.targets.first() else return :unreached
  if not needs_table(access.targets, layouts) { return :direct(offset_of(first, layouts)) }

  slot = cheapest_slot(access.targets, layouts, tables, extents)
  enter(access, slot, layouts, edit tables, edit extents)
  :lookup(slot)
}

fn needs_table(targets: [Target], layouts: [Layout]) -> Bool {
  first = targets.first() else return false
  offset = offset_of(first, layouts)
  targets.any(target => offset_of(target, layouts) != offset)
}

// Gives the access an entry in the table of each of its types. The slot has to be usable.
fn enter(
  access: Access,
  slot: Size,
  layouts: [Layout],
  edit tables: [Table],
  edit extents: [Span?],
) {
  proved require every target in access.targets { has_room(target, slot, layouts, tables) }
  claim every target in access.targets { has_entry(target, slot, layouts, tables) }
  claim keeps_entries(old tables, tables)

  for done, target in access.targets {
    invariant every entered in access.targets[..done] { has_entry(entered, slot, layouts, tables) }
    invariant every left in access.targets[done..] { has_room(left, slot, layouts, tables) }

    tables[target.record][slot] = offset_of(target, layouts)
    extents[target.record] = extended(extents[target.record], slot)
  }
}

// Returns the slot that leaves the targets' tables shortest, and then adds the fewest entries.
fn cheapest_slot(targets: [Target], layouts: [Layout], tables: [Table], extents: [Span?]) -> Size {
  claim every target in targets { has_room(target, result, layouts, tables) }

  // The slots just outside all the extents are free, so any that are further out would cost more.
  used = targets.filter_map(target => extents[target.record])
  lowest = used.map(extent => max(extent.start - 1, 0)).min() else 0
  highest = used.map(extent => extent.end).max() else 0
  var usable = List<Size>()
  for slot in slots_to_try(lowest, highest, targets, tables) {
    if is_usable(slot, targets, layouts, tables) { usable.push(slot) }
  }

  usable.min_by(slot => {
    length = targets.sum(target => {
      extent = extended(extents[target.record], slot)
      extent.end - extent.start
    })

    (length, targets.count(target => not tables[target.record].has(slot)))
  }) else panic("the highest slot is free")
}

// Kept slots may be very far apart. But the cost changes evenly along a run of slots that no target
// uses, so it's enough to try those that are at an entry or next to one.
fn slots_to_try(lowest: Size, highest: Size, targets: [Target], tables: [Table]) -> List<Size> {
  if highest - lowest <= 3 * targets.sum(target => tables[target.record].size) {
    return List.filled_by(highest - lowest + 1, i => lowest + i)
  }

  var slots = List<Size>()
  for target in targets {
    for slot, _ in tables[target.record] { slots.extend([max(slot - 1, 0), slot, slot + 1]) }
  }

  slots.sort()
  slots.dedup()
  slots
}

fn extended(extent: Span?, slot: Size) -> Span {
  before = extent else return Span { start: slot, end: slot + 1 }
  Span { start: min(before.start, slot), end: max(before.end, slot + 1) }
}

fn is_usable(slot: Size, targets: [Target], layouts: [Layout], tables: [Table]) -> Bool {
  targets.all(target => can_enter(target, slot, layouts, tables))
}

// Whether the slot in the target's table is empty, or already has the entry that it needs.
fn can_enter(target: Target, slot: Size, layouts: [Layout], tables: [Table]) -> Bool {
  entry = tables[target.record].get(slot) else return true
  entry == offset_of(target, layouts)
}

pub fn offset_of(target: Target, layouts: [Layout]) -> Int {
  layouts[target.record].offsets[target.field]
}

import random
import ./layout { Span }

// Routing only looks at the offsets.
fn at(take offsets: List<Int>) -> Layout {
  Layout { offsets, extent: Span { start: 0, end: 0 }, waste: 0, align: 1 }
}

// Every record in these tests has x and then y.
fn reads(name: Str, records: [Size]) -> Access {
  targets = records.map(record => Target { record, field: Int(name == "y") })
  Access { function: "f", field: name, calls: 1, targets }
}

test "an access is direct where its own types agree, even if others differ" {
  layouts = [at([8, 16]), at([8, -8]), at([-8, 8])]
  routing = route_all([reads("x", [0, 1]), reads("x", [2]), reads("y", [])], layouts)
  expect routing.routes == [:direct(8), :direct(-8), :unreached]
  expect routing.tables.all(table => table.is_empty())
}

test "lookups share a slot unless they need different entries in one table" {
  layouts = [at([8, 16]), at([16, 8]), at([-8, 8]), at([8, -8]), at([24, 32])]
  accesses = [reads("y", [0, 1]), reads("x", [0, 1]), reads("y", [2, 3]), reads("x", [1, 4])]
  routing = route_all(accesses, layouts)
  expect routing.routes == [:lookup(1), :lookup(0), :lookup(0), :lookup(0)]
  expect routing.tables.map(table => table.map((slot, offset) => (Int(slot), offset)))
    == [[(0, 8), (1, 16)], [(0, 16), (1, 8)], [(0, 8)], [(0, -8)], [(0, 24)]]
}

expect Route.direct(8).loads(8) == 1 and Route.unreached.loads(8) == 0
expect Route.lookup(0).loads(8) == 3 and Route.lookup(0).loads(0) == 2

// Record 0 has x in slot 0, so the first lookup of y has to take slot 1.
test "a lookup uses the entries that its types already have, though a lower slot is free" {
  layouts = [at([8, 16]), at([16, 8]), at([-8, 8]), at([8, -8])]
  routing = route_all([reads("x", [0, 1]), reads("y", [0, 2, 3]), reads("y", [2, 3])], layouts)
  expect routing.routes == [:lookup(0), :lookup(1), :lookup(1)]
}

// Counts the slots that have to be stored for tables that use these ones.
fn stored_slots(used: [List<Size>]) -> Int {
  used.sum(slots => (slots.max().map(last => last + 1) else 0) - (slots.min() else 0))
}

test "a lookup lengthens the tables no more than any other slot would" (seed: u32) {
  // No two records agree on any field, so every access is a lookup.
  layouts = List.filled_by(8, record => at(List.filled_by(5, field => 5 * record + field)))
  var rng = random.new(seed), accesses = List<Access>()
  for field, name in ["a", "b", "c", "d", "e"] {
    for _ in 0..rng.between(1, 3) {
      records = rng.sample(List.filled_by(8, record => record), rng.between(2, 3)).sorted()
      targets = records.map(record => Target { record, field })
      before = route_all(accesses, layouts).tables
      possible = List.filled_by(16, slot => slot).filter_map(slot => {
        var used = before.map(table => table.keys())
        for record in records {
          if before[record].get(slot) is some(entry) and entry != 5 * record + field { return none }
          used[record].push(slot)
        }

        stored_slots(used)
      })

      accesses.push(Access { function: "f", field: name, calls: 1, targets })
      after = route_all(accesses, layouts).tables
      expect stored_slots(after.map(table => table.keys())) == possible.min()
    }
  }
}

test "lookups keep their earlier slots in turn, and the rest then take the cheapest" {
  layouts = [at([8, 16]), at([16, 8]), at([8, -8])]
  accesses = [reads("x", [0, 1]), reads("y", [0, 1]), reads("x", [0, 2]), reads("x", [1, 2])]
  earlier = [1, 0, 2].map(access => EarlierSlot { access, slot: 5 })
  expect route_all(accesses, layouts, earlier).routes
    == [:lookup(4), :lookup(5), :direct(8), :lookup(4)]
}

test "a new lookup takes the first of the cheapest slots, however far apart the kept ones are" (
  seed: u32,
) {
  // No two records agree on any field, so every access is a lookup.
  layouts = List.filled_by(6, record => at(List.filled_by(5, field => 5 * record + field)))
  var rng = random.new(seed)
  accesses = List.filled_by(5, field => {
    records = rng.sample([0, 1, 2, 3, 4, 5], rng.between(2, 3)).sorted()
    Access {
      function: "f",
      field: "x",
      calls: 1,
      targets: records.map(record => Target { record, field }),
    }
  })

  slots = rng.sample(List.filled_by(40, slot => slot), 4)
  earlier = List.filled_by(4, access => EarlierSlot { access, slot: slots[access] })
  before = route_all(accesses[..4], layouts, earlier).tables
  wanted = accesses[4].targets.map(target => before[target.record].keys())
  cheapest = List
    .filled_by(41, slot => Size(slot))
    .filter(slot => wanted.all(used => not used.has(slot)))
    .min_by(slot => stored_slots(wanted.map(used => used + [slot])))
  expect route_all(accesses, layouts, earlier).routes[4] == cheapest.map(slot => Route.lookup(slot))
}

test "the highest slot that a report may have doesn't slow the other lookups down" {
  layouts = [at([8, 16]), at([16, 8]), at([24, 32]), at([32, 24])]
  accesses = [reads("x", [0, 1]), reads("x", [2, 3]), reads("y", [1, 2])]
  earlier = [
    EarlierSlot { access: 0, slot: 0 },
    EarlierSlot { access: 1, slot: program.max_number },
  ]
  expect route_all(accesses, layouts, earlier).routes[2] == :lookup(1)
}

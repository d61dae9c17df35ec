import ./written { parsed }

// Returns the graph of a program that has no fixed records and no earlier report.
pub fn unanchored(source: Program) -> ConflictGraph {
  build(source, source.accesses.map(_ => none))
}

fn graph_of(text: Str) -> ConflictGraph { unanchored(parsed(text)) }

fn records_in(group: Group) -> List<Int> { group.members.map(member => Int(member.record)) }

test "a shared type links two accesses, and a shared name doesn't" {
  found = graph_of("""
    record A \{ x: 8 } record B \{ x: 8 } record C \{ x: 8 } record D \{ x: 8 } record E \{ x: 8, y: 8 }
    function f \{ x } from \{ D, E }
    function g \{ x } from \{ A, B } calls 5
    function h \{ x } from \{ B, C }
    function alone \{ x, y } from \{ E }
    """)

  expect found.groups.map(records_in) == [[3, 4], [0, 1, 2]]
  expect found.groups[1].demands
    == [Demand { members: [0, 1], calls: 5 }, Demand { members: [1, 2], calls: 1 }]
  expect found.groups_by_record == [[1], [1], [1], [0], [0]]
  expect found.part_of_record == [0, 0, 0, 3, 3]
  expect found.coloring_order() == [1, 0]
}

test "a chain is colored along its length" {
  found = graph_of("""
    record A \{ a: 8 } record B \{ a: 8, b: 8 } record C \{ b: 8, c: 8 } record D \{ c: 8 }
    function f \{ a } from \{ A, B }
    function g \{ c } from \{ C, D }
    function h \{ b } from \{ B, C }
    """)

  expect found.coloring_order() == [0, 2, 1] and found.part_of_record == [0, 0, 0, 0]
}

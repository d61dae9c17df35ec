import ./cost { Ledger }
import ./written { parsed }

// With p at 6, there's just room for b at 1 and a at 4. But packing puts a at 2, and then has no
// gap for b. Only about one random program in 15,000 ends on such a move, so this one is made by
// hand.
test "a move that saves a lookup is refused if a record would then waste too much" {
  allowed = each(2, 3)
  text = """
    record A \{ p: 1, a: 2, b: 3 } waste {allowed}
    record B \{ p: 1 }
    function get \{ p } from \{ A, B }
    """

  source = parsed(text, header: 1, waste: :bytes(5))
  graph = conflicts.unanchored(source)
  var frames = source.records.map(record => Frame.new(record, source.header))
  for edit frame in frames { frame.pin(0, 6) }
  expect frames.map(frame => frame.waste()) == [3, 5]

  ledger = Ledger { losses: [Loss { calls: 1 }], waste: [0, 0] }
  var search = LocalSearch.new(graph, order: [0], Draft { frames, ledger })
  expect search.accept([0], [0, 1]) == (allowed == 3)
  expect search.draft.ledger.total()
    == if allowed == 3 { Cost { waste: 8 } } else { Cost { loss: Loss { calls: 1 } } }
}

test "a sweep that runs out of work goes on from there, so every group gets a turn" {
  var text = ""
  for i in 0..5 {
    text.add(
      "record A{i} \{ x: 8 } record B{i} \{ x: 8 } function f{i} \{ x } from \{ A{i}, B{i} }\n"
    )
  }

  source = parsed(text)
  graph = conflicts.unanchored(source)
  uncolored = Draft.new(source.records.map(record => Frame.new(record, source.header)), graph)
  var search = LocalSearch.new(graph, graph.coloring_order(), uncolored)
  for done in 1..=5 {
    // A sweep is charged for the 10 records and 5 groups, which leaves enough to start one turn.
    search.work_left = 16
    search.sweep()
    expect search.draft.ledger.total() == Cost { loss: Loss { calls: 5 - done } }
  }
}

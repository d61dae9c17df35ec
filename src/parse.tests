import random
import ./program { Access, Target }

const defaults = Settings { header: 8, waste: :percent(25) }

fn problem(text: Str) -> Text {
  _ = parse(with_lf_ends(text), defaults) catch e { return "{e.line}:{e.column}: {e.message}" }
  "accepted"
}

test "reads every part of the format" {
  text = """
    # A function may come before its records.
    function norm \{ y, x } from \{ Body, Point, } calls 1000
    record Point \{ x: 8, y: 12 }
    record Body \{
      spin: 32 align 16,  # a comment
      x: 8, y: 12, tag: 3,
    } waste 50%
    record τ' \{} waste 3
    """

  parsed = parse(text, defaults)
  expect parsed.header == 8
  expect parsed.records.map(record => (record.name, Int(record.allowed_waste)))
    == [("Point", 5), ("Body", 27), ("τ'", 3)]
  expect parsed.records[1].fields == [
    Field { name: "spin", size: 32, align: 16 },
    Field { name: "x", size: 8, align: 8 },
    Field { name: "y", size: 12, align: 4 },
    Field { name: "tag", size: 3, align: 1 },
  ]

  expect parsed.accesses.size == 2
  expect parsed.accesses[0] == Access {
    function: "norm",
    field: "y",
    calls: 1000,
    targets: [Target { record: 0, field: 1 }, Target { record: 1, field: 2 }],
  }
}

test "accepts empty input, a byte-order mark, CR LF, and keywords as names" {
  expect problem(
    each(
      "",
      "# nothing",
      "\u{feff}record A \{ x: 1 }\r\n",
      `record waste { align: 8, record: 8 } function from { align } from { waste }`,
      `function unused { x } from {}`,
    )
  ) == "accepted"
}

test "says where a mistake in the syntax is" {
  expect problem(`struct A {}`) == "1:1: expected `record` or `function`"
  expect problem(`record {}`) == "1:8: expected a record name"
  expect problem(`record A { x: 8 y: 8 }`) == "1:17: expected `,` or `}`"
  expect problem(`record A { x: 8,`) == "1:17: expected a field name"
  expect problem(`function f { x } { A }`)
    == "1:18: expected `from`, and then the records that reach f"
}

test "`ordered` is a whole word, and comes once, after a record's fields" {
  text = "record A \{}ordered record B \{} # a comment\n ordered\n waste 1 record C \{}"
  expect parse(text, defaults).records.map(record => record.is_ordered) == [true, true, false]
  expect problem(`record A {} orderedwaste 1`) == "1:13: expected `record` or `function`"
  expect problem(`record A {} orderedé`) == "1:13: expected `record` or `function`"
  expect problem(`record A {} ordered ordered`) == "1:21: expected `record` or `function`"
  expect problem(`function f {} from {} ordered`) == "1:23: expected `record` or `function`"
}

test "refuses numbers that are out of range" {
  size = each("0", "-1", "4294967296", "99999999999999999999", "8x", "1.5")
  expect problem("record A \{ x: {size} }")
    == "1:15: expected a size in bytes, from 1 to 4294967295"
  expect problem("record A \{ x: 12 align {each(3, 8)} }")
    == "1:24: an alignment has to be a power of two that divides the size"
  expect problem(`record A { x: 8 align 0 }`) == "1:23: expected an alignment, from 1 to 4294967295"
  expect problem(`record A {} waste -1`) == "1:19: expected an allowed waste, from 0 to 4294967295"
  expect problem(`function f {} from {} calls 0`)
    == "1:29: expected a number of calls, from 1 to 4294967295"
}

test "refuses names that are repeated or unknown" {
  expect problem(`record A {} record A {}`) == "1:20: record A appears twice"
  expect problem(`record A { x: 1, x: 2 }`) == "1:18: field x appears twice"
  expect problem(`function f { x, x } from {}`) == "1:17: field x appears twice"
  expect problem(`function f {} from {} function f {} from {}`) == "1:32: function f appears twice"
  expect problem(`function f {} from { A }`) == "1:22: there's no record named A"
  expect problem("record A \{ x: 1 }\nfunction f \{ y } from \{ A }")
    == "2:25: A has no field y, which f needs"
}

// Every record has the three fields, in any order, and the function reads two of them.
test "an access is refused just when its sizes differ, at the first type that differs" (seed: u32) {
  var rng = random.new(seed)
  sizes = List.filled_by(6, _ => List.filled_by(3, _ => if rng.chance(0.8) {
    8
  } else {
    4 * rng.between(1, 4)
  }))

  types = rng.sample([0, 1, 2, 3, 4, 5], rng.between(0, 6))
  function = "function g \{ f0, f1 } from \{ {types.map(r => "R{r}").join(", ")} }"
  var text = copy function
  for r, own in sizes {
    fields = rng.sample([0, 1, 2], 3).map(f => "f{f}: {own[f]} align {1 << rng.below(3)}")
    text.add("\nrecord R{r} \{ {fields.join(", ")} }")
  }

  mistakes = [0, 1].filter_map(f => {
    first = try types.first()
    other = try types.first_where(r => sizes[r][f] != sizes[first][f])
    column = function.cut_text("R{other}").0.size + 1
    "1:{column}: f{f} has size {sizes[other][f]} in R{other} "
      + "but {sizes[first][f]} in R{first}, and g reads both"
  })

  expect if mistakes.is_empty() { problem(text) == "accepted" } else { mistakes.has(problem(text)) }
}

import random
import ./written { parsed }

// Colors the program's one group, and returns where the first field of each record is pinned. A
// field named `below` is pinned just below the address first, as if by an earlier group.
fn pins_after_coloring(text: Str) -> List<Int?> {
  source = parsed(text, header: 4)
  [group] = conflicts.unanchored(source).groups else panic("there should be one group")
  var frames = source.records.map(record => Frame.new(record, source.header))
  for edit frame in frames {
    below = frame.fields.find_where(field => field.name == "below") else continue
    frame.pin(below, -frame.fields[below].size)
  }

  color(group, edit frames, (edit _) => {})
  frames.map(frame => frame.pins[0])
}

// With no waste, Low's x can only be at -8, and High's can't be there. Either's can agree with one.
test "a group that can't agree takes the offset with the most calls, and leaves the rest loose" {
  calls = each(1, 3)
  pins = pins_after_coloring("""
    record Low \{ x: 8 } record Either \{ x: 8 align 4 }
    record High \{ x: 8 align 4, y: 16 align 16 }
    function low \{ x } from \{ Low, Either } calls 2
    function high \{ x } from \{ High, Either } calls {calls}
    """)

  expected: List<Int?> = if calls == 1 { [-8, -8, none] } else { [none, 4, 4] }
  expect pins == expected
}

test "demands that share no record with those served get an offset of their own" {
  pins = pins_after_coloring("""
    record A \{ x: 8 } record B \{ x: 8 }
    record C \{ x: 8 align 4, below: 8 } record D \{ x: 8 align 4, below: 8 }
    function low \{ x } from \{ A, B } calls 2
    function mixed \{ x } from \{ B, C }
    function high \{ x } from \{ C, D }
    """)

  expect pins == [-8, -8, 4, 4]
}

// With no waste, each family's x has to end at `below`. Either can agree with just one family.
test "a group that needs many offsets gets them all, and its hottest demands come first" {
  count = each(2, max_rounds, max_rounds + 2, 20)
  var text = `record Either { x: 8, y: 8, below: 8 }`, expected: List<Int?> = [-24]
  for i in 1..=count {
    fields = "\{ x: 8, below: {8 * i} }"
    text.add("""
      \nrecord A{i} {fields} record B{i} {fields} record C{i} {fields}
      function ab{i} \{ x } from \{ A{i}, B{i} } calls {10 * i}
      function bc{i} \{ x } from \{ B{i}, C{i} } calls {10 * i}
      function link{i} \{ x } from \{ C{i}, Either } calls {min(i, 2)}
      """)

    expected.grow_by(3, -8 * i - 8)
  }

  expect pins_after_coloring(text) == expected
}

// A pin that serves no demand would only be in the way of other groups.
test "a field is only pinned where it agrees with all the others of some demand" (seed: u32) {
  var rng = random.new(seed), text = ""
  for i in 0..12 {
    below = 8 * rng.between(1, 20)
    fields = "\{ x: 8, below: {below}, y: {4 * rng.between(1, 4)} } waste {400 * rng.below(2)}"
    text.add(
      "record A{i} {fields} record B{i} {fields} record C{i} \{ x: 8, below: 8 } waste 200\n"
    )
    text.add("function pair{i} \{ x } from \{ A{i}, B{i} } calls {rng.between(1, 9)}\n")
    text.add("function link{i} \{ x } from \{ A{i}, B{(i + 1) % 12}, C{i} }\n")
  }

  pins = pins_after_coloring(text)
  for i in 0..12 {
    (a, b, c, next_b) = (pins[3 * i], pins[3 * i + 1], pins[3 * i + 2], pins[(3 * i + 4) % 36])
    expect c is none or (c == a and c == next_b)
    expect a is none or a == b or a == c
  }
}

// The proofs end at the plan. This reads the printed report back as a compiler would, builds each
// record in a model of memory, and runs every access on every type that reaches it.
import ./parse

type FieldSize = Int where 1 <= it <= 16
type Small = Int where 0 <= it <= 12

// Record r has field f if sizes[r][f] is given. A function is reached by those of the records that
// it picks which have its field.
type Name = Int where 0 <= it < 5
type Function { field: Name, picks: [Bool; 5], calls: FieldSize }
type World { sizes: [[FieldSize?; 5]; 5], allowed: [Small; 5], functions: List<Function> }

fn World.reaching(self, function: Function) -> List<Int> {
  [0, 1, 2, 3, 4].filter(r => function.picks[r] and @sizes[r][function.field] is not none)
}

fn World.text(self) -> Text {
  var text = ""
  for r, sizes in @sizes {
    fields = [0, 1, 2, 3, 4].filter_map(f => sizes[f].map(size => "f{f}: {size}"))
    text.add("record R{r} \{ {fields.join(", ")} } waste {@allowed[r]}\n")
  }

  for i, function in @functions {
    types = @reaching(function).map(r => "R{r}").join(", ")
    text.add("function g{i} \{ f{function.field} } from \{ {types} } calls {function.calls}\n")
  }

  text
}

// One record as it was printed. `memory` has the label of each byte.
type Printed { memory: Map<Int, Text> = Map(), table: Map<Text, Int> = Map() }

fn number(text: Str) -> Int { text.to_int() else panic("{text} isn't a number") }

fn read_record(paragraph: Str) -> Printed {
  var printed = Printed {}
  for line in paragraph.lines()[1..] {
    match line.words().list() {
      [slot, "=", offset, _] => printed.table[slot] = number(offset)
      [offset, size, label] => for at in number(offset)..number(offset) + number(size) {
        if printed.memory.has(at) { panic("byte {at} has two owners") }
        printed.memory[at] = label
      }
      else => panic("unexpected line: {line}")
    }
  }

  printed
}

fn Printed.bytes_of(self, label: Str) -> List<Int> {
  @memory.filter_map((at, owner) => if owner == label { at } else { none }).sorted()
}

test "a compiler that follows the report reads the right bytes" (world: World, header: Small) {
  source = parse.parse(world.text(), parse.Settings { header, waste: :bytes(0) })
  paragraphs = render(source, plan.make(source, effort: 1)).split_text("\n\n").list()
  records = paragraphs[..5].map(read_record)
  for r, printed in records {
    expect printed.bytes_of("(header)") == List.filled_by(header, at => at)
    var used = Int(header)
    for f, size in world.sizes[r] {
      bytes = printed.bytes_of("f{f}")
      expect bytes.size == (size else 0)
      used += bytes.size
      if bytes.is_empty() { continue }
      expect [2, 4, 8].all(align => bytes.size % align != 0 or bytes[0] % align == 0)
    }

    extent =
      max((printed.memory.keys().max() else -1) + 1, 0) - min(printed.memory.keys().min() else 0, 0)
    expect printed.bytes_of("(unused)").size == extent - used
    expect extent - used <= world.allowed[r]
    expect paragraphs[r].contains("waste {extent - used} of {world.allowed[r]} allowed")
  }

  var total_loads = 0
  for i, function in world.functions {
    types = world.reaching(function)
    starts = types.map(r => records[r].bytes_of("f{function.field}")[0])
    loads = match paragraphs[5 + i].lines()[1].words().list() {
      [_, "unreached", "0", "loads"] if types.is_empty() => 0
      [_, "direct", offset, "1", "load"] => {
        expect starts.size > 0 and starts.all(start => start == number(offset))
        1
      }
      [_, slot, count, "loads"] => {
        expect starts.any(start => start != starts[0])
        expect types.map(r => records[r].table[slot]) == starts
        expect number(count) == if header == 0 { 2 } else { 3 }
        number(count)
      }
      else => panic("unexpected access: {paragraphs[5 + i]}")
    }

    total_loads += loads * function.calls
  }

  expect paragraphs[5 + world.functions.size].contains(" {total_loads.with_commas()} in all calls")
}

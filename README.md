# Offsets for Open Records

`offsets` lays out records for a language in which a function accepts any record that has the fields it needs. You tell it the record types, and which of them reach each function. It gives each field the same offset in all of a function's types, on either side of the record's address, so that the function can read it with one load. Where that would waste too much space, the access goes through a small table instead. It prints every layout, and the cost of every access.

## Running it

Build the tool, and give it a file:

    stet build -o tmp/offsets
    tmp/offsets examples/shapes.txt

That file gives each field's size in bytes, and says which types reach each function:

    record Point  { x: 8, color: 8 }
    record Label  { color: 8, text: 8 }
    record Cursor { x: 8, text: 8, blink: 1 }

    function move  { x }     from { Point, Cursor } calls 1000
    function paint { color } from { Point, Label } calls 100
    function show  { text }  from { Label, Cursor }

The three shared fields can't all agree unless some record has a gap, and no record may waste that much. So the least called access uses a table:

    record Point: 24 bytes, address aligned to 8, waste 0 of 4 allowed
       -8   8  color
        0   8  (header)
       +8   8  x

    record Label: 24 bytes, address aligned to 8, waste 0 of 4 allowed
       -8   8  color
        0   8  (header)
       +8   8  text
      table[0] = +8  text

    record Cursor: 25 bytes, address aligned to 8, waste 0 of 4 allowed
        0   8  (header)
       +8   8  x
      +16   8  text
      +24   1  blink
      table[0] = +16  text

    function move: 2 types, 1,000 calls
      x  direct +8    1 load

    function paint: 2 types, 100 calls
      color  direct -8    1 load

    function show: 2 types, 1 call
      text  table[0]     3 loads

    accesses: 2 direct, 1 by table, 0 unreached
    loads:    1,103 in all calls, against 1,101 if every access were direct
    records:  73 bytes in 3 types, 0 wasted
    tables:   2, with 2 entries in 2 slots

With more room, as in `tmp/offsets examples/shapes.txt --waste 50%`, all three are direct.

## Reading the report

Each row of a record gives an offset from its address, a size and a name. The *header* at offset 0 points to the type's table, and *waste* is the record's unused bytes. An *access* is one function's use of one field, and it takes one of three routes:

| Route | What the compiled code does | Loads |
|-|-|-|
| `direct -8` | `load(record - 8)` | 1 |
| `table[0]` | `load(record + load(record)[0])` | 3, or 2 with `--header 0` |
| `unreached` | Nothing, as no type reaches the function | 0 |

An access through a table is a *lookup*, and `table[0]` is its *slot*. Each type has one table, which only has to be stored from its first entry to its last.

If a field's name has several sizes among the records, every direct or table access to it ends with its own, as in `id  direct +8    1 load, size 8`. Otherwise it reads the only size that the name has.

## The input

    # A comment runs to the end of its line.
    record Body { x: 8, tag: 1, spin: 32 align 16 } waste 50%
    record Stat { kind: 1, size: 8 } ordered waste 7
    function step { x, spin } from { Body } calls 1000

- A field is aligned to the largest of 1, 2, 4 and 8 that divides its size, unless it has an `align`.
- A record's `waste` takes the place of `--waste`.
- `ordered` keeps the fields in the order written. It goes straight after the closing brace, before any `waste`, and is a valid name too.
- `calls` is how often a function runs, and is 1 if it's left out. The search first keeps as many calls direct as it can, and then wastes as little as it can.
- A field has to have one size in all the types that a function reads it from, since the function is compiled once. Its alignments may differ, and so may its sizes in types that no function reads it from together.
- A line ends at LF, at CR LF or at a CR alone, and one file may mix them.
- Names have letters of any script, the digits 0 to 9, `_`, `.` and `'`. Numbers go up to 4,294,967,295.

## Options and exit codes

| Option | Default | What it sets |
|-|-|-|
| `--waste LIMIT` | `25%` | The unused bytes that a record may have, as a number or as a percentage of its fields' bytes |
| `--header BYTES` | `8` | The size of every record's header. Use 0 if the table travels beside the record, as in a fat pointer |
| `--effort N` | `1` | How long to search. Each 1 typically takes up to half a second, or up to three times that with ordered records or `--keep`, and 0 keeps the greedy start. More is never worse |
| `--keep FILE` | | An earlier report, to change as little of as possible |

With no file, or `-`, the tool reads standard input. It exits with 1 for a mistake in the input, 2 for a wrong option, a file that can't be read or a report that can't be kept, and 3 if output was lost. If its reader goes away, as with `| head`, it ends quietly with 141.

## Records that outside code reads

An `ordered` record is a plain struct. Its first field starts at the header's end, and each later one at the end of the field before. Each start is rounded up to the field's alignment, and nothing is added after the last.

The other records agree with the ordered ones where they can, and an access whose offsets still differ uses a table. A seldom called access to an ordered record may use one to keep a busier access direct.

The padding is waste, including any between the header and the first field. So `record A { tag: 1, x: 8 } ordered`, which has `tag` at +8 and `x` at +16, is a mistake in the input: `A wastes 7 bytes in this order, but its allowed waste is 2`. Write `ordered waste 7`, or raise `--waste`.

## When the program grows

Any edit can reshuffle the layouts. To keep compiled code working, save each report and pass it to the next run. Give the new report another name, as the shell would empty the old one before it's read.

    tmp/offsets examples/shapes.txt > tmp/v1.report
    tmp/offsets examples/shapes2.txt --keep tmp/v1.report > tmp/v2.report

In the second file, Label has gained an `x` and reaches `move`, and Pixel is a new type. Both are laid out to agree with Point and Cursor, which keep their offsets, so `move` and `paint` needn't be compiled again. The report ends with what has to be rebuilt:

    changed:  record Label
    changed:  table of Cursor
    changed:  text in show, was table[0]

| Line | What differs | What to rebuild |
|-|-|-|
| `record Label` | Its field names, sizes, offsets or address alignment | The record, with its table |
| `table of Cursor` | Only its table, which it may have gained or lost | The table |
| `text in show, was table[0]` | The route, the number of bytes that it reads, or the field's size in a type that now reaches it | The function |
| `nothing` | | |

Records are matched by name, and accesses by the names of their function and field. Only those in both reports are listed, and the exit code is 0 either way.

1. A record keeps all its offsets if it has the same field names and sizes, in any order, and the offsets still obey its alignments and allowed waste. An ordered record gets its ordered offsets whatever it had.
2. The others are laid out afresh. The search first keeps as many earlier direct accesses at their offsets as it can, however seldom they're called and even if their fields have new sizes. Then come fewer calls through tables, and then less waste.
3. An access that still needs a table keeps its slot, unless another that kept that slot needs a different entry in one of its types. If the earlier tables had all its entries, it always keeps it.

Every other rule stands. So a new type that can't afford an old offset sends that access through a table, a lookup whose offsets now agree becomes direct, and entries that nothing reads go. Old choices are kept even where they've become costly, so leaving out `--keep` may give a faster plan.

If the kept report can't be read, isn't a whole report, has fields that overlap or was made for another `--header`, the tool names it, prints no report and exits with 2.

## Limits

- The header is always at offset 0, and isn't waste. Any size is accepted, so `--header 1` prints lookups that a real machine couldn't make.
- Waste is counted between a record's lowest byte and its highest, with its address always inside that range. Padding that an allocator adds outside the range isn't counted.
- The search may miss the best layout, and may now and then do worse with a larger allowance. In a program that already has accesses to ordered records, a new cold one can still cost a busier access. Above `--effort 0`, unrelated programs in one file share the search's time, so they may take more loads together than apart.
- Tables may have empty slots, since an access reads the same slot in each of its types. That adds a third to a half on large random programs in which a few types reach each function. Tables are nearly all empty when many names need lookups, each is read from many types, and each type has a different few of them: 100,000 types with five of 300 such names get 490,000 entries in 20 million slots. And if one record needs n slots, each small record that shares lookups with it may need up to n too.
- A program with 100,000 types and 200,000 functions takes about 4 s and 290 MB. That becomes 3 to 6 s and up to 540 MB with `--keep`, and 4 to 10 s and up to 580 MB with ordered records.
- Very wide records may be slow. Eight types with 5,000 fields each take 6 to 12 s, or up to two minutes if one is ordered. Eight with 2,000 fields that nearly all differ in size take 20 s, and seconds more for each step of effort.
- Very wide functions may take much memory: about 30 bytes for every pair of a field and a type in a function's lists.
- A report from before accesses had sizes can still be kept, but doesn't settle the size of an access whose field's name has several in it. Such an access is only listed if its route differs, or if a type that now reaches it had the field at another size. So its new size can go unseen if other types reach it now.
- Names have no combining marks or subscripts, which rules out most Hindi and Thai words, and `x₁`. The few subscripts that Unicode counts as letters, as in `xᵢ`, do pass.

NOTES.md has the finer rules.

## What's proved, checked and tested

**Checked on every run.** Each layout has to be *sound*: its fields are aligned, none overlaps another or the header or lies across the address, its waste is within the allowance, and an ordered record has its ordered offsets. It's proved that the check accepts just the sound layouts, and that every layout in a plan has passed it. It isn't proved that the planner always chooses sound ones. If it ever didn't, the tool would panic and print no report.

**Proved,** for any program, from its declarations as they were read to the plan that's handed to the printer:
- No two records, or fields of one record, have the same name.
- Each field of each function has one access. It reads the field of that name, at one size, in just the types of the function's `from` list.
- Looking up names fails just when a listed type isn't declared or lacks a field, or a function would read a field at two sizes.
- A direct access has its field's offset in every type that reaches it.
- An access only uses a table if its field's offsets differ, and then each of its types has that offset as its entry.
- A record's size and waste are exact. Its address alignment is the least that suits its header and fields, and at any such address every field is aligned in memory.
- An ordered record has one sound layout if it can afford its padding, and none otherwise. So its offsets depend only on its fields and the header.
- The plan is made for the header that `--header` gives. `--waste` is passed to the parser, and `--effort` to the planner.

With `--keep`, all that holds whatever is in the kept report. This is proved too, from that report as it was read to the list of changes that's handed to the printer:
- A record keeps its offsets if it has the same field names and sizes, and those offsets are still sound.
- The list has just the records, tables and accesses that differ, as described above, and gives each access's earlier route.
- Once the listed records and tables are rebuilt, old code for an access that's in both reports and isn't listed loads from its field's offset, in every type that now reaches it. If the kept report settles how many bytes that code reads, the field has just that size in each of those types.

**Only tested.** No proof covers these:
- The text is read into the right declarations, with their alignments, allowances and `ordered` marks, and an ordered record that wastes too much is refused. Just the arithmetic of a default alignment, a percentage and an ordered record's padding is proved.
- A message names the right mistake, and points at it.
- Line ends don't change the answer. It's just proved that no CR reaches the parser.
- The report is printed rightly, with its sizes, costs, totals and `changed:` lines. Tests read it back, and run each access on a model of memory.
- Every valid input gets a layout, and the program ends without a panic.
- Two runs give the same layouts. The compiler does check that the search reads no clock, file or outside randomness.
- `--waste` and `--effort` do what's said above, more effort is never worse, and the exit codes are right.
- The search sends few calls through tables, agrees with ordered records where it can, and moves few earlier direct accesses. Tests compare it with an exhaustive search on small programs.
- Adding ordered records to a program that had none, with functions of their own, sends no more extra calls through tables than those functions' accesses make. Tests try that on class hierarchies.
- At `--effort 0` without `--keep`, programs that share no record take no more loads together than apart.
- A kept report is read back rightly, with each access's size, and the right ones are refused.
- Keeping an input's own report changes nothing, and nor does adding a copy of a type. The right lookups keep their slots.
- Tables are short. The proofs would allow any slots, and entries that nothing reads.

`stet prove` checks the proofs, and `stet test --scripts` runs the tests. Each module's tests are beside it. Those of the whole command are in src/main.tests and src/command/, and the scripts in test/ run the built tool on large inputs.

## How it works

1. Ordered records, and those that keep their offsets, are set aside (src/fixed.stet).
2. Fields that accesses link are put in a group, and groups that share a record conflict (src/conflicts.stet).
3. That graph is colored with offsets, first greedily (src/greedy.stet) and then by random moves (src/moves.stet). The other fields fill the gaps (src/frame.stet).
4. There may be several attempts, and each unrelated part of the program takes its cheapest (src/search.stet).
5. Each layout is checked (src/layout.stet), and accesses whose offsets still differ get table slots (src/routes.stet).

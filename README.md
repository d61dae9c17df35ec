# Offsets for Open Records

`offsets` gives field names the same offsets across unrelated record types, so that a function which accepts any record with certain fields can read each with one load. It colors a conflict graph with offsets on both sides of a record's address. Where agreement would waste too much space, an access goes through a small table. It prints every layout, and the cost of every access.

## Running it

    stet build -o tmp/offsets
    tmp/offsets examples/shapes.txt

That file lists the record types, with each field's size in bytes, and says which types reach each function:

    record Point  { x: 8, color: 8 }
    record Label  { color: 8, text: 8 }
    record Cursor { x: 8, text: 8, blink: 1 }

    function move  { x }     from { Point, Cursor } calls 1000
    function paint { color } from { Point, Label } calls 100
    function show  { text }  from { Label, Cursor }

The three fields can't all agree unless some record has a gap, and no record may waste that much. So the least called access uses a table:

    record Point: 24 bytes, address aligned to 8, waste 0 of 4 allowed
       -8   8  color
        0   8  (header)
       +8   8  x

    record Label: 24 bytes, address aligned to 8, waste 0 of 4 allowed
       -8   8  color
        0   8  (header)
       +8   8  text
      table[0] = +8  text

    record Cursor: 25 bytes, address aligned to 8, waste 0 of 4 allowed
        0   8  (header)
       +8   8  x
      +16   8  text
      +24   1  blink
      table[0] = +16  text

    function move: 2 types, 1,000 calls
      x  direct +8    1 load

    function paint: 2 types, 100 calls
      color  direct -8    1 load

    function show: 2 types, 1 call
      text  table[0]     3 loads

    accesses: 2 direct, 1 by table, 0 unreached
    loads:    1,103 in all calls, against 1,101 if every access were direct
    records:  73 bytes in 3 types, 0 wasted
    tables:   2, with 2 entries in 2 slots

With more room, as in `tmp/offsets examples/shapes.txt --waste 50%`, all three are direct.

| Option | Default | What it sets |
|-|-|-|
| `--waste LIMIT` | `25%` | The unused bytes that a record may have, as a number or as a percentage of its fields' bytes |
| `--header BYTES` | `8` | The size of the table pointer at offset 0 of every record. Use 0 if the table travels beside the record, as in a fat pointer |
| `--effort N` | `1` | How long to search for fewer lookups, and then less waste. Each 1 typically takes up to half a second, or up to three times that with ordered records or `--keep`, and 0 keeps the greedy coloring. More is never worse |
| `--keep FILE` | | An earlier report, to change as little of as possible |

With no file, or `-`, it reads standard input. It exits with 1 for a mistake in the input, 2 for a wrong option, a file that can't be read or a report that can't be kept, and 3 if output was lost. If its reader goes away, as with `| head`, it ends quietly with 141.

## Records that outside code reads

A record that's marked `ordered` is a plain struct, with its fields in the order written:

    record Stat { kind: 1, links: 2, mode: 4, size: 8, flag: 1 } ordered

Its first field starts at the header's end, and each later one at the end of the field before. Each start is rounded up to the field's alignment, and nothing is added after the last:

    record Stat: 25 bytes, address aligned to 8, waste 1 of 4 allowed
        0   8  (header)
       +8   1  kind
       +9   1  (unused)
      +10   2  links
      +12   4  mode
      +16   8  size
      +24   1  flag

The other records are laid out to agree with the ordered ones where they can, and an access whose offsets still differ uses a table. Calls count as they do elsewhere, so a seldom called access to an ordered record may use a table to keep a busier one direct.

The padding is waste, and no record may exceed its allowance. So `record A { tag: 1, x: 8 } ordered` is a mistake in the input: `A wastes 7 bytes in this order, but its allowed waste is 2`. Write `ordered waste 7`, or raise `--waste`.

## When the program grows

Any edit can reshuffle the plan. To keep compiled code working, save each report and pass it to the next run:

    tmp/offsets examples/shapes.txt > v1.report
    tmp/offsets examples/shapes2.txt --keep v1.report > v2.report

In the second file, Label has gained an `x` and reaches `move`, and there's a new type:

    record Label  { color: 8, text: 8, x: 8 }
    record Pixel  { x: 8, color: 8 }

    function move  { x }     from { Point, Cursor, Label, Pixel } calls 1000
    function paint { color } from { Point, Label, Pixel } calls 100

Point and Cursor keep their offsets, and Label and Pixel are laid out to agree with them. So `move` and `paint` needn't be compiled again. Label's `text` has to make way for `x`, and now agrees with Cursor's. The report ends with what has to be rebuilt:

    changed:  record Label
    changed:  table of Cursor
    changed:  text in show, was table[0]

| Line | What differs | What to rebuild |
|-|-|-|
| `record Label` | Its field names, sizes, offsets or address alignment | The record, with its table |
| `table of Cursor` | Only its table, which it may have gained or lost | The table |
| `text in show, was table[0]` | The route, the number of bytes that it reads, or the field's size in a type that now reaches it | The function |
| `nothing` | | |

Records are matched by name, and accesses by the names of their function and field. Only those in both reports are listed, and the exit code is 0 either way.

A report settles how many bytes each access reads. If a field's name has several sizes among the records, every direct or table access to it ends with its own, as in `id  direct +8    1 load, size 8`. Otherwise it reads the only size that the name has.

1. A record keeps all its offsets if it has the same field names and sizes, in any order, and the offsets still obey its alignments and allowed waste. An ordered record gets its ordered offsets whatever it had, and one that has only lost the word keeps them like any other.
2. The others are laid out afresh. The search first keeps as many earlier direct accesses at their offsets as it can, however seldom they're called. Then come fewer calls through tables, and then less waste.
3. An access that still needs a table keeps its slot, unless another that kept that slot needs a different entry in one of its types. If the earlier tables had all its entries, it always keeps it.

Every other rule stands. So a new type that can't afford an old offset sends that access through a table, a lookup whose offsets now agree becomes direct, and entries that nothing reads go. Since old choices are kept even where they've become costly, leaving out `--keep` may give a faster plan.

The kept report may have any line ends, and may itself have been made with `--keep`. If it can't be read, isn't a whole report, has fields that overlap or was made for another `--header`, the tool names it, prints no report and exits with 2. Save the new report under another name, as the shell would empty the old one before it's read.

## The input

    # A comment runs to the end of its line.
    record Body { x: 8, tag: 1, spin: 32 align 16 } waste 50%
    record Stat { kind: 1, size: 8 } ordered waste 7
    function step { x, spin } from { Body } calls 1000

- A field is aligned to the largest of 1, 2, 4 and 8 that divides its size, unless it has an `align`.
- A field has to have one size in all the types that a function reads it from, since the function is compiled once. Otherwise it's a mistake in the input, such as `id has size 8 in B but 4 in A, and f reads both`. That compares the first type in the `from` list with the first whose size differs, and points at the latter.
- Only sizes have to match, and alignments may differ. One name may have different sizes in two types, so long as no function reads it from both.
- A record's `waste` takes the place of `--waste`.
- `ordered` goes straight after the closing brace, before any `waste`. It's a valid name too.
- `calls` is how often a function runs, and is 1 if it's left out. The search keeps as many calls direct as it can.
- A line ends at LF, at CR LF or at a CR alone, and one file may mix them. Each ends a comment, and counts as one line's end in a message.
- Names have letters of any script, the digits 0 to 9, `_`, `.` and `'`. Numbers go up to 4,294,967,295.

## The costs

| Access | What the compiled code does | Loads |
|-|-|-|
| `direct -8` | `load(record - 8)` | 1 |
| `table[0]` | `load(record + load(record)[0])` | 3, or 2 with `--header 0` |
| `unreached` | Nothing, as no type reaches the function | 0 |

Each type has one table, which only has to be stored from its first entry to its last. Each lookup in turn takes the slot that lengthens its types' tables least.

## How it works

1. Fields that accesses link are put in a group, and groups that share a record conflict (src/conflicts.stet).
2. Each group takes an offset that's free in all its records, and leaves each of them a way to stay within its waste. Failing that, it takes the one that serves the most calls (src/coloring.stet). The other fields fill the gaps (src/frame.stet).
3. A local search colors a few groups again, around each lookup or gap (src/search.stet).
4. Accesses whose offsets still differ get table slots (src/routes.stet).

Step 2 is tried in two orders if the first needs a table. Records that accesses link, however indirectly, make one part of the program, and each part takes the order that suits it.

A program with 100,000 types and 200,000 functions takes about 4 s and 290 MB.

With `--keep`, the report is read back (src/earlier.stet), and the records that keep their offsets are set aside (src/keep.stet). In the others, the fields of earlier direct accesses are pinned before step 2. Where packing can't fill the gaps between those, an earlier record may show how (src/hints.stet). Last, the plan is compared with the report (src/changes.stet). The same large program then takes 3 to 6 s and up to 540 MB, depending on how many of its records have changed.

Ordered records are set aside in the same way, with or without `--keep`. The groups that have to agree with them are colored first, and they too may show how to fill gaps. If a part then sends more calls through tables than its accesses to ordered or kept records make, steps 1 to 3 are also run without those accesses, and without just the coldest of them (src/relax.stet). Each part takes its best result. With ordered records, the large program takes 4 to 10 s and up to 580 MB.

## Limits

- The header is always at offset 0, and isn't waste. Any size is accepted, so `--header 1` prints lookups that a real machine couldn't make.
- Waste is the unused bytes between a record's lowest byte and its highest, with its address always inside that range. Padding that an allocator adds outside the range isn't counted.
- The search may miss the best layout, and may now and then do worse with a larger allowance.
- Tables may have empty slots between their entries, since an access reads the same slot in each of its types. That adds a third to a half on large random programs in which just a few types reach each function. Tables are nearly all empty when many field names need lookups, each is read from many types, and each type has a different few of them. Most pairs of names then meet in some type and can't share a slot, so a type's few entries lie far apart. Give each type five fields from 300 names, and each name a function that all its types reach: 10,000 types get about 47,000 entries in 690,000 slots, and 100,000 get 490,000 in 20 million. And if one record needs n slots, each small record that shares lookups with it may need up to n too.
- Very wide records may be slow. Eight types with 5,000 fields each take 6 to 12 s, or up to two minutes if one is ordered and the rest have to fit around it. Eight with 2,000 fields that nearly all differ in size take 20 s, and seconds more for each step of effort.
- Very wide functions may take much memory: about 30 bytes for every pair of a field and a type in a function's lists.
- A report from before accesses had sizes can still be kept, but doesn't settle the size of an access whose field's name has several in it. Such an access is only listed if its route differs, or if a type that now reaches it had the field at another size. So its new size can go unseen if other types reach it now.
- Names have no combining marks or subscripts, which rules out most Hindi and Thai words, and `x₁`. The few subscripts that Unicode counts as letters, as in `xᵢ`, do pass.

## What's proved, checked and tested

**Checked on every run.** A record's layout is *sound* if:
- No field overlaps another or the header, or lies across the address.
- Each field's offset is aligned.
- The record doesn't exceed its allowed waste.
- If the record is ordered, its fields are at just the offsets given above.

It's proved that the check accepts just the sound layouts, and that every layout in a plan has passed it. It isn't proved that the planner always chooses sound ones, even for an ordered record. If it ever didn't, the program would panic and print no report.

**Proved,** for any program, from its declarations as they were read to the plan that's handed to the printer:
- No two records, or fields of one record, have the same name.
- Each field of each function has one access. It covers just the types in the function's `from` list, and in each of them it means the field of that name.
- An access reads a field of one size in every type that reaches it.
- Looking up names fails just when a listed type isn't declared, or lacks one of the function's fields, or when one of those fields has different sizes in two of the function's types.
- A direct access has its field's offset in every type that reaches it.
- Any other access that a type reaches has a table entry for each such type, and the entry is the field's offset.
- An access only uses a table if its field's offsets differ among those types.
- A record's size and waste are exact.
- A record's address alignment is the least that suits its header and all its fields. At any such address, every field is aligned in memory.
- An ordered record has one sound layout if its padding is within its allowed waste, and none otherwise. So its offsets are the same in any two plans that give it the same header, and the same fields in the same order.
- The plan is made for the header that `--header` gives. `--waste` is passed to the parser, and `--effort` to the planner.

With `--keep`, all that holds whatever is in the kept report. This is proved too, from that report as it was read to the list of changes that's handed to the printer:
- A record keeps its offsets if it has the same field names and sizes, and those offsets are still sound.
- The list has just the records, tables and accesses that differ, as described above, and gives each access's earlier route.
- Once the listed records and tables are rebuilt, old code for an access that's in both reports and isn't listed loads from its field's offset, in every type that now reaches it. If the kept report settles how many bytes that code reads, the field has just that size in each of those types.

**Only tested:**
- Reading the text into declarations, which includes giving each field its alignment and each record its allowance, seeing which records are ordered, and refusing those that waste too much. Just the arithmetic of a default alignment, a percentage and an ordered record's padding is proved.
- Which mistake a message names, and where it points.
- That the same lines get the same answer, whichever line ends they have. It's just proved that no CR reaches the parser.
- Printing the report, with its costs and totals. Tests read the report back, build each record in a model of memory, run each access on each type that reaches it, and add up the totals again.
- That every valid input gets a layout. No proof says that the search finds a sound one, or that the program never panics and always ends. Tests lay out random programs with explicit alignments, functions of several fields, and sizes and headers from the whole range.
- That two runs give the same layouts, though the compiler does check that the search reads no clock, file or outside randomness.
- What `--waste` and `--effort` do to the result, including that more effort is never worse, and the exit codes.
- That it needs few tables, and gives them to the least called accesses. It's a heuristic, so it can miss the best layout, and more allowed waste now and then gives more lookups. It matches an exhaustive search on 1,800 small programs, 1,500 of them with fields of mixed sizes.
- That other records agree with ordered ones where they can. The search matches an exhaustive one on 1,000 small programs with ordered records, with and without `--keep`. In a longer run it missed the best plan for 12 of 10,000 without, and 2 with. In tests, a record that has an ordered one's fields, or one more, needs no table to share a function with it.
- That adding ordered records to a program that had none, with functions of their own, sends no more extra calls through tables than those functions' accesses make. Tests add them to drawn class hierarchies at `--effort 0`, and at the default effort to ones of 2,000 types that needed no table. If the program already had ordered records, a cold access to a new one can still, now and then, cost a busier one.
- That at `--effort 0` without `--keep`, programs that share no record take no more loads together than apart. With more effort they share the search's time, so they may.
- Reading a kept report, which ones are refused, and printing the `changed:` lines.
- That a report settles each access's size, and that the right size is read back from it. Tests compare each edited program with the one before.
- That keeping an input's own report changes nothing, and which lookups keep their slots. Tests edit drawn programs again and again, and hold each report to the one before.
- That few earlier direct accesses move. The search matches an exhaustive one on 1,000 small programs that have grown, though it missed the best plan for 21 of 30,000 in a longer run. In tests, a copy of a type changes nothing, and a field that fits at one end of its record moves no direct access.
- That tables are short. The proofs would allow any slots, and entries that nothing reads.

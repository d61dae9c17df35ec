# Reviews

## 2027-01-08, at 09a3ef5, after `ordered`

One bug, in which accesses get tables. No run gave a wrong offset, an overlap, too much waste, a missing table entry or a panic.

### Bug: one call on an ordered record sends a million calls through a table

Pipe what this script prints into the tool, with no options:

    for i in $(seq 100); do echo "record P$i { x: 8, y: 8 }"; done
    all="A, B, C, $(seq -s, -f P%g 100)"
    echo "
    record X { x: 8 }
    record Y { y: 8 }
    record A { x: 8, y: 8, speed: 8 }
    record B { x: 8, y: 8, speed: 8 }
    record C { x: 8, y: 8, id: 8 }
    record Handle { id: 8 } ordered
    function getx { x } from { X, $all } calls 1000000
    function gety { y } from { Y, $all } calls 1000000
    function step { speed } from { A, B } calls 2000000
    function log { id } from { C, Handle } calls 1"

**The right answer:** only `log` uses a table, for 4,000,003 loads and 2 tables. The ticket has other records agree with ordered ones "by the same priorities as today", and the first of those is fewer calls through tables. The tool prints just that plan if `ordered` is deleted, and Handle's `id` is already at +8 in it, so the word needn't change anything.

**What it did:** it made `log` direct and sent `gety` through a table, for 6,000,001 loads and 104 tables, and exited with 0. `--effort 10` finds the right plan here, but with 1,000 in place of each 100, `--effort 100` doesn't.

README.md lets the search miss the best plan. This is counted as a bug because it costs half as many loads again, loses a plan that the tool finds without the word, and also turns up in inputs that weren't built for it. Three drawn class hierarchies, of 2,000 types with fields of 1 to 8 bytes, needed no table. Each then gained 100 ordered records, and a function of one call for each, so at most 100 calls needed a table. The tool sent 1,021, 10,050 and 237,062 through tables.

### Gaps for the owner to decide

README.md or NOTES.md names each of these, and each was seen.

1. **`--keep` can say `changed:  nothing` when old code would load the wrong number of bytes.** Keep the report of `record A { id: 8 } function f { id } from { A }` for `record B { id: 4, age: 4 } function f { id } from { B }`. The old `f` now loads `age` along with `id`. Renaming a type while resizing its field is enough. It also happens when both types were in the earlier report, and only the `from` list changes.
2. **Ordinary structs are refused at the default allowance.** `record A { a: 4, x: 8 } ordered` exits with 1, and so does `record A { x: 8 } ordered` with `--header 4`. The message is clear. This is the open question in NOTES.md.
3. **`--keep v1.report > v1.report` loses the earlier report.** The shell empties it, and the tool exits with 2.

Two limits that the owner has settled were seen too:
- The search can miss on two records. With `--waste 1`, `record A { a: 3, b: 2, c: 2, d: 8 } ordered record B { p: 3, b: 2, q: 2, r: 8 } function f { b } from { A, B }` gets a table even at `--effort 100`. It gets none if B is ordered too.
- An ordered record of 1,000 fields, and a small type for each, got 2,998 table entries in 501,499 slots.

### What else was tried

- 8,000 drawn programs in six versions each, every version keeping the last one's report. They had ordered records, keywords as names, explicit alignments, and sizes and headers up to 4,294,967,295. A separate checker held all 48,000 reports to the rules for layouts, routes, slots, loads and `changed:` lines. Keeping a report for its own input changed nothing.
- About 3,800 small programs built so that every access could agree with an ordered record: copies, prefixes and subclasses of it. Nine got a table, all with an allowance no larger than its padding.
- Large inputs, with some or all records ordered, and with `--keep`. 100,000 types that share just 50 field names took 2 to 16 s, and 2,000 types of 200 fields took up to 40 s. Eight of 5,000 fields took 132 s with one ordered, against 0.7 s with none, which Limits warns of.
- A kept report cut at every byte, doubled, reached through a link and read from a pipe; the tool piped into itself; a full and a closed output; and `ordered` repeated, misplaced and between comments.

## 2027-01-08, at 00e01aa, a second look

No new bug. This review looked where the one above didn't: at programs with no ordered record, at how much `--keep` moves, at slots, and at text and options. The bug above is still there.

### Gaps for the owner to decide

Both fall under limits that the owner has settled, so they aren't counted as bugs. But each costs more than README.md would lead a user to expect.

**1. Two programs that share nothing get a worse plan together than apart.** Pipe what this script prints into the tool, with no options:

    for i in $(seq 300); do echo "record P$i { x: 8, y: 8 }"; done
    all="A, B, $(seq -s, -f P%g 300)"
    echo "
    record X { x: 8 }
    record Y { y: 8 }
    record A { x: 8, y: 8, speed: 8 }
    record B { x: 8, y: 8, speed: 8 }
    function getx { x } from { X, $all } calls 1000000
    function gety { y } from { Y, $all } calls 1000000
    function step { speed } from { A, B } calls 2000000
    # The second program
    record U { a: 8 }
    record V { b: 8 }
    record W { c: 8 }
    record All { a: 8, b: 8, c: 8 }
    function fa { a } from { U, All } calls 1
    function fb { b } from { V, All } calls 1
    function fc { c } from { W, All } calls 2000000"

Run apart, they take 6,000,004 loads and 2 tables in all, and the first needs no table. Together they take 8,000,004 loads and 305 tables, as `gety` now uses one. Delete `fa`, which has one call and reaches none of `gety`'s types, and every access is direct. `--effort 10` finds the better plan here, but with 10,000 in place of each 300, `--effort 100` doesn't.

So the symptom of the bug above also appears with no ordered record, and whoever mends that should try this too. It's rare in drawn programs:
- Of 180 class hierarchies that were each joined to a small unrelated program, 6 took over 0.5% more loads, and the worst took 5% more.
- Of 232 that needed no table, 5 sent more than one call through tables once they gained a function of one call. One sent 147,749, and gave all its 1,000 types a table.

**2. Tables can be nearly all empty, though no record is wide.** Limits says that empty slots add "a third to a half on large random programs", and warns of more only where one record needs many slots. Give each type 5 fields of 1, 2, 4 or 8 bytes, drawn from 300 names, and give each name one function, reached by every type that has it. No table has more than 5 entries. But 10,000 types got 47,258 entries in 699,470 slots, and 100,000 got 493,398 in 19,759,316, which is 40 slots for each entry. The totals do show this, and I didn't find out how short those tables could be.

### What else was tried

None of this found a fault.

- 53,540 edits with `--keep`, each built so that no direct access had to move: a field added or removed, a subclass, a smaller copy of a type, and a type renamed as it grew. None that a type still reached moved.
- 1,500 drawn programs, each edited five times with `--keep`. The 454 lookups that changed slots each shared a type with another that kept that slot, and none had all its entries there before. No table had a missing entry, or one that nothing reads.
- On the same 1,500, more effort was never worse, a large allowance left no table, and comments with mixed line ends changed nothing. Shuffling the declarations of 240 class hierarchies never added 0.1% to the loads.
- Eight shapes of program, such as rings, stars and hierarchies, with up to 100,000 types or 200,000 functions. Each took under 3 s, also with `--keep` after every type grew, was renamed or lost its allowance. Wider ones, from 100,000 types of 20 fields to 8 of 5,000, took up to 25 s, with or without `--keep`.
- 131,704 letters from outside ASCII, each as the name of a record, a field and a function, and then read back by `--keep`.
- Numbers such as `1,000`, `1e3` and `12.5%`, NUL bytes, byte order marks, Latin-1 text and file names, empty input and empty lists, a closed standard input, folders as files, and empty, repeated or misspelled options.

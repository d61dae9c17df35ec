# Reviews

## 2027-01-08, at 09a3ef5, after `ordered`

One bug, in which accesses get tables. No run gave a wrong offset, an overlap, too much waste, a missing table entry or a panic.

### Bug: one call on an ordered record sends a million calls through a table

Pipe what this script prints into the tool, with no options:

    for i in $(seq 100); do echo "record P$i { x: 8, y: 8 }"; done
    all="A, B, C, $(seq -s, -f P%g 100)"
    echo "
    record X { x: 8 }
    record Y { y: 8 }
    record A { x: 8, y: 8, speed: 8 }
    record B { x: 8, y: 8, speed: 8 }
    record C { x: 8, y: 8, id: 8 }
    record Handle { id: 8 } ordered
    function getx { x } from { X, $all } calls 1000000
    function gety { y } from { Y, $all } calls 1000000
    function step { speed } from { A, B } calls 2000000
    function log { id } from { C, Handle } calls 1"

**The right answer:** only `log` uses a table, for 4,000,003 loads and 2 tables. The ticket has other records agree with ordered ones "by the same priorities as today", and the first of those is fewer calls through tables. The tool prints just that plan if `ordered` is deleted, and Handle's `id` is already at +8 in it, so the word needn't change anything.

**What it did:** it made `log` direct and sent `gety` through a table, for 6,000,001 loads and 104 tables, and exited with 0. `--effort 10` finds the right plan here, but with 1,000 in place of each 100, `--effort 100` doesn't.

README.md lets the search miss the best plan. This is counted as a bug because it costs half as many loads again, loses a plan that the tool finds without the word, and also turns up in inputs that weren't built for it. Three drawn class hierarchies, of 2,000 types with fields of 1 to 8 bytes, needed no table. Each then gained 100 ordered records, and a function of one call for each, so at most 100 calls needed a table. The tool sent 1,021, 10,050 and 237,062 through tables.

### Gaps for the owner to decide

README.md or NOTES.md names each of these, and each was seen.

1. **`--keep` can say `changed:  nothing` when old code would load the wrong number of bytes.** Keep the report of `record A { id: 8 } function f { id } from { A }` for `record B { id: 4, age: 4 } function f { id } from { B }`. The old `f` now loads `age` along with `id`. Renaming a type while resizing its field is enough. It also happens when both types were in the earlier report, and only the `from` list changes.
2. **Ordinary structs are refused at the default allowance.** `record A { a: 4, x: 8 } ordered` exits with 1, and so does `record A { x: 8 } ordered` with `--header 4`. The message is clear. This is the open question in NOTES.md.
3. **`--keep v1.report > v1.report` loses the earlier report.** The shell empties it, and the tool exits with 2.

Two limits that the owner has settled were seen too:
- The search can miss on two records. With `--waste 1`, `record A { a: 3, b: 2, c: 2, d: 8 } ordered record B { p: 3, b: 2, q: 2, r: 8 } function f { b } from { A, B }` gets a table even at `--effort 100`. It gets none if B is ordered too.
- An ordered record of 1,000 fields, and a small type for each, got 2,998 table entries in 501,499 slots.

### What else was tried

- 8,000 drawn programs in six versions each, every version keeping the last one's report. They had ordered records, keywords as names, explicit alignments, and sizes and headers up to 4,294,967,295. A separate checker held all 48,000 reports to the rules for layouts, routes, slots, loads and `changed:` lines. Keeping a report for its own input changed nothing.
- About 3,800 small programs built so that every access could agree with an ordered record: copies, prefixes and subclasses of it. Nine got a table, all with an allowance no larger than its padding.
- Large inputs, with some or all records ordered, and with `--keep`. 100,000 types that share just 50 field names took 2 to 16 s, and 2,000 types of 200 fields took up to 40 s. Eight of 5,000 fields took 132 s with one ordered, against 0.7 s with none, which Limits warns of.
- A kept report cut at every byte, doubled, reached through a link and read from a pipe; the tool piped into itself; a full and a closed output; and `ordered` repeated, misplaced and between comments.

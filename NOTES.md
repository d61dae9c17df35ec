# Notes

## Rules that must always hold
Every printed plan obeys the first seven, whatever the effort and whatever a kept file holds.

1. A direct access uses the same offset in every record type that can reach it.
2. Every access that isn't direct has a table entry for each type that can reach it, and the entry is that field's offset.
3. An access never pays for a table when its field's offsets agree.
4. An access reads the field of its name, in just the types of its function's `from` list, and that field has one size in all of them.
5. Fields in one record never overlap each other or the header, and each is aligned in memory at any address that has the record's printed alignment.
6. No record exceeds its allowed waste.
7. An ordered record's first field starts at the header's end, and each later one at the end of the field before, rounded up to its own alignment. That holds whatever the other records and the functions.
8. Every valid input gets a layout. The same lines, options and kept report always get the same answer, whichever line ends they have.
9. With `--keep`, once the listed records and tables are rebuilt, code that was compiled for an unlisted access finds its field in every type that now reaches it. That field also has as many bytes as the code reads, unless an older report leaves the size unsettled.
10. Keeping an input's own report, with the same `--waste` and `--header`, changes nothing, whatever the effort.
11. At `--effort 0` without `--keep`, programs that share no record take no more loads together than apart.

## Other rules

### The input
- A function's fields are read once in each call, and no flow between functions is inferred: its `from` list has to have every type that can reach it.
- A type that reaches a function but lacks one of its fields is a mistake in the input. So is a repeated name, and a size or a number of calls that's 0.
- If an input has several mistakes, any one may be reported, but always the same one.
- A message such as `id has size 8 in B but 4 in A, and f reads both` compares the first type in the `from` list with the first whose size differs, and points at the latter.
- Each kind of line end ends a comment, and counts as one line's end in a message.
- Declarations may come in any order, and a list may end with a comma.
- An `align` is a power of two that divides the field's size.
- A percentage of waste is rounded down to whole bytes.

### The report
- A field lies wholly on one side of the address, even with `--header 0`.
- Two fields that only share a name needn't share an offset, and two accesses to one name may be direct at different offsets.
- A header is aligned as a field of its size would be, and a record's address to the strictest of its header and its fields.
- Each lookup in turn takes the slot that lengthens its types' tables least.
- A function with no fields has no accesses, and isn't printed.

### A kept report
- A kept report is whole if its lines have a report's form and order, no name or slot is repeated, each record's rows add up to its size, and the totals count as many records, table entries and accesses as it has. Its other figures aren't compared.
- It may have any line ends, and may itself have been made with `--keep`.
- Its `changed:` lines are ignored, and may be cut short. The last line of its totals needs no line end.
- It's refused if a slot in it is above 4,294,967,295, or an offset is further out than 2^56.
- It isn't whole if an access's size is anything but digits, from 1 to 4,294,967,295, or if an unreached access has one.
- If it has no records, it suits any `--header`.
- If it and the input are both at fault, the report's fault is the one that's given.
- A record that can keep its offsets does, even if it has lost the word `ordered`, or if moving would let it agree with an ordered one.
- An access that's unreached in both reports reads nothing, and is never listed.
- Of two lookups that can't both keep a slot, and that both need a new entry in it, the one whose field's name sorts first keeps it.

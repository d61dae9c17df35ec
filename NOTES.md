# Notes

## Open questions about the spec
None.

The owner has settled these, and README.md gives them under Limits:
- The header is at offset 0, and any size is accepted.
- Waste is counted between a record's lowest byte and its highest.
- The search may miss the best layout, and may now and then do worse with a larger allowance.
- Tables may have empty slots.
- Very wide records may be slow, and very wide functions may take much memory.
- Names have no combining marks or subscripts.

## Rules that must always hold
1. A direct access uses the same offset in every record type that can reach it.
2. Fields in one record never overlap each other or the header, and each is aligned in memory at any address that has the record's printed alignment.
3. No record exceeds its allowed waste.
4. Every access that isn't direct has a table entry for each type that can reach it, and the entry is that field's offset.
5. An access never pays for a table when its field's offsets agree.
6. Every valid input gets a layout, and the same input, options and kept report always get the same one.
7. An access reads the field of its name, in just the types of its function's `from` list.
8. The same lines get the same answer, whichever line ends they have.
9. In any report, an access reads a field of one size in every type that reaches it.
10. With `--keep`, once the listed records and tables are rebuilt, code compiled from the earlier report finds its field in every type that now reaches it, unless that access is listed.
11. Keeping an input's own report, with the same `--waste` and `--header`, changes nothing, whatever the effort.
12. Whatever the kept file holds, a printed plan obeys rules 1 to 9.
13. In any report, an ordered record's first field starts at the header's end, and each later one at the end of the field before, rounded up to its own alignment. That holds whatever the other records, the functions, the effort and the kept report.
14. With `--keep`, an access that's in both reports and isn't listed reads as many bytes as before. The one exception is an older report that leaves the size unsettled.
15. At `--effort 0` without `--keep`, programs that share no record take no more loads together than apart.

## Other rules
- A function's fields are read once in each call, and no flow between functions is inferred: its `from` list has to have every type that can reach it.
- A type that reaches a function but lacks one of its fields is a mistake in the input. So is a repeated name, and a size or a number of calls that's 0.
- If an input has several mistakes, any one may be reported, but always the same one.
- Declarations may come in any order, and a list may end with a comma.
- A field lies wholly on one side of the address, even with `--header 0`.
- An `align` is a power of two that divides the field's size.
- A percentage of waste is rounded down to whole bytes.
- An ordered record's padding is waste, including any between the header and its first field. The owner has settled that too much of it is a mistake in the input.
- With `--keep`, a record that can keep its offsets does, even if moving would let it agree with an ordered one.
- Fewer calls through tables always count for more than less waste, within the allowances. With `--keep`, an earlier direct access that stays at its offset counts for more than either, even if its field has a new size.
- Two fields that only share a name needn't share an offset, and two accesses to one name may be direct at different offsets.
- A header is aligned as a field of its size would be, and a record's address to the strictest of its header and its fields.
- A function with no fields has no accesses, and isn't printed.
- A kept report is whole if its lines have a report's form and order, no name or slot is repeated, each record's rows add up to its size, and the totals count as many records, table entries and accesses as it has. Its other figures aren't compared.
- The `changed:` lines of a kept report are ignored, and may be cut short. The last line of its totals needs no line end.
- A kept report is refused if a slot in it is above 4,294,967,295, or an offset is further out than 2^56.
- A kept report isn't whole if an access's size is anything but digits, from 1 to 4,294,967,295, or if an unreached access has one.
- An access that's unreached in both reports reads nothing, and is never listed.
- A kept report with no records suits any `--header`.
- If the kept report and the input are both at fault, the report's fault is the one that's given.
- Of two lookups that can't both keep a slot, and that both need a new entry in it, the one whose field's name sorts first keeps it.

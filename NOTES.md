# Notes

## Open questions about the spec
- **How does a lookup find out a record's type?** The spec doesn't say. Every record has a header at offset 0 that points to its type's table, and the header isn't waste. Its size is an option, and may be 0 if the table travels beside the record.
- **What counts as waste, and how much is allowed?** Waste is the unused bytes between a record's lowest byte and its highest, with its address always inside that range. Padding that an allocator adds outside the range isn't counted, so an allowance of 0 can always be met. The default is 25% of the bytes in the record's fields.
- **Does "cannot be direct" ask for the fewest possible tables?** That's as hard as graph coloring, so it's read as "isn't direct in the layouts that were found". The search may miss a layout with fewer lookups.

## Rules that must always hold
1. A direct access uses the same offset in every record type that can reach it.
2. Fields in one record never overlap each other or the header, and each is aligned.
3. No record exceeds its allowed waste.
4. Every access that isn't direct has a table entry for each type that can reach it, and the entry is that field's offset.
5. An access never pays for a table when its field's offsets agree.
6. Every valid input gets a layout, and the same input always gets the same one.

# Notes

## Open questions about the spec
- **How does a lookup find out a record's type?** The spec doesn't say. Every record has a header at offset 0 that points to its type's table, and the header isn't waste. Its size is an option, and may be 0 if the table travels beside the record.
- **What counts as waste, and how much is allowed?** Waste is the unused bytes between a record's lowest byte and its highest, with its address always inside that range. Padding that an allocator adds outside the range isn't counted, so an allowance of 0 can always be met. The default is 25% of the bytes in the record's fields.
- **Does "cannot be direct" ask for the fewest possible tables?** That's as hard as graph coloring, so it's read as "isn't direct in the layouts that were found". The search may miss a layout with fewer lookups, even one that it finds under a smaller allowance. The alternative is an exact search, for small programs only.
- **How small must a table be?** An access reads one slot in every type's table, so a table can have empty slots between its entries. That adds a third to a half on large random programs. But if one record needs n slots, each small record that shares lookups with it may need up to n too. Hashed or searched tables would avoid that, for more loads in each lookup.
- **How wide can a record be?** The spec gives no sizes, and the search is built for many types of up to some hundreds of fields. Its time grows with the square of a record's fields, or the cube if they all differ in size. A limit on that work would cost such records more lookups.
- **Should a header that's too small be refused?** Any size is accepted, since the target's pointer size isn't known. So `--header 1` prints lookups that a real machine couldn't make.
- **May one access reach fields of different sizes?** It may, and it's their first bytes that agree. A language that loads a whole field in one width would want that refused.
- **Which names does the language have?** Combining marks and subscript digits are refused, which rules out most Hindi and Thai words, and `x₁`. Accepting marks would need a rule for names that look alike but are encoded differently.

## Rules that must always hold
1. A direct access uses the same offset in every record type that can reach it.
2. Fields in one record never overlap each other or the header, and each is aligned in memory at any address that has the record's printed alignment.
3. No record exceeds its allowed waste.
4. Every access that isn't direct has a table entry for each type that can reach it, and the entry is that field's offset.
5. An access never pays for a table when its field's offsets agree.
6. Every valid input gets a layout, and the same input always gets the same one.
7. An access reads the field of its name, in just the types of its function's `from` list.
8. The same lines get the same answer, whichever line ends they have.

## Other rules
- A function's fields are read once in each call, and no flow between functions is inferred: its `from` list has to have every type that can reach it.
- A type that reaches a function but lacks one of its fields is a mistake in the input. So is a repeated name, and a size or a number of calls that's 0.
- Declarations may come in any order, and a list may end with a comma.
- A field lies wholly on one side of the address, even with `--header 0`.
- An `align` is a power of two that divides the field's size.
- A percentage of waste is rounded down to whole bytes.
- Fewer calls through tables always count for more than less waste, within the allowances.
- Two fields that only share a name needn't share an offset, and two accesses to one name may be direct at different offsets.
- A header is aligned as a field of its size would be, and a record's address to the strictest of its header and its fields.
- A function with no fields has no accesses, and isn't printed.

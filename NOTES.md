# Notes

## Rules that must always hold
1. The extract has every record of the chosen stores, unchanged and in order, and no record of another store. A record's store is the one that the layout and the lines above it give, spelled exactly so.
2. The extract has every definition that its records need, directly or indirectly, and no others.
3. Every summary is the exact sum of the extract's own uncanceled records. A receipt whose status matches one that the layout lists as canceling stays listed, unchanged, but adds nothing to any sum.
4. The closing census counts every line exactly, including its own.
5. A run that fails or is cut off writes no part of an extract or a report that looks like the whole. It leaves an earlier `--out` file as it was, except that a save that fails at its very last step may leave the whole new file, with exit code 3.
6. No run changes the register, though the shell can write a run's output or messages into it if it's piped in, with `--help`, or when the options are wrong. `--out` never replaces it, however it was handed over.
7. The report has every figure of a compared summary that the extract changes, and no other. Where FILED is an amount, FILED plus DIFFERENCE is what the extract says. Its last line, and no other, is `|END|N|`, where N counts its lines of differences. Comparing never changes an extract, and never refuses a run. Whatever refuses the extract refuses the report.
8. Other stores' records aren't held in memory, and their amounts aren't read.
9. An omitted record, with all that's under it, is never in an extract and has no effect on its sums or definitions. Its amounts aren't read. An omitted summary isn't worked out, so it can't refuse a run. A plain total whose source is omitted says 0,00, and is compared with what was filed like any other. A definition is kept without what's omitted under it.
10. Warnings never change the extract, the report or the exit code. They're printed once that is written, so a run that fails has none. A run that succeeds warns of these, in this order:
    - **Wrong counts,** just when it would have been refused without `--ignore-counts`. They're in the register's order, and the census's wrong counts come last, at 9999's line.
    - **Each code of no store** in an extract of only some stores: that of any record that isn't a chosen store's, a needed definition's, a rebuilt summary or part of the frame, even if a store's record is under it.
    - **Each missing parent** that keeps an uncanceled record of a chosen store from a summary that's made from its kind and isn't omitted, even if its amounts are zero.
    - **The comparison.** An extraction warns of differences just when `--compare` would find some for those stores. A report warns of each of the chain's summaries that it didn't compare, even one that has no rows or no parent.

    Apart from counts, each kind is in the layout's order, and then in that of the `--store` options, or else in the order that the stores first appear.

## Other rules
### Reading a register
- Every line has to match the layout's codes, nesting and number of fields, even in a store that wasn't chosen.
- A store is in the register if any record names it, even if it sold nothing or is named only under an omitted record. A blank store is refused even if `--store` gives that name.
- Keys and groups are compared byte for byte, even a group by a status, unless it's a `number(...)`.
- A count that can't be read is one fault, and isn't compared as well. If the census lists a code twice, only the first line's count is compared.
- Blank lines or a digital signature after 9999 are dropped, since the signature wouldn't fit the extract. Anything else there is refused, and so is a record in or after the signature, as when signed registers are joined.

### Layouts and definitions
- A layout is in UTF-8. Its canceling statuses match in UTF-8 or in Latin-1.
- A status's digits are 0 to 9. Only those make a number, so `+2` and `2,0` don't match `02`, nor does `02A` match `2A`.
- A summary has one source, which can't be the header, a definition or another summary. Nothing can be under a summary.
- Definitions don't nest, nor do stores. A record that belongs to no store can't refer to a store's own definition.
- A definition that's missing or given twice is an error only if the extract needs it.

### Sums
- An amount has a decimal comma, no thousands separators, at most six places, and a size below about 9.2 trillion, as does a sum. An empty amount is zero. Nothing is rounded, and sums are written with two places, or more if they need them.
- A canceled receipt keeps its items, so the extract has their definitions too. Their amounts aren't read, but its filed summaries' are, and it still gets its summary rows.
- A receipt's own fields, such as its total, are never recomputed.
- A summary's rows are in the order that their groups first appear. They go under each of their parent's records, ahead of any sibling that the layout declares later.
- With nothing to add up, a summary has no rows, unless it groups by nothing. Then it has one row of zeros.
- A summary in a different block from its source can have only one parent record for each store, or one in all if it belongs to no store. A second is refused, since it would report the same sales twice.
- A summary that has no parent in the extract has nothing to compare, so its warning isn't a difference.
- In a filed row, an empty sum is zero, but an empty `number(...)` is a different group from `0`.

### Writing
- A block that's left with no records stays, and its opener says 1 in place of 0.
- The census lists codes in the order that they first appear.
- The extract's lines end as the register's first line does, with CR LF or LF. A byte-order mark is dropped.
- If standard error is the register's or the layout's file, there's no message, since one would damage the file. A terminal or another device may be both read and written. With `> register`, the shell empties the file before the program starts.
- An input that's a terminal, another device or a deleted file, as a shell's long here-document is, counts as piped. With a piped input, `--out` may still be /dev/stdout, /dev/stderr, /dev/fd/1 or /dev/fd/2, wherever the shell has pointed them.

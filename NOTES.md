# Notes

## Open questions
- **May a save that fails at its very last step leave the new file?** A failed run is meant to leave an earlier `--out` file as it was. But if the disk fails while the folder is synced, the whole new file has already taken its place. The exit code is then 3, and there are no warnings. Undoing that would need the same disk to work, so it's left as it is.

## Rules that must always hold
1. The extract has every record of the chosen stores, unchanged and in order, and no record of another store. A record's store is the one that the layout and the lines above it give, spelled exactly so.
2. The extract has every definition that its records need, directly or indirectly, and no others.
3. Every summary is the exact sum of the extract's own records.
4. A receipt whose status matches one that the layout lists as canceling stays listed, unchanged, but adds nothing to any sum.
5. The closing census counts every line exactly, including its own.
6. A run that fails or is cut off writes no part of an extract or a report that looks like the whole. It leaves an earlier `--out` file as it was, except as in the open question. No run changes the register, though the shell can write a run's output or messages into it if it's piped in, with `--help`, or when the options are wrong. `--out` never replaces it, however it was handed over.
7. An uncanceled record of a chosen store reaches every summary that's made from its kind and isn't omitted, or there's a warning that it didn't.
8. The report has every figure of a compared summary that the extract changes, and no other. Where FILED is an amount, FILED plus DIFFERENCE is what the extract says. Its last line, and no other, is `|END|N|`, where N counts its lines of differences.
9. An extraction warns of differences just when `--compare` would find some for those stores.
10. Comparing never changes an extract, and never refuses a run. Whatever refuses the extract refuses the report.
11. Other stores' records aren't held in memory, and their amounts aren't read.
12. An extract never has a record whose code was omitted, or one that was under such a record.
13. Without `--omit`, every extract, report and warning is as it was before there was that option, except for these: how a status matches, the refusal of a blank store, a report's last line, and the warnings of rules 14 and 15.
14. A record that isn't a chosen store's, a needed definition's, a rebuilt summary or part of the frame never reaches an extract of only some stores without a warning that names its code. The warning doesn't change the extract, and a run that fails gives none.
15. A run that succeeds warns of counts just when it would have been refused without `--ignore-counts`. Those warnings don't change the extract, the report or the exit code.

## Other rules
- A register has the frame of Brazil's SPED files, and a layout has our own format, as README.md describes them.
- Records that belong to no store are copied as they are unless they're omitted, even a total for the whole chain that the layout doesn't call a summary. One that a store's record is under is warned of like any other.
- An omitted line is checked for its nesting and number of fields, and counts toward the register's own totals. Its amounts aren't read, and it needs no definitions, so one that only it referred to is dropped.
- An omitted summary, or one under an omitted record, isn't worked out, written, compared or warned of. So it can't refuse a run, by a second parent or by an amount that only it would read.
- A summary whose source is omitted adds up what's left, which is nothing. So a plain total says 0,00, there's a warning if that differs, and `--compare` shows the figure that was filed.
- What's under a definition can be omitted, and the definition is kept without it.
- A code that names a store or is under one can't be omitted, even if the register doesn't use it.
- A store that wasn't chosen is still in the register if it's named only under an omitted record.
- Ignored counts are warned of in the register's order, and the census's wrong counts come last, at 9999's line. A count that can't be read is one fault, and isn't compared as well. If the census lists a code twice, only the first line's count is compared.
- A canceled receipt keeps its items, so the extract has their definitions too. Their amounts aren't read, but its filed summaries' are.
- A receipt's own fields, such as its total, are never recomputed.
- A summary's rows are in the order that their groups first appear. They go under each of their parent's records, ahead of any sibling that the layout declares later.
- A canceled parent still gets its summary rows.
- Warnings are printed once the extract or the report is written, so a run that fails has none. They're of counts, then of codes of no store, then of missing parents, even for a source whose amounts are zero, and last of the comparison. Apart from counts, each kind is in the layout's order, and then in that of the `--store` options, or else in the order that the stores first appear.
- A store is in the register if any record names it, even if it sold nothing. Until it's chosen too, the whole chain's summaries aren't compared, and `--compare` says so even of one that has no rows or no parent.
- A summary that has no parent in the extract has nothing to compare, so its warning isn't a difference.
- In a filed row, an empty sum is zero, but an empty `number(...)` is a different group from `0`.
- With nothing to add up, a summary has no rows, unless it groups by nothing. Then it has one row of zeros.
- A summary in a different block from its source can have only one parent record for each store, or one in all if it belongs to no store. A second is refused, since it would report the same sales twice.
- A summary has one source, which can't be the header, a definition or another summary. Nothing can be under a summary.
- An amount has a decimal comma, no thousands separators, at most six places, and a size below about 9.2 trillion, as does a sum. A single filed figure above that isn't an amount, and is reported as it was filed. An empty amount is zero. Nothing is rounded, and sums are written with two places, or more if they need them.
- A definition that's missing or given twice is an error only if the extract needs it.
- Definitions don't nest, nor do stores. A record that belongs to no store can't refer to a store's own definition.
- Every line has to match the layout's codes, nesting and number of fields, even in a store that wasn't chosen. A record that should name a store, and has nothing there but spaces or tabs, is refused even if `--store` gives that name.
- Stores, keys and groups are compared byte for byte, even a group by a status, unless it's a `number(...)`. A layout is in UTF-8. Its canceling statuses match in UTF-8 or in Latin-1. There's no `--encoding`.
- A status's digits are 0 to 9. Only those make a number, so `+2` and `2,0` don't match `02`, nor does `02A` match `2A`.
- A block that's left with no records stays, and its opener says 1 in place of 0.
- The census lists codes in the order that they first appear.
- The extract's lines end as the register's first line does, with CR LF or LF. A byte-order mark is dropped.
- Standard output can't be the register's or the layout's file, as after `>> register`. Nor can standard error, and then the exit code is 2 with no message, since one would damage the file. A terminal or another device may be both read and written. With `> register`, the shell empties the file before the program starts.
- There's no `--force`. An input that's a terminal, another device or a deleted file, as a shell's long here-document is, counts as piped. With a piped input, `--out` may still be /dev/stdout, /dev/stderr, /dev/fd/1 or /dev/fd/2, wherever the shell has pointed them.
- Blank lines or a digital signature after 9999 are dropped, since the signature wouldn't fit the extract. Anything else there is refused, and so is a record in or after the signature, as when signed registers are joined.

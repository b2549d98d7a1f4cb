# Reviews

## 2027-01-07, of c705f50 (with `--omit`)
**No bug found.**

### Tried, with the built program
- About 29,000 random layouts and registers against a new model, comparing whole extracts, reports, warnings and exit codes. They mixed `--omit` and `--compare` with stores under the chain's records, stores' own definitions, cycles, cancellations at any depth, shuffled siblings, and summaries in any block. All agreed.
- 8,000 damaged layouts and registers, none of which caused a panic. The example cut short at every byte, which was always refused.
- Each kind of code in `--omit`, amounts at both limits and oddly spelled, a byte-order mark, mixed line endings, text that looks like a code or a signature, and joined registers.
- Links, closed and full streams, a save that fails, an extract piped back in, and a register that's replaced, shortened or extended while it's read. A shortened one is refused, and the others are read as they were at the start.
- A million groups in one receipt, 300,000 stores, a cycle of a million definitions, and 100 more summaries on a million lines. Each took under 8 s. Passing over 331 MB of another store took 17 MB. A line of 200 MB works too.

### Known gaps, for the owner to decide
README.md or NOTES.md names each of these or its like, but each could hurt a user. The inputs are examples/december.txt and examples/chain.layout, with the changes given.

1. **A chosen store's receipts can be left out.** Change `|C010|003|` to `|C010|3|`, to `003` and a no-break space, or to the blank `|C010| |`. `--store 003` then exits with 0 and has no receipts. The only hint is a warning that E110 differs, which depends on the store having a filed summary in another block. Should a blank store be refused, as an empty one is? Should the others be warned of?
2. **A canceled receipt can be added up.** In each case below, `--store 001` exits with 0, and E200's sales are 53,40 in place of 34,90. The warnings say only that C190 and E110 differ, as if they had been misfiled. Should a status that nearly matches, or a word such as `to`, be refused?
   - Receipt 1002's status is `2`, or `02` and a space.
   - Its status is `03`, and the layout says `is 02 to 05`.
   - Its status is `Não`, and the layout's has the accent as a separate character.

   Likewise `is não 00` and `is except 00` are accepted, and cancel just the good receipts.
3. **The shell can still damage the register.** `cat register | tmp/main /dev/stdin ... >> register` adds the extract to it, and exits with 0. With `1<> register`, it overwrites the register's start, which goes beyond the appending that rule 6 allows. With no pipe, `--help >> register` adds the help, and a mistake in the options with `2>> register` adds its message. Rule 6 doesn't mention those two.
4. **`--ignore-counts` can hand over another store's receipts.** Delete `|C010|002|`, and the extract of 001 has receipts 77 and 2001. It exits with 0, and warns only that E110 differs. Should it say which counts were wrong?
5. **A summary of omitted records says zero, and the report shows the chain's figure.** Add a record E300 and a summary E400 of it, each filed as 987654,32. With `--omit E300`, the extract has `|E400|0,00|`, there's a warning that it differs, and `--compare` prints 987654,32. This is NOTES.md's second open question.

## 2027-01-07, of 98f3c24 (the same code, looking where the review above didn't)
**No bug found.**

### Tried, with the built program
- 1,500 random registers under a layout like EFD-Contribuições, with stores' own definitions that share keys, repeated sections and receipts, control bytes, and names that look like codes. An extract of an extract was always the direct extract, and the order of the options didn't change it. Five summaries all came to the known total, and the filed totals plus the report's differences came to the extract's.
- Options that are joined, repeated, empty or misspelled, 20,000 stores chosen at once, names that aren't UTF-8, and odd spellings of `--out`, such as `register/.` and /dev/fd/3. None changed an input.
- A pipe that gives a byte at a time, CR LF across a buffer's edge, non-blocking streams, and 40,000 warnings to a reader that stalls. Nothing was lost. A socket as /dev/stdin is refused, with exit code 2.
- Four signals during a save, a limit on a file's size, errors injected into reads, writes, syncs and the rename, and six runs saving to one file at once. The `--out` file was always the old one or a whole new one.
- The layout cut short at every byte, and files in UTF-16 or with CR alone, which are refused.
- An extract of 4.5 GB (15 s, 4.9 GB of memory), and one store from 240 million piped lines (13 s, 222 MB).

### More known gaps, for the owner to decide
These are numbered on from those above, and use the same examples.

6. **What a failed run leaves can look complete,** though rule 6 says that it never does. The exit code is never 0 or 4 in these cases. Should a report end with a count of its lines, or should the rule be narrower?
   - Interrupt `--compare > report` while it prints 400,000 differences. In 11 of 12 tries, the report ended on a whole line, with most of its lines missing and no message. An extract would lack its 9999, but a report has no such last line. `--out` is safe from this.
   - Run `--store 002 --out x`, and then `--store 1 --out x`, which is refused. x is still store 002's complete extract, and the message doesn't say so.
7. **A slip in the layout can show the auditor other stores' figures.** README.md warns of the chain's totals, but both of these exit with 0 and no warning. Should a run name the codes that it copied as the chain's?
   - Declare `record C400 has NAME TOTAL`, forgetting `under C010`, and put a C400 after store 002's receipts. The extract of 001 has it.
   - Drop the layout's last line. The extract of 001 has the whole chain's `|E200|1|66,70|9,22|`, and `--compare` exits with 0 even if that's misfiled as 99,99.
8. **A condition on a status is accepted, and ignored.** With `canceled when STATUS is 02 unless OPERATION is 1`, receipt 1002 is canceled although its OPERATION is 1, with exit code 0 and no warning. As README.md says, every word after `is` is a status. Should a second `is`, or a field's name, be refused there? This is like gap 2.

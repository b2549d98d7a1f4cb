# store-extract

A supermarket chain keeps a month's tax records for all of its stores in one huge file, and an
auditor wants just some of the stores. This program writes a smaller file for them, which is
complete in itself. It has those stores' records, exactly the products and suppliers that they
mention, tax totals that are worked out afresh, and a correct count of its own lines. The program
can also report where the totals that were filed differ from the ones that it works out.

It reads two files:
- The **register** is the chain's file, in the style of Brazil's SPED files. Each line is a record,
  such as a receipt or one of its items, and starts with a code that says which kind it is.
- The **layout** is a short text that you write, to describe those kinds. It says which go under
  which, and which name a store. It also says which are **definitions**, such as the products that
  items refer to, and which are **summaries**, which add up other records.

The smaller register that it writes is the **extract**.

## Extracting stores
Build the program with `stet build`, which writes tmp/main. The examples below run from this folder,
in order. [examples/december.txt](examples/december.txt) is a register of three stores, and this
extracts two of them:

    $ tmp/main examples/december.txt --layout examples/chain.layout --store 001 --store 003 --out tmp/extract.txt
    $ head -n 5 tmp/extract.txt
    |0000|01122026|31122026|Supermercados Bom Dia|
    |0001|0|
    |0140|001|Centro|
    |0140|003|Aeroporto|
    |0150|F1|Cerealista Sul|11222333000181|

The whole extract is in [examples/december-001-003.txt](examples/december-001-003.txt). `--out`
saves it whole or not at all, and without `--out` it's printed. Before you send an extract, check
that the exit code was 0, and read any [warnings](#warnings).

## The register
Each line looks like `|C170|ARROZ|2|14,00|`, which is a code followed by fields. The first character
of the code names the record's **block**. The first line is the **header**, `0000`. Block X then
runs from its **opener**, `X001`, to its **closer**, `X990`, which counts the block's lines. Block 0
comes first. Block 9 comes last, and is the **census** of the file's own lines: `9001`, a `9900`
that counts each code, `9990` and `9999`.

Openers, closers and the census are built in, and are always rewritten. Other lines keep their
bytes, so Latin-1 and UTF-8 both work.

## The layout
A layout declares `0000` and every other record, with its rules on the lines below it. `#` starts a
comment. [examples/chain.layout](examples/chain.layout) is a whole layout to start from.

| Line | Meaning |
|-|-|
| `record C100 has A B` | This declares a record, and names all of its fields after the code. |
| `record C170 under C100 has A B` | This does the same for a record that belongs to the C100 above it. |
| `store FIELD` | This record, and all that's under it, belongs to the store that the field names. |
| `defines FIELD` | This is a definition with that key. It's kept, with all that's under it, only if it's needed. If it's under a store's record, it serves only that store. |
| `refers FIELD to 0200` | Unless it's empty, the field is the key of a 0200 that this record needs. |
| `canceled when FIELD is 02 03` | With one of these values, the record and all that's under it add nothing to any sum. A status has only letters, accented ones too, and digits, and can't be `not` in any mix of capitals. |
| `summarizes C170 as COLUMN...` | These records are discarded, and rebuilt from the extract's C170 records, with a row for each group. |

In matching a status, spaces and tabs at its ends are ignored, and two that are all digits are
compared by value, however long. So `2` and `002` match `02`, but `20` doesn't, and an empty or
blank status matches nothing. The line keeps its bytes.

The records that a summary adds up are its **source**, and the record that its rows are under is its
**parent**. It has one column for each of its fields:

| Column | Meaning |
|-|-|
| `CFOP` or `C100.OPERATION` | Group by this field of the source, or of a record that the source is under. |
| `number(RATE)` | Group by this field's value, so that `7` and `7,00` are one group. |
| `sum(TAX)` | Add up this field of the source. |
| `""` or `"0,00"` | Write this text, which can't have spaces. It has to be ASCII, since a register doesn't say what its encoding is. |

A summary covers the sources that are under its own parent. If it's in a different block from its
source, it covers its store's records, or all the chosen stores' if it belongs to no store.

## Warnings
Warnings go to standard error once the output is written, and don't change it or the exit code. An
extraction has four kinds, in this order.

**The register's own counts are wrong.** Such a register is refused, unless you pass
`--ignore-counts`. Then each fault is warned of, in the words that would have refused it. Do read
them. Here store 002's own line was lost, so its receipts would pass for store 001's:

    $ grep -v '^|C010|002|' examples/december.txt > tmp/damaged.txt
    $ tmp/main tmp/damaged.txt --layout examples/chain.layout --store 003 --ignore-counts --out tmp/extract.txt
    store-extract: warning: tmp/damaged.txt:42: C990 counts 25 lines, but there are 24
    store-extract: warning: tmp/damaged.txt:81: 9999 counts 82 lines, but there are 81
    store-extract: warning: tmp/damaged.txt:81: the census counts 3 of C010, but the register has 2

**A record belongs to no store.** Such records are the whole chain's, and are copied as they are. If
some store in the register isn't chosen, there's a warning for each such code in the extract. The
layout may have forgotten an `under` or a `summarizes`, as this one has for the chain's total:

    $ grep -v 'OPERATION sum' examples/chain.layout > tmp/forgetful.layout
    $ tmp/main examples/december.txt --layout tmp/forgetful.layout --store 001 --out tmp/extract.txt
    store-extract: warning: E200 belongs to no store, so it's copied as it is and may show other stores' figures

If the layout is right, you can [leave those records out](#leaving-out-the-chains-records). There's
no such warning for the header, openers, closers, the census, rebuilt summaries, or definitions and
what's under them.

**A summary has no parent.** If there are uncanceled sources but no parent record for their rows, or
no such block, the summary leaves them out. There's a warning for each such summary and store, or
just one for a summary of no store:

    $ sed 's/|E010|003|/|E010|004|/' examples/december.txt > tmp/orphaned.txt
    $ tmp/main tmp/orphaned.txt --layout examples/chain.layout --store 003 --out tmp/extract.txt
    store-extract: warning: store "003" has no E010, so E110 leaves out its C170 records

**A summary differs from what was filed.** The extract has the sums that were worked out, and
there's a warning for each summary and store that has differences. Here one receipt's tax was
misfiled:

    $ sed '/^|C190|/s/4,64/4,46/' examples/december.txt > tmp/misfiled.txt
    $ tmp/main tmp/misfiled.txt --layout examples/chain.layout --store 003 --out tmp/extract.txt
    store-extract: warning: C190 of store "003" differs from what was filed in 1 sum (see --compare)

## Comparing with what was filed
`--compare` writes a report of those differences in place of the extract. The report has a heading,
a line for each sum that differs, and a last line that counts those, even if there are none. A
report without that last line was cut off. This one is of the misfiled register above:

    $ tmp/main tmp/misfiled.txt --layout examples/chain.layout --compare
    |LINE|STORE|CODE|GROUP|FIELD|FILED|REBUILT|DIFFERENCE|PARENT|
    |40|003|C190|CFOP=5102 RATE=18,00|TAX|4,46|4,64|0,18|C100|1||00|3001|05122026|25,80|
    |END|1|
    $ echo $?
    4

The exit code is 0 if nothing differs, and otherwise 4. The report covers the stores that you
choose, or every store if there's no `--store`. It has the same line endings as the extract, and
`--out` saves it with the same care. Whatever refuses the extract refuses the report. Ignored counts
and missing parents are still warned of, but records of no store aren't.

| Column | Meaning |
|-|-|
| LINE, PARENT | The parent's line number in the register, and that line as it was filed, with all its fields. A summary that's under no record has its block's opener as its parent. |
| STORE | The parent's store, or empty for a summary of no store. |
| CODE, FIELD | The summary's code, and the sum's name in it. |
| GROUP | NAME=value for each of the summary's fields that isn't a sum. |
| FILED, REBUILT | The total of the group's filed rows, and what the extract says. A row that one side lacks counts as zeros. |
| DIFFERENCE | REBUILT less FILED. |

Rows are compared under each parent in the extract, canceled or not, and are matched by their
columns that aren't sums. A `number(...)` matches by value if it can be read. All else, fixed text
too, matches byte for byte. Sums are compared exactly, and filed totals and differences have no size
limit. A filed sum that isn't an amount, such as `14.00` or a single one above about 9.2 trillion,
always differs. FILED then has the group's first such text, and DIFFERENCE is empty.

Lines are ordered by LINE, then by the layout's order of summaries, then by group, and then by
field. Rebuilt groups come first, in the extract's order, and then the others as they were filed.

A summary that belongs to no store, but whose source does, was filed for the whole chain. It's
compared only when every store in the register is chosen. Otherwise `--compare` says so on standard
error, and that isn't a difference.

## Leaving out the chain's records
`--omit CODE` leaves out every record with that code, and all that's under it. This extract has no
total for the chain:

    $ tmp/main examples/december.txt --layout examples/chain.layout --store 001 --omit E200 | grep '^|E'
    |E001|0|
    |E010|001|
    |E110|0|7,00|200,00|14,00|
    |E110|1|7,00|22,00|1,54|
    |E110|1|18,00|12,90|2,32|
    |E990|6|

The option can be repeated, and its code is matched byte for byte. The layout has to declare the
code, but the register needn't use it. Omitted lines are still checked for their nesting and fields,
and count toward the register's own totals. The extract's closers and census count what's left, and
it has only the definitions that what's left needs. With `--compare`, the report is of the extract
that the same options would write.

A summary that's omitted, or is under an omitted record, isn't written, compared or warned of. One
whose source is omitted stays, with nothing to add up, so you may want to omit it too.

These can't be omitted. The exit code is 2, the message names the code, and nothing is written.
- `0000`, an opener, a closer, a census line, or a code that the layout doesn't declare.
- A record that names a store, or is under one.
- A record that a chosen store's record is under.
- A definition that the extract needs, or a record that it's under.

The last two depend on the register and on the stores that you choose.

## Stores' names, pipes and exit codes
`--store` is matched byte for byte, so `São` typed in UTF-8 isn't a Latin-1 register's. If the
register has both `003` and `003 ` and you choose just one, the run is refused, even with
`--ignore-counts`. Choose both to get them as two stores. A record whose store is empty, or has only
spaces or tabs, is refused whichever stores are chosen.

The register or the layout may be a pipe, such as /dev/stdin. A pipe doesn't say which file it comes
from, so then `--out` has to be a new file or a device. Otherwise it replaces any file but an input.

| Exit code | Meaning |
|-|-|
| 0 | The extract was written, or `--compare` wrote its report and found no differences. |
| 1 | The register is damaged, lacks a chosen store, or has another store whose name differs from a chosen one's only by spaces or tabs at the ends. Nothing is written. |
| 2 | The options or the layout are wrong, a code can't be omitted, the output or standard error is one of the inputs, `--out` exists and an input is piped, or a file can't be read. Nothing is written. |
| 3 | The extract or the report couldn't be written. |
| 4 | `--compare` wrote its report, which has differences. |

## Limits
- Every word after `is` is a status, even `to`, `except` or `unless`, so there are no ranges or
  conditions. `is 02 to 05` doesn't cancel `03`.
- A status whose accent is typed as a separate character matches only one that's typed the same way,
  in UTF-8.
- Store `3` isn't `003`, and a no-break space is part of a name. Receipts under either are another
  store's.
- A failed run leaves an earlier `--out` file as it was, so check the exit code before you send it.
  The exception is a disk that fails at a save's very last step: the exit code is 3, but the whole
  new file is in place.
- The shell can write a run's output or messages into the register if it's piped in, with `--help`,
  or when the options are wrong. `cat register | tmp/main /dev/stdin ... >> register` adds to it,
  and so does `2>>`.
- The register is read once. Only the extract, the shared definitions, the chosen stores' and the
  chain's filed summaries, and any report are held in memory. Two of 50 stores from a register of
  810 MB took 4 seconds and 210 MB. All 50 took a minute and 3.8 GB, and so did comparing them.

## What's proved, and what's tested
A rule that's proved holds for every input, and one that's only tested held for the inputs that were
tried. The program works in stages, and each rule below is proved of its own stage. The rules about
what's written apply to runs that aren't refused and don't panic.

| Stage | Proved | Only tested |
|-|-|-|
| Stores | No record of another store is kept. Every record of the chosen stores is kept, unchanged and in order, and so is each of the chain's that isn't omitted. After that, only summaries, definitions with what's under them, openers, closers and the census are added, dropped or rewritten. The run is refused if any store's name is empty or blank, if a store that wasn't chosen differs from a chosen one only by spaces or tabs at the ends, or if there's a record after 9999, even in a signature. | Every chosen store has to be in the register. |
| Records of no store | If a store wasn't chosen, a code is noted for a warning just when the extract has a record of it that isn't a chosen store's, a definition or under one, a summary, `0000` or an opener. If every store was chosen, none is. | Those warnings are printed once each and in the layout's order, and not with `--compare`. |
| Omitting | The omitted codes are just those that you name and those under them. No record in the extract has one, not even a rebuilt summary. Omitting never costs the extract a chosen store's record or a definition that it needs. Before the register is read, just these codes are refused: one that the layout doesn't declare, `0000`, an opener, and one that names a store or is under one. | An omitted summary isn't compared or warned of. |
| Sums | Each sum is exact, and has each of its group's uncanceled sources once. A source adds nothing if it has a canceling status, or is at any depth under a record that has one. Statuses match as described above, whatever their length. | A status matches in both UTF-8 and Latin-1. |
| Summaries | Each parent gets one row for each of its own groups, with the sums in the right columns. It gets no others, except the row of zeros in a summary that groups by nothing and has nothing to add up. Sums are left out only if they have no parent, and then they're noted for a warning. | Every summary that isn't omitted is rebuilt, and the warnings are printed. A row's other columns have the right text, and the rows are in the right order and place among their parent's other records. |
| Definitions | Just the definitions that are needed, directly or indirectly, are kept, each with all that's under it. Whatever the kept records refer to is defined exactly once. This stage refuses a run only if a needed definition is missing, omitted or repeated. | The definitions that summaries need are counted as needed. A record under a definition belongs to the nearest one above it. |
| Counts | The census lists each code once with its exact count, including its own lines. 9990 and 9999 are right. Each block ends in one closer that counts its lines, and each opener says whether its block is empty. | A block never comes in two pieces. |
| Comparing | The filed rows that are kept are just the chosen stores' and the chain's, less any that are omitted. Given one parent's filed and rebuilt rows, each figure that differs is found once, and no other is. It comes with both exact totals, or with the first filed text that isn't an amount. A report's last line counts the lines between it and the first, and no other line starts like it. | Every summary is compared, unless it's omitted, or it covers the whole chain and a store wasn't chosen. Each parent's own rows are found. DIFFERENCE, the report's order and the warnings' counts of differences are right. |
| Files | Apart from what it prints, the program changes only the file that `--out` names. It does so only after it has read the register without a fault, and found that they're different files. If the register is refused or the output can't be written, the exit code isn't 0 or 4. | A save is whole or absent. `--out` can't be the layout, no file is replaced when an input is piped, and standard output and standard error can't be inputs. |

The rules above depend on these jobs, which are only tested too:
- Each stage is run, and its result is handed on to the next.
- The options and the layout are read correctly, and wrong ones are refused. The proofs take both as
  they were read.
- The register is split into lines, and its blocks, nesting, fields and counts are checked. A sound
  one is accepted, and just the faults that `--ignore-counts` lets pass are warned of.
- Amounts are read and printed correctly. The proofs take both as right.
- The finished lines are printed with their endings. The report's text, the messages, the order of
  the warnings and the choice of exit code are right.

These are checked on every run, and the program panics if one is false:
- No record that's kept or added up skips a level of nesting.
- The register's own summaries, closers and census are gone before the new ones are made.
- A summary in the same block as its source always has a parent.
- Each rebuilt sum that's read for a comparison is an amount.

The tests compare the program with these slow, plain models:
- **The model of extracts** (src/extraction.tests) checks whole extracts of generated registers.
  They have canceled receipts and items, near-miss statuses, either encoding, omitted records, and
  records two levels under a receipt or a definition.
- **The model of reports** (src/comparison.tests) checks whole reports and the warnings of
  differences, on registers whose filed rows are missing, repeated, respelled, unreadable or
  omitted.
- **The model of missing parents** (src/command/missing_parents.tests) checks the warnings on
  registers that lack any of their summaries' parents.
- **The model of counts** (src/command/counts.tests) lists the faults in generated counts, both for
  the warnings and for the refusal.
- **The model of a large register** (test/large.py) checks extracts and reports of a million lines,
  with and without `--omit`.

On generated layouts, `--omit` is compared with deleting the lines by hand, and the warnings of
codes of no store are checked. Saving is tried with simulated kills, power cuts and disk failures.
The examples on this page are run by test/readme.py.

## Working on the program
`stet prove --thorough` proves the claims, and `stet test --thorough --scripts` runs all the tests.
[NOTES.md](NOTES.md) has the rules that a change has to keep.

src/main.stet reads and writes the files, src/extraction.stet joins the stages, and
src/warnings.stet has every warning, in order. A stage keeps the rules that its claims use in a file
that's named like src/selection_rules.stet, though a few small modules have theirs beside the code.
A rule whose name ends in `_by_rule` judges the function that has the rest of that name.
`stet prove --list-claims` lists the claims. The tests of the whole command are in src/main.tests
and src/command/.

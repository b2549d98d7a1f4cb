# store-extract

Extracts chosen stores from a pipe-delimited sales register in the style of Brazil's SPED files. The
result is a complete, smaller register. It has those stores' records, exactly the definitions that
they need, summaries worked out afresh, and a closing census of its own lines. With
`--compare`, it reports where the summaries that were filed differ from those.

Build it with `stet build`, which writes tmp/main. Then:

    tmp/main examples/december.txt --layout examples/chain.layout --store 001 --store 003

That prints what's in examples/december-001-003.txt. `--out FILE` saves it instead, whole or not at
all.

A register whose own line counts are wrong is refused, unless you pass `--ignore-counts`. Then each
fault is warned of, ahead of any other warning, in the words that would have refused it. Read them:
if a store's own line was lost, its receipts are given to the store above.

    store-extract: warning: december.txt:81: the census counts 3 of C010, but the register has 2

Records that belong to no store are copied as they are. If some store in the register isn't chosen,
there's a warning for each such code in the extract, in the layout's order:

    store-extract: warning: C400 belongs to no store, so it's copied as it is and may show other stores' figures

The layout may have forgotten an `under` or a `summarizes`. If it's right, `--omit CODE` leaves
those records out, as [described below](#leaving-out-the-chains-records). There's no such warning
for `0000`, openers, closers, the census, rebuilt summaries, or definitions and what's under them,
nor with `--compare`.

`--store` is matched byte for byte, so `São` typed in UTF-8 isn't a Latin-1 register's. If the
register has both `003` and `003 `, choosing just one is refused, even with `--ignore-counts`.
Choose both to get them as two stores. A record whose store is empty, or has only spaces or tabs, is
refused whichever stores are chosen.

The register or the layout may be a pipe, such as /dev/stdin. A pipe doesn't say which file it comes
from, so then `--out` has to be a new file or a device. Otherwise it replaces any file but an input.

| Exit code | Meaning |
|-|-|
| 1 | The register is damaged, lacks a chosen store, or has another store whose name differs from a chosen one's only by spaces or tabs at the ends. Nothing is written. |
| 2 | The options or the layout are wrong, a code can't be omitted, the output or standard error is one of the inputs, `--out` exists and an input is piped, or a file can't be read. Nothing is written. |
| 3 | The extract or the report couldn't be written. |
| 4 | `--compare` wrote its report, which has differences. |

The register is read once. Only the extract, the shared definitions, the chosen stores' and the
chain's filed summaries, and any report are held in memory. Two of 50 stores from a register of
810 MB took 4 seconds and 210 MB. All 50 took a minute and 3.8 GB, and so did comparing them.

## The register
Each line looks like `|C170|ARROZ|2|14,00|`. The first character of its code names its block. The
first line is `0000`, and block X runs from `X001` to `X990`, starting with block 0. Block 9 is the
census: `9001`, a `9900` for each code, `9990` and `9999`. Openers, closers and the census are built
in, and are always rewritten. Other lines keep their bytes, so Latin-1 and UTF-8 both work.

## The layout
A layout declares `0000` and every other record, with its rules on the lines below it. `#` starts a
comment. See [examples/chain.layout](examples/chain.layout).

| Line | Meaning |
|-|-|
| `record C100 has A B` | A record, and all of its fields after the code. |
| `record C170 under C100 has A B` | The same, for a record that belongs to the C100 above it. |
| `store FIELD` | This record, and all that's under it, belongs to the store that the field names. |
| `defines FIELD` | This is a definition with that key. It's kept, with all that's under it, only if it's needed. If it's under a store's record, it serves only that store. |
| `refers FIELD to 0200` | Unless it's empty, the field is the key of a 0200 that this record needs. |
| `canceled when FIELD is 02 03` | With one of these values, the record and all that's under it add nothing to any sum. A status has only letters, accented ones too, and digits, and can't be `not` in any mix of capitals. |
| `summarizes C170 as COLUMN...` | These records are discarded, and rebuilt from the extract's C170 records, with a row for each group. |

In matching a status, spaces and tabs at its ends are ignored, and two that are all digits are
compared by value, however long. So `2` and `002` match `02`, but `20` doesn't, and an empty or
blank status matches nothing. The line keeps its bytes.

A summary has one column for each of its fields:

| Column | Meaning |
|-|-|
| `CFOP` or `C100.OPERATION` | Group by this field of the source, or of a record that the source is under. |
| `number(RATE)` | The same, but by value, so that `7` and `7,00` are one group. |
| `sum(TAX)` | Add up this field of the source. |
| `""` or `"0,00"` | Write this text, which can't have spaces. It has to be ASCII, since a register doesn't say what its encoding is. |

A summary covers the sources that are under its own parent. If it's in a different block from its
source, it covers its store's records, or all the chosen stores' if it belongs to no store.

If there are uncanceled sources but no parent record for their rows, or no such block, the summary
leaves them out. The extract is still written and the exit code is 0, but standard error has a line
for each such summary and store, or just one for a summary of no store:

    store-extract: warning: store "003" has no E010, so E110 leaves out its C170 records

## Leaving out the chain's records
    tmp/main examples/december.txt --layout examples/chain.layout --store 001 --omit E200

`--omit CODE` leaves out every record with that code, and all that's under it. It can be repeated,
and is matched byte for byte. The layout has to declare the code, but the register needn't use it.
Omitted lines are still checked for their nesting and fields, and count toward the register's own
totals. The extract's closers and census count what's left, and it has only the definitions that
what's left needs.

A summary that's omitted, or is under an omitted record, isn't written, compared or warned of. One
whose source is omitted stays, with nothing to add up, so you may want to omit it too.

These can't be omitted. The exit code is 2, the message names the code, and nothing is written.
- `0000`, an opener, a closer, a census line, or a code that the layout doesn't declare.
- A record that names a store, or is under one.
- A record that a chosen store's record is under.
- A definition that the extract needs, or a record that it's under.

The last two depend on the register and on the stores that you choose.

## Comparing with what was filed
    tmp/main examples/december.txt --layout examples/chain.layout --compare

That writes a report in place of the extract, with the same line endings and the same care over
`--out`. It covers the stores that you choose, or every store if there's no `--store`. With
`--omit`, it reports on the extract that the same options would write. The exit code is 0 if nothing
differs, and otherwise 4. Whatever refuses the extract refuses the report, and ignored counts and
missing parents are still warned of. The report has this heading, a line for each sum that differs,
and a last line that counts those, even if there are none. A report without it was cut off.

    |LINE|STORE|CODE|GROUP|FIELD|FILED|REBUILT|DIFFERENCE|PARENT|
    |40|003|C190|CFOP=5102 RATE=18,00|TAX|4,64|0,00|-4,64|C100|1||00|3001|05122026|25,80|
    |END|1|

| Column | Meaning |
|-|-|
| LINE, PARENT | The parent's line number in the register, and that line as it was filed, with all its fields. A summary that's under no record has its block's opener as its parent. |
| STORE | The parent's store, or empty for a summary of no store. |
| CODE, FIELD | The summary's code, and the sum's name in it. |
| GROUP | NAME=value for each of the summary's fields that isn't a sum. |
| FILED, REBUILT | The total of the group's filed rows, and what the extract says. A row that one side lacks counts as zeros. |
| DIFFERENCE | REBUILT less FILED. |

Rows are compared under each parent in the extract, canceled or not, and are matched by their columns
that aren't sums. A `number(...)` matches by value if it can be read. All else, fixed text too,
matches byte for byte. Sums are compared exactly, and filed totals and differences have no size
limit. A filed sum that isn't an amount, such as `14.00` or a single one above about 9.2 trillion,
always differs. FILED then has the group's first such text, and DIFFERENCE is empty.

Lines are ordered by LINE, then by the layout's order of summaries, then by group, and then by field.
Rebuilt groups come first, in the extract's order, and then the others as they were filed.

A summary that belongs to no store, but whose source does, was filed for the whole chain. It's
compared only when every store in the register is chosen. Otherwise `--compare` says so on standard
error, and that isn't a difference.

An ordinary extraction compares too. It writes the same extract and exits with 0, but after any other
warnings it gives one for each summary and store that has differences:

    store-extract: warning: C190 of store "003" differs from what was filed in 2 sums (see --compare)

## Limits
- Every word after `is` is a status, even `to`, `except` or `unless`, so there are no ranges or
  conditions. `is 02 to 05` doesn't cancel `03`.
- A status whose accent is typed as a separate character matches only one that's typed the same way,
  in UTF-8.
- Store `3` isn't `003`, and a no-break space is part of a name. Receipts under either are another
  store's.
- A failed run leaves an earlier `--out` file as it was, so check the exit code before you send it.
  The exception is a disk that fails at a save's very last step: the exit code is 3, but the whole
  new file is in place.
- The shell can write a run's output or messages into the register if it's piped in, with `--help`,
  or when the options are wrong. `cat register | tmp/main /dev/stdin ... >> register` adds to it, and
  so does `2>>`.

## What's proved, and what's tested
The program works in stages. Each rule below is proved of its own stage, for every input. The rules
about what's written apply to runs that aren't refused and don't panic.

| Stage | Proved | Only tested |
|-|-|-|
| Stores | No record of another store is kept. Every record of the chosen stores is kept, unchanged and in order, and so is each of the chain's that isn't omitted. After that, only summaries, definitions with what's under them, openers, closers and the census are added, dropped or rewritten. The run is refused if any store's name is empty or blank, if a store that wasn't chosen differs from a chosen one only by spaces or tabs at the ends, or if there's a record after 9999, even in a signature. | That every chosen store is in the register. |
| Records of no store | If a store wasn't chosen, a code is noted for a warning just when the extract has a record of it that isn't a chosen store's, a definition or under one, a summary, `0000` or an opener. If every store was chosen, none is. | That those warnings are printed, once each and in the layout's order, and not with `--compare`. |
| Omitting | The omitted codes are just those that you name and those under them. No record in the extract has one, not even a rebuilt summary. Omitting never costs the extract a chosen store's record or a definition that it needs. Before the register is read, just these codes are refused: one that the layout doesn't declare, `0000`, an opener, and one that names a store or is under one. | That an omitted summary isn't compared or warned of. |
| Sums | Each sum is exact, and has each of its group's uncanceled sources once. A source adds nothing if it has a canceling status, or is at any depth under a record that has one. Statuses match as described above, whatever their length. | That a status matches in both UTF-8 and Latin-1. |
| Summaries | Each parent gets one row for each of its own groups, with the sums in the right columns. It gets no others, except the row of zeros in a summary that groups by nothing and has nothing to add up. Sums are left out only if they have no parent, and then they're noted for a warning. | That every summary that isn't omitted is rebuilt, and that the warnings are printed. The text in a row's other columns, and the rows' order and place among their parent's other records. |
| Definitions | Just the definitions that are needed, directly or indirectly, are kept, each with all that's under it. Whatever the kept records refer to is defined exactly once. This stage refuses a run only if a needed definition is missing, omitted or repeated. | That the definitions that summaries need are counted as needed. That a record under a definition belongs to the nearest one above it. |
| Counts | The census lists each code once with its exact count, including its own lines. 9990 and 9999 are right. Each block ends in one closer that counts its lines, and each opener says whether its block is empty. | That a block never comes in two pieces. |
| Comparing | The filed rows that are kept are just the chosen stores' and the chain's, less any that are omitted. Given one parent's filed and rebuilt rows, each figure that differs is found once, and no other is. It comes with both exact totals, or with the first filed text that isn't an amount. A report's last line counts the lines between it and the first, and no other line starts like it. | That every summary is compared, unless it's omitted, or it covers the whole chain and a store wasn't chosen. Finding each parent's rows. Working out DIFFERENCE, ordering the report, and counting the differences for the warnings. |
| Files | Apart from what it prints, the program changes only the file that `--out` names. It does so only after it has read the register without a fault, and found that they're different files. If the register is refused or the output can't be written, the exit code isn't 0 or 4. | That a save is whole or absent, that `--out` isn't the layout, that no file is replaced when an input is piped, and that standard output and standard error aren't inputs. |

These are only tested too, and the rules above depend on them:
- **Joining the stages:** that each one is run, and that its result is handed on to the next.
- **Reading the options and the layout,** and refusing those that are wrong. The proofs take both as
  they were read.
- **Reading the register:** splitting it into lines, checking its blocks, nesting, fields and counts,
  accepting one that's sound, and warning of just the faults that `--ignore-counts` lets pass.
- **Reading and printing an amount.** The proofs take both as right.
- **What you see:** printing the finished lines with their endings, the report's text, the messages,
  and the choice of exit code.

These are checked on every run, and the program panics if one is false:
- No record that's kept or added up skips a level of nesting.
- The register's own summaries, closers and census are gone before the new ones are made.
- A summary in the same block as its source always has a parent.
- Each rebuilt sum that's read for a comparison is an amount.

The rules that the claims use are in src/selection.stet, src/extraction.stet, src/layout.stet,
src/report.stet and src/*_rules.stet. `stet prove --list-claims` lists the claims.

Whole extracts are compared with a plain model on generated registers, which have canceled receipts
and items, near-miss statuses, either encoding, and records two levels under a receipt or a
definition. A second model checks a register of a million lines, and a third the warnings, on
registers that lack any of their summaries' parents. A fourth checks whole reports and the warnings
of differences, on registers whose filed rows are missing, repeated, respelled or unreadable. All
but the third also omit records, and on generated layouts `--omit` is compared with deleting the
lines by hand. The warnings of codes of no store are checked on generated layouts too, and a fifth
model lists the faults in generated counts, both for the warnings and for the refusal. Saving is
tried with simulated kills, power cuts and disk failures.

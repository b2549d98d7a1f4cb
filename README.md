# store-extract

Extracts chosen stores from a pipe-delimited sales register in the style of Brazil's SPED files. The
result is a complete, smaller register. It has those stores' records, exactly the definitions that
they need, summaries worked out afresh, and a closing census of its own lines.

Build it with `stet build`, which writes tmp/main. Then:

    tmp/main examples/december.txt --layout examples/chain.layout --store 001 --store 003

That prints what's in examples/december-001-003.txt. `--out FILE` saves it instead, whole or not at
all. `--ignore-counts` accepts a register whose own line counts are wrong. The register may be a
pipe, such as /dev/stdin.

| Exit code | Meaning |
|-|-|
| 1 | The register is damaged, or lacks a chosen store. Nothing is written. |
| 2 | The options or the layout are wrong, or a file can't be read. Nothing is written. |
| 3 | The extract couldn't be written. |

The register is read once, and only the extract and the shared definitions are held in memory. Two
of 50 stores from a register of 830 MB took 4 seconds and 200 MB. All 50 took 40 seconds and 3.5 GB.

## The register
Each line looks like `|C170|ARROZ|2|14,00|`. The first character of its code names its block. The
first line is `0000`, and block X runs from `X001` to `X990`, starting with block 0. Block 9 is the
census: `9001`, a `9900` for each code, `9990` and `9999`. Openers, closers and the census are built
in, and are always rewritten. Other lines keep their bytes, so Latin-1 and UTF-8 both work.

## The layout
A layout declares `0000` and every other record, with its rules on the lines below it. `#` starts a
comment. See [examples/chain.layout](examples/chain.layout).

| Line | Meaning |
|-|-|
| `record C100 has A B` | A record, and all of its fields after the code. |
| `record C170 under C100 has A B` | The same, for a record that belongs to the C100 above it. |
| `store FIELD` | This record, and all that's under it, belongs to the store that the field names. |
| `defines FIELD` | This is a definition with that key. It's kept, with all that's under it, only if it's needed. If it's under a store's record, it serves only that store. |
| `refers FIELD to 0200` | Unless it's empty, the field is the key of a 0200 that this record needs. |
| `canceled when FIELD is 02 03` | With one of these values, the record and all that's under it add nothing to any sum. |
| `summarizes C170 as COLUMN...` | These records are discarded, and rebuilt from the extract's C170 records, with a row for each group. |

A summary has one column for each of its fields:

| Column | Meaning |
|-|-|
| `CFOP` or `C100.OPERATION` | Group by this field of the source, or of a record that the source is under. |
| `number(RATE)` | The same, but by value, so that `7` and `7,00` are one group. |
| `sum(TAX)` | Add up this field of the source. |
| `""` or `"0,00"` | Write this text, which can't have spaces. |

A summary covers the sources that are under its own parent. If it's in a different block from its
source, it covers its store's records, or all the chosen stores' if it belongs to no store.

## What's proved, and what's tested
Proved for every input:
- Given the codes of the extract's other lines, the census lists each code once with its exact
  count, including the census's own lines, and its two totals are right.
- Given which definitions the records and the other definitions refer to, the search finds all that
  are needed, directly or indirectly, and no others.
- Adding amounts to a group's sums is exact, and is refused only if a sum wouldn't fit.

Checked on every run: each reference in the extract has exactly one definition in the register.

Only tested: reading layouts, registers and amounts; choosing the stores' records; finding the
references and keeping the definitions' lines; grouping, and leaving canceled receipts out of the
sums; block totals; passing the right codes to the census and printing it; and saving. Whole
extracts are compared with a plain model on generated registers, and with a second model on one of a
million lines. Saving is tried with simulated kills, power cuts and disk failures.

# Notes

## Open questions
- **Which file format?** SPEC.md doesn't name one. The program takes the frame of Brazil's SPED files (0000, blocks from X001 to X990, and the census in block 9), and leaves every other record to the layout. No real register or official validator was at hand to try it on.
- **What does a layout look like?** SPEC.md doesn't say, so it's a small format of our own, which README.md describes.
- **What becomes of records that belong to no store,** such as the accountant's? They're copied as they are. So if one holds a total for the whole chain, and the layout doesn't call it a summary, the auditor sees the chain's figure.
- **Should a register whose own counts are wrong be extracted?** It may have lost lines, and an extract with fresh counts would hide that. So it's refused, unless the user passes `--ignore-counts`.

## Rules that must always hold
1. The extract has every record of the chosen stores, unchanged and in order, and no record of another store.
2. The extract has every definition that its records need, directly or indirectly, and no others.
3. Every summary is the exact sum of the extract's own records.
4. A canceled receipt stays listed, but adds nothing to any sum.
5. The closing census counts every line exactly, including its own.
6. A run that fails leaves no extract that looks complete, and no run changes the register.

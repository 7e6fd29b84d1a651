# Notes

## Open questions about the spec
There are none.

## Rules that must always hold
1. Sorting my copy, or moving its columns, changes nothing in the merged table or the conflicts. If
   all I did was sort it, header and all, it has no edits or is refused, unless a product's cell
   holds the key column's name.
2. If one of us deleted a row and the other changed it, we're always asked.
3. A cell that only I changed arrives with exactly my text, unless an answer deletes its row or
   column.
4. If we changed one cell in different ways, we're asked. Neither of us wins silently.
5. In a row that stays, a cell that nobody changed keeps its text, unless its column is missing
   from a copy.
6. Renaming a column doesn't lose the other person's edits to it.
7. An answer settles only the conflict that it was written for, and never one from a different
   original.
8. Running the command never overwrites one of the three tables, or an answer that I've filled in.
   One exception is an editor's save that lands just as the conflict file is written anew. The other
   is a conflict file that isn't UTF-8, and that I name as `--out` or `--changes`: as UTF-16, it
   isn't recognized.
9. With `--resaved`, a spreadsheet's reformatting of cells that I didn't touch changes nothing in
   the merged table or the conflicts, unless it has made two keys or two columns look the same.
   That doesn't cover a column or row that counts as new, as when a rename is missed or a key is
   corrected. Its cells arrive as they were saved.
10. The list of changes has each added row, deleted row and differing cell between the original and
    the merged table once, and nothing else.

In rules 2 to 5, any difference in a cell's exact text is a change. The exception is a copy that
`--resaved` names: its reformatting of the original's text isn't a change, and its reformatting of
the other person's text isn't a different one.

## Other rules
These are the ones that neither SPEC.md nor README.md gives.

### Reading and saving
- A table is refused if it repeats a column's name, or has a row with too few or too many cells. So
  is one with a quote in an unquoted cell, as in `5" nail`, or whose lines end in a lone CR.
- A copy is refused for a misplaced header if its key column has a new heading that's one of the
  original's keys, or in a resaved copy a reformatting of one, or if it has a new key that's the
  original's name for that column. For rule 1, so is one whose key column has a new heading, and
  that has a row with all of the original's headings in it, unless the original has such a row too.
- All three outputs have the original's separator, line ending and byte-order mark. The merged
  table's cells are quoted only where they need it.
- The merged table is written anew on every run, so edit it by hand only once it's finished. It's
  left as it was if the list of changes can't be saved.
- The tables may be pipes. `--out` and `--changes` may be `/dev/stdout` or `/dev/stderr`, even if
  that's a pipe. Any other pipe is refused, such as a named one or `>(cat)`. `--conflicts` has to be
  an ordinary file, in UTF-8.
- A file counts as a conflict file, which `--out` and `--changes` won't replace, if it has the
  headings `id`, `choice` and `custom`, and then a conflict's id. It needn't be filled in.
- If two outputs name one file that doesn't exist yet, the run is refused once the first is saved.
- With 20,000 rows and 365 columns beside the key, renaming every column, or editing one row or
  every cell, takes at most three times as long to merge as no edit, with or without `--resaved`.

### Matching columns
- A copy that has the key column's name is matched by that column. Otherwise exactly one column
  with a new name has to hold most of the keys, or the copy is refused.
- Headings count as swapped or passed along only if both columns of that name match others better,
  at least three different texts moved, and none stayed behind. A text that's under both headings
  has neither moved nor stayed. So if I swap the headings of two yes/no columns, your edit stays
  under the heading where you made it. If I rename the key column and give its name to new codes,
  I've replaced every row, so one that you deleted comes back under its new key.
- If two columns match an old one equally well, neither is its rename. Nor is an empty column.
- Only the rows that both tables have are compared, so it takes two such rows to recognize a rename,
  apart from the key column's.
- A copy's empty column with no name is the original's column with no name, unless that one is
  recognized under a new name. Emptying its cells is an ordinary edit.

### What counts as a change
- Filling in a new column changes a row, and filling in a new row changes a column. Renaming or just
  deleting a column doesn't change a row.
- If I delete one column and add another, I may have emptied its cells. So your deleting a row that
  had text in the old column is a conflict, even if the two are unrelated. So it is if the column
  had no name, since a spreadsheet may drop such a column once it's been emptied.
- A row or a column that both people added is merged as if its cells had been empty. Added columns
  are the same one only if they have the same name.

### The conflict file
- It's always written, even if it's only a header. It calls a column by its name in the original.
- If the conflicts have changed, it's written anew with the answers so far, but without any columns
  that the user added. Otherwise it's left alone.
- A choice may be in any case, and `custom` with no text empties the cell.
- An answer holds only with the same `--key`, and not at all if its file was written before ids
  covered the original. Editing other rows of a copy leaves it good.
- An answer that's unclear or stale stops the run before anything is written. So does a
  `--conflicts` file that holds something else, even one line with no conflict's id.

### A resaved copy
- A text is a *reformatting* of another only in README.md's three ways, and only in that direction:
  1. A number is an optional sign, digits, and optionally a decimal mark and digits. It also loses a
     mark with nothing left after it. A minus sign stays, even on a zero.
  2. A number is rounded only if it has no mark, and 12 digits or more once shortened. It's rounded
     half up, without trailing zeros. A negative one is rounded by its digits, away from zero.
  3. `true` or `false` may be in any case.
- Only the copy's own separator decides its mark, which is otherwise a point.
- Reformatting is also left out when renames are recognized, including the key column's. So a
  renamed column that matches two old ones equally well, once they're reformatted, is the rename of
  neither.
- A key stands for the original's key that it equals, or for one that the copy lacks and that it's a
  reformatting of. Keys that are still new are matched likewise with the other copy's new keys, and
  the outputs use the unreformatted one. If a key could stand for two, the refusal names them.
- The *rounded form* is just what rounding can give, so `1E+5` and `1.50E+12` aren't in it. A key of
  that form is refused unless the original has that very key. That's so even if only one of the
  original's keys rounds to it, since it could as well be a new product's.
- A merged cell gets at most one warning of lost digits, with the merged table's key and heading. A
  resaved copy's change gets it even if an answer chose that text. A `custom` answer gets it with
  either decimal mark, and with or without `--resaved`. A `custom` heading gets none.
- The summary's counts of rows leave reformatting out. Its count of reformatted cells, which may be
  0, includes keys, and leaves out what's only a reformatting of the other copy's text.
- A copy that isn't named as resaved gets one line that suggests it, if it has a changed cell or a
  new key that's a reformatting of the original's. That's part of the summary, so a run that's
  refused doesn't print it.

### The list of changes
- Lines follow the original's rows, and then the new ones in the merged table's order. Within a row
  they follow the merged table's columns, and have its headings. With no differences, there's only
  the header.
- A row that both added is by `both`, even if an answer chose one of its cells. So are two changes
  that agree through a resaved copy's reformatting.
- `by` is `answer` even if the answer named a side. An edit that stays because an answer kept its
  row or column is still by whoever made it.
- A disputed cell has no line while it has the original's text, whether it's open or answered so.

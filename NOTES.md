# Notes

## Open questions about the spec
There are none.

## Rules that must always hold
1. Sorting my copy, or moving its columns, changes nothing in the merged table or the conflicts.
2. If one of us deleted a row and the other changed it, we're always asked.
3. A cell that only I changed arrives with exactly my text, unless an answer deletes its row or
   column.
4. If we changed one cell in different ways, we're asked. Neither of us wins silently.
5. Renaming a column doesn't lose the other person's edits to it.
6. An answer settles only the conflict that it was written for.
7. Running the command never overwrites one of the three tables, or an answer that I've filled in.
   The one exception is an editor's save that lands just as the conflict file is written anew.

## Other rules
- While a conflict is open, the merged table has the original's text or name, and a row or column
  that only one person deleted stays. The exit code is 1 until then.
- The merged table has the original's order. New rows follow in the order of their keys, and new
  columns in the order of their names.
- Filling in a new column changes a row, so it conflicts with the other person's deleting that row.
  Renaming or just deleting a column doesn't change a row.
- If I delete one column and add another, your deleting a row that had text in the old column is a
  conflict, even if the two are unrelated. So it is if the column had no name, since emptying such a
  column looks like deleting it.
- Changing a row's key deletes that row and adds another.
- A row or a column that both people added is merged cell by cell, as if it had been empty. Added
  columns are the same one only if they have the same name.
- A deleted column conflicts with renaming it, editing it, or filling it in for a new row.
- A name that's in both the original and a copy means the same column, even if every cell differs.
  The exception is headings that were swapped or passed along: both columns of that name match
  others better, at least three different texts moved, and none stayed behind. A text that's under
  both headings has neither moved nor stayed.
- A reused heading isn't asked about. If I swap the headings of two yes/no columns, your edit stays
  under the heading where you made it. If I rename the key column and give its name to new codes,
  I've replaced every row, so one that you deleted comes back under its new key.
- If two columns match an old one equally well, neither is its rename. Nor is an empty column.
- A column with one text in all the rows that both tables have is never taken for a rename, since
  that could be chance. So it takes two such rows to recognize one, apart from the key column's.
- If we both rename a column that can't be recognized, each of us has added a column. So two
  different names give two columns, and no conflict.
- A copy that has the key column's name is matched by that column. Otherwise exactly one column
  with a new name has to hold most of the keys, or the copy is refused.
- A table is refused if it repeats a column's name, or has a row with too few or too many cells. So
  is one with a quote in an unquoted cell, as in `5" nail`, or whose lines end in a lone CR.
- Rows with only empty cells are left out, and so are empty columns with no name.
- The outputs have the original's separator, line ending and byte-order mark. The merged table's
  cells are quoted only where they need it.
- The conflict file is always written, even if it's only a header. It calls a column by its name in
  the original, and puts a ' before a text that a spreadsheet could run as a formula.
- Only its `id`, `choice` and `custom` columns are read. A choice may be in any case, and `custom`
  with no text empties the cell.
- If the conflicts have changed, the file is written anew with the answers so far, but without any
  columns that the user added. Otherwise it's left alone.
- An answer that's unclear, or whose conflict has changed or gone, stops the run before anything is
  written. So does a `--conflicts` file that holds something else, even one line with no
  conflict's id.
- `--conflicts` has to be an ordinary file. The tables and `--out` may be pipes.
- `--out` is refused if it's a conflict file, filled in or not. That's a file with the headings
  `id`, `choice` and `custom`, and then a conflict's id.
- The merged table is written anew on every run, so edit it by hand only once it's finished.

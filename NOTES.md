# Notes

## Open questions about the spec
There are none.

## Rules that must always hold
1. Sorting my copy, or moving its columns, changes nothing in the merged table or the conflicts. If
   all I did was sort it, header and all, it has no edits or is refused, unless a product's cell
   holds the key column's name.
2. If one of us deleted a row and the other changed it, we're always asked.
3. A cell that only I changed arrives with exactly my text, unless an answer deletes its row or
   column.
4. If we changed one cell in different ways, we're asked. Neither of us wins silently.
5. In a row that stays, a cell that nobody changed keeps its text, unless its column is missing
   from a copy.
6. Renaming a column doesn't lose the other person's edits to it.
7. An answer settles only the conflict that it was written for, and never one from a different
   original.
8. Running the command never overwrites one of the three tables, or an answer that I've filled in.
   One exception is an editor's save that lands just as the conflict file is written anew. The other
   is a conflict file that isn't UTF-8, and that I name as `--out` or `--changes`: as UTF-16, it
   isn't recognized.
9. With `--resaved`, a spreadsheet's reformatting of cells that I didn't touch changes nothing in
   the merged table or the conflicts, unless it has made two keys or two columns look the same.
   That doesn't cover a column or row that counts as new, as when a rename is missed or a key is
   corrected. Its cells arrive as they were saved.
10. The list of changes has each added row, deleted row and differing cell between the original and
    the merged table once, and nothing else.

In rules 2 to 5, any difference in a cell's exact text is a change. The exception is a copy that
`--resaved` names: its reformatting of the original's text isn't a change, and its reformatting of
the other person's text isn't a different one.

## Other rules
- While a conflict is open, the merged table has the original's text or name, and a row or column
  that only one person deleted stays. The exit code is 1 until then.
- The merged table has the original's order. New rows follow in the order of their keys, and new
  columns in the order of their names.
- Filling in a new column changes a row, so it conflicts with the other person's deleting that row.
  Renaming or just deleting a column doesn't change a row.
- If I delete one column and add another, your deleting a row that had text in the old column is a
  conflict, even if the two are unrelated. So it is if the column had no name, since a spreadsheet
  may drop such a column once it's been emptied.
- Changing a row's key deletes that row and adds another.
- A row or a column that both people added is merged cell by cell, as if it had been empty. Added
  columns are the same one only if they have the same name.
- A deleted column conflicts with renaming it, editing it, or filling it in for a new row.
- A name that's in both the original and a copy means the same column, even if every cell differs.
  The exception is headings that were swapped or passed along: both columns of that name match
  others better, at least three different texts moved, and none stayed behind. A text that's under
  both headings has neither moved nor stayed.
- A reused heading isn't asked about. If I swap the headings of two yes/no columns, your edit stays
  under the heading where you made it. If I rename the key column and give its name to new codes,
  I've replaced every row, so one that you deleted comes back under its new key.
- If two columns match an old one equally well, neither is its rename. Nor is an empty column.
- A column with one text in all the rows that both tables have is never taken for a rename, since
  that could be chance. So it takes two such rows to recognize one, apart from the key column's.
- If we both rename a column that can't be recognized, each of us has added a column. So two
  different names give two columns, and no conflict.
- A copy that has the key column's name is matched by that column. Otherwise exactly one column
  with a new name has to hold most of the keys, or the copy is refused.
- A copy is refused for a misplaced header if its key column has a new heading that's one of the
  original's keys, or in a resaved copy a reformatting of one, or if it has a new key that's the
  original's name for that column. For rule 1, so is one whose key column has a new heading, and
  that has a row with all of the original's headings in it, unless the original has such a row too.
- A table is refused if it repeats a column's name, or has a row with too few or too many cells. So
  is one with a quote in an unquoted cell, as in `5" nail`, or whose lines end in a lone CR.
- Rows with only empty cells are left out, and so are empty columns with no name. But a copy that
  still has a column with no name has kept the original's, even if it's empty there, unless that
  column is recognized under a new name. Emptying its cells is an ordinary edit.
- The outputs have the original's separator, line ending and byte-order mark. The merged table's
  cells are quoted only where they need it.
- The conflict file is always written, even if it's only a header. It calls a column by its name in
  the original, and puts a ' before a text that a spreadsheet could run as a formula.
- Only its `id`, `choice` and `custom` columns are read. A choice may be in any case, and `custom`
  with no text empties the cell.
- If the conflicts have changed, the file is written anew with the answers so far, but without any
  columns that the user added. Otherwise it's left alone.
- Each merged cell whose `custom` answer has the rounded form, with either decimal mark, gets one
  warning of lost digits, with or without `--resaved`. A `custom` heading gets none.
- An answer holds only for an original with the same headings and rows, in any order, and the same
  `--key`. Otherwise its conflict has gone, as have all those in a file that was written before ids
  covered the original. Editing other rows of a copy leaves an answer good.
- An answer that's unclear, or whose conflict has changed or gone, stops the run before anything is
  written. So does a `--conflicts` file that holds something else, even one line with no
  conflict's id.
- `--conflicts` has to be an ordinary file. It's refused if it isn't UTF-8.
- The tables may be pipes. `--out` and `--changes` may be `/dev/stdout` or `/dev/stderr`, even if
  that's a pipe. Any other pipe is refused, such as a named one or `>(cat)`.
- `--out` is refused if it's a conflict file, filled in or not. That's a file with the headings
  `id`, `choice` and `custom`, and then a conflict's id.
- With 20,000 rows and 365 columns beside the key, renaming every column, or editing one row or
  every cell, takes at most three times as long to merge as no edit, with or without `--resaved`.
- The merged table is written anew on every run, so edit it by hand only once it's finished.

## Rules for a resaved copy
- A text is a *reformatting* of another in only these ways, and only in this direction:
  1. Shortened. A number (an optional sign, digits, and optionally a decimal mark and digits) loses
     any plus sign, all needless zeros, and a mark with nothing left after it. A minus sign stays,
     even on a zero.
  2. Rounded. A number with no mark, and 12 digits or more once shortened, is rounded half up to six
     figures, without trailing zeros. A negative one is rounded by its digits, away from zero.
  3. `true` or `false`, in any case, becomes `TRUE` or `FALSE`.
- The mark is a point, but a comma if the copy is separated by semicolons, whatever the other two
  tables use. Headings are compared exactly.
- The *rounded form* is just what that rounding can give, so `1E+5` and `1.50E+12` aren't in it.
- A cell that's a reformatting of the original's counts as having the original's text, also when
  renames are recognized, including the key column's. So a renamed column that matches two old ones
  equally well, once they're reformatted, is the rename of neither.
- A key stands for the original's key that it equals, or for one that the copy lacks and that it's a
  reformatting of. Keys that are still new are matched likewise with the other copy's new keys. Both
  outputs use the unreformatted key.
- The copy is refused if a key could stand for two, which are named, or if it has a key of the
  rounded form that the original lacks. That's so even if only one of the original's keys rounds to
  it, since it could as well be a new product's.
- If both changed a cell, and this copy's text is a reformatting of the other's, they agree, and the
  other's text is used.
- Each cell in which this copy's change reaches the merged table in the rounded form gets one
  warning, even if an answer chose it. The warning has the merged table's key and heading.
- The summary's counts of rows leave reformatting out. Its count of reformatted cells, which may be
  0, includes keys, and leaves out what's only a reformatting of the other copy's text.
- A copy that isn't named as resaved gets one line that suggests it, if it has a changed cell or a
  new key that's a reformatting of the original's. That's part of the summary, so a run that's
  refused doesn't print it.

## Rules for the list of changes
- `--changes` is written anew whenever the merged table is, even with conflicts open. It's saved
  just before the merged table, which is left as it was if the list can't be saved.
- A row that's in only one of the two tables has one line, `added` or `deleted`, with just its key
  and who did it. So a row that both added is by `both`, even if an answer chose one of its cells.
- A row that's in both has a `changed` line for each cell that differs, under the merged table's
  heading. A new column's cells count as having been empty. Renaming or deleting a column gives no
  line.
- `by` is `answer` if an answer chose the cell's text or deleted the row, even by naming a side.
  An edit that stays because an answer kept its row or column is still by whoever made it.
- Otherwise it's `ours`, `theirs`, or `both` if both made that change or added that key. Two changes
  that agree through a resaved copy's reformatting are by `both`.
- A disputed cell has no line while it has the original's text, whether it's open or answered so.
- Lines follow the original's rows, and then the new ones in the merged table's order. Within a row
  they follow the merged table's columns. With no differences, there's only the header.
- The list has the original's separator, line ending and byte-order mark, and unreformatted keys.
  Like the conflict file, it puts a ' before a text that a spreadsheet could run as a formula.
- `--changes` is refused if it's one of the three tables, `--out`, or any conflict file. If two
  outputs name one file that doesn't exist yet, the run is refused once the first has been saved.

# Notes

## Open questions about the spec
- **What does the merged table hold while a conflict is open?** For now, the original's text or
  name, and a row or column that only one person deleted stays. The exit code is 1 until then.
- **Does filling in a new column change a row?** For now it does, so it conflicts with the other
  person's deleting that row. Renaming or deleting a column doesn't change a row.
- **Whose order does the merged table have?** For now the original's, since sorting isn't an edit.
  New rows follow in the order of their keys, and new columns in the order of their names.

## Rules that must always hold
1. Sorting my copy, or moving its columns, changes nothing in the merged table or the conflicts.
2. If one of us deleted a row and the other changed it, we're always asked.
3. A cell that only I changed arrives with exactly my text, unless an answer deletes its row or
   column.
4. If we changed one cell in different ways, we're asked. Neither of us wins silently.
5. Renaming a column doesn't lose the other person's edits to it.
6. An answer settles only the conflict that it was written for.
7. Running the command never overwrites one of the three tables, or an answer that I've filled in.

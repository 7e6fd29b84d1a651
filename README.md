# tablemerge

Merges two edited copies of a CSV file, cell by cell. It follows rows by a key column, recognizes
renamed columns from their contents, and asks about the changes that collide.

## Try it
`stet build` writes the program to tmp/main. In example/, Ann and Bob each edited a product list.

    tmp/main example/original.csv example/ann.csv example/bob.csv \
      --key sku --out tmp/merged.csv --conflicts tmp/conflicts.csv

The first copy is called *ours*, and the second *theirs*. The command says what each did, such as
Ann's renaming "price", and writes both files. The conflict file has two lines, shortened here:

| conflict | key | column | original | ours | theirs | choice | custom |
|-|-|-|-|-|-|-|-|
| cell changed by both | A1 | price | 1.20 | 1.25 | 1.30 | | |
| row deleted and changed | D4 | | | (deleted) | price: 7.90 -> 8.40 | | |

Fill in `choice` with a spreadsheet or an editor, and **run the same command again**. You can
answer a few at a time. With `theirs` and `delete`, tmp/merged.csv is finished:

    sku,name,unit price
    A1,Pen,1.30
    B2,"Ink, black",4.00
    C3,Notepad,2.75
    E5,Eraser,0.80

| Conflict | Choices | Until it's answered |
|-|-|-|
| Both changed a cell, or renamed a column, differently, or a new name is taken | `ours`, `theirs`, `original`, or `custom` with your text in the `custom` column | The original's text stays |
| One deleted a row or a column, and the other changed it | `keep` or `delete`. `ours` or `theirs` does what that side did | It stays, with the changes |

A spreadsheet may round a long number that you type in `custom`, as to `4.00638E+12`. That text is
merged as it stands, with a warning that it has "lost digits".

An answer is refused once its conflict has changed, or if the original's headings or rows have,
apart from their order. So start each new merge with a new conflict file.

The exit code is 0 when the merge is finished, 1 while conflicts are open, and 2 for an error.

## Listing what changed
Add `--changes tmp/changes.csv` to save a list of how the merged table differs from the original,
and whose change each is. For the finished example above, that's:

    change,key,column,original,merged,by
    changed,A1,unit price,1.20,1.30,answer
    changed,B2,name,Ink,"Ink, black",theirs
    changed,C3,unit price,2.50,2.75,theirs
    deleted,D4,,,,answer
    added,E5,,,,ours

`by` is `ours`, `theirs`, `both`, or `answer` if an answer chose the cell's text or deleted the row.
A text that a spreadsheet could run as a formula has a ' before it. Before you sign a list off:
- **Check that the merge is finished.** The list is written anew whenever the merged table is, even
  with conflicts open, and it doesn't show them. After exit code 2, the two may not match.
- **Read the summary too.** Renaming or deleting a column gives no line. A new column's cells are
  listed as having been empty, and a new row's cells aren't listed.

## The tables
- They're UTF-8 with a header, and every row has a key of its own. `--key` is the original's name
  for that column.
- The header must be the first line. A copy is refused if its key column is headed by one of the
  original's keys, or has the original's heading as a new key, as after a sort or below a title.
  That check misses a copy that has lost its header and begins with a new product. It can also miss
  a title if you renamed the key column, or a product's key is that column's name. The first line
  then passes for new headings, so check the renames that the command lists.
- Cells and keys are compared as exact text, so `1.5` isn't `1.50`, unless you pass `--resaved`.
- Each header shows whether its file uses commas, semicolons, tabs or bars. If one has two of
  those, say which with `--separator semicolon`.
- A column with a new name is an old one if about half of its cells or more are the same, beyond
  what chance explains, so one that says "yes" in every row never is. Otherwise it's a deletion and
  an addition, and the other person's edits to it are a conflict. To mend a missed rename, put the
  old heading back in that copy. To rule out a wrong one, pass `--not-renamed OLD_NAME`.
- A heading that's still in a copy means the same column, unless the contents clearly show that
  headings were swapped. If you reuse a heading, check the renames that the command lists.

Everything is held in memory. 100,000 rows of 10 columns take about 2 seconds and 240 MB, and a
million take about 30 seconds and 2.3 GB. Listing their changes adds up to 5 seconds and 200 MB, if
every cell differs. 20,000 rows of 366 columns take about 3 seconds, and up to twice that if every
column was renamed or rewritten. With thousands of columns, the time to compare them grows with the
square of their number. NOTES.md has the finer rules.

## If a copy went through a spreadsheet
A spreadsheet rewrites cells that nobody touched. Add `--resaved ours`, `--resaved theirs` or both
to keep that out of the merge. The command suggests it if a copy looks reformatted.

    tmp/main original.csv ann.csv bob.csv --key sku --out merged.csv --conflicts conflicts.csv \
      --resaved theirs

In that copy, these count as the original's text, in cells and in keys:

| Reformatting | Original | Saved as |
|-|-|-|
| A number loses its plus sign and all needless zeros | `007`, `0.50`, `4.00` | `7`, `0.5`, `4` |
| A whole number of 12 digits or more is rounded to six figures | `4006381333931` | `4.00638E+12` |
| True or false is put in capitals | `true`, `False` | `TRUE`, `FALSE` |

The decimal mark is a comma if the copy is separated by semicolons. If you both made the same edit,
and one was reformatted, the other's text is used. The summary has a line such as
`theirs (bob.csv) had 15 cells reformatted`.

It has limits:
- **Dates aren't recognized.** A rewritten date is an edit, and so is `7` to `007`, or `1.200` to
  `1.20`.
- **A deliberate edit that looks just like reformatting is left out,** such as `007` to `7`.
- **So is one that rounding hides.** If you change `4006381333931` to `4006381333948`, the file has
  `4.00638E+12` either way. If a rounded change does reach the merged table, you get a warning that
  it has "lost digits", and have to type them again. That doesn't affect the exit code.
- **The copy is refused if a key is in doubt:** if `7` could be `007` or `07`, or if a key was
  rounded. Put those keys back, and have the spreadsheet treat that column as text.

## What's proved, and what's tested
The proofs are about runs that don't crash. They rest on these, which are only tested:
- **That a valid file or answer is accepted.**
- **Which texts count as reformatted or rounded.** Below, a resaved copy's reformatting of the
  original's text isn't a change.
- **Which column is which, if its heading or contents changed.** That includes finding a renamed key
  column, and so matching that copy's rows. Check the renames in the summary.

A column whose rename was missed counts as deleted. Its old text can then be lost, even from a row
that you keep. A row with a changed key counts as deleted too. What takes the place of such a column
or row is new, so it arrives with any reformatting. REVIEWS.md has examples.

**Reading and writing**
- The merge is of the three files that you named, and every cell is read with exactly its text.
  Only empty rows, and empty columns with no name, are left out. The first row with any text is
  taken as the header, whatever it holds. Guessing the separator is only tested.
- What's saved to `--out` is CSV that reads back as exactly the merged rows.
- No output is written without a check that it isn't one of the three tables. `--out` and
  `--changes` are also checked not to be each other, or a conflict file. Recognizing another run's
  conflict file is only tested, and one that was saved as UTF-16 isn't recognized.

**Matching rows and columns**
- Rows are matched by key alone. No row is missed or matched twice, and no column is left out of
  the comparison.
- A resaved copy's key is matched with the original's key that it stands for, as `7` may for `007`.
  Failing that, it's matched with the other copy's. The copy is refused if a key could stand for
  two, or if it has a rounded key that the original lacks.
- A named column that kept its name and contents is matched with itself, wherever it has moved.
- A copy that has an empty column with no name hasn't deleted the original's column with no name.
  That no other column counts as deleted while the copy has its heading is only tested, if its
  contents changed.
- A copy that was only reordered or resaved, with its header still on top, has no edits. For a copy
  that was also edited, it's only tested that reordering or resaving it makes no difference.
- A copy that's read with one of the original's rows as its header, and the original's header as a
  row, is refused, unless a product's cell holds the key column's name. Noticing a missing header or
  a title is only tested.
- The merged table has the original's order, and then what's new in sorted order.
- A copy that isn't named by `--resaved` has its keys matched, and its changes found, by exact text.

**Merging, given how the columns were matched**
- A row is a conflict exactly when one side deleted it, and the other changed it or may have emptied
  a cell. "May have" means that the row had text in a column that their copy lacks, and either that
  column had no name or they added another.
- A cell is a conflict exactly when both changed it differently. If a resaved copy's text is just a
  reformatting of the other's, they agree, and the other's is used.
- Deleting a column is a conflict exactly when the other side changed or renamed it.
- In the rows and columns that stay, a cell that only one side changed has exactly that text, and
  one that nobody changed has the original's. An edit's row or column goes only if an answer
  deletes it.
- A column that stays has the name that it was renamed to, unless you're asked about that name.
  That you're asked only when there are two new names, or the name is taken, is only tested.
- Each rounded change of a resaved copy that reaches the merged table is found, and so is each cell
  with a rounded `custom` answer. Printing their warnings, and no others, is only tested, as are the
  summary's counts and its suggesting `--resaved`.
- The merged table never has two columns of one name, which is checked on every run.

**Deleted rows, however the columns were matched**
- If one of you deleted a row, and the other put a new text in it, you're asked.
- You're also asked if one of its texts is gone, unless the other person deleted that named column
  and added none. Moving text within the row, or emptying one of two equal cells, is only sure to be
  seen if the columns were matched correctly.

**Conflicts and answers**
- A merge exits with 0 only once the merged table is saved and every conflict has a filled-in line.
  It says "is finished" only then too. If it gets that far with a conflict open, it exits with 1.
- An answer goes only to the conflict that has its line's id, and does what the table above says.
  No filled-in line is passed over. That an id changes whenever its dispute or the original does
  rests on a 64-bit hash, and is only tested.
- After a run that exits with 0 or 1, the conflict file has a line for every conflict, and every
  answer that was read from it. When it's written anew, that's checked by reading the new text back
  first. That a line shows the right key, column and texts is only tested.
- The conflict file is replaced only if it still holds what was read, and each of its lines has an
  id. Recognizing an id is only tested. An editor takes no lock, so a save in the instant between
  that comparison and the replacement can still be lost.

**The list of changes, given how the columns were matched**
- It has one line for each added or deleted row. In the other rows, it has one for each cell of the
  merged table that differs from the original. It has no other lines.
- The lines follow the original's rows and then the new ones. Within a row, they follow the merged
  table's columns.
- A line says `answer` exactly when an answer chose that cell's text or deleted that row. Any other
  line names just the side or sides that made the change.
- What's saved to `--changes` reads back as those lines, with their exact keys, headings and texts,
  once each ' that guards against a formula is taken off. Where those go, the line ending and the
  byte-order mark are only tested.
- With `--changes`, the merged table is only saved after its list has been.

Saving through a crash, and two runs at once, are only tested. The tests also compare generated
merges with a separate model, and run large ones through the built program. test/wide.py checks that
an edited table of 366 columns takes at most three times as long as an unedited one, and
slow/wide.sh does that with 20,000 rows.

# tablemerge

This command merges two edited copies of a CSV file, cell by cell. Use it when two people took
copies of one table, such as a product list, and each sorted it, edited cells and added rows. It
follows rows by a key column, and recognizes renamed columns from their contents. It combines the
changes that don't collide, and asks you about those that do.

Before you rely on a merge, read [the limits](#limits) and [what's only tested](#whats-only-tested).

## Merging two copies
In example/, Ann and Bob each edited a product list. From the top of the project, build the program
and merge their copies:

    stet build
    tmp/main example/original.csv example/ann.csv example/bob.csv \
      --key sku --out tmp/merged.csv --conflicts tmp/conflicts.csv

The first copy is called *ours*, and the second *theirs*. The command prints a summary of what each
did, such as Ann's renaming "price", and writes both files. The conflict file has two lines, which
are shown here without their `id` and `options` columns:

| conflict | key | column | original | ours | theirs | choice | custom |
|-|-|-|-|-|-|-|-|
| cell changed by both | A1 | price | 1.20 | 1.25 | 1.30 | | |
| row deleted and changed | D4 | | | (deleted) | price: 7.90 -> 8.40 | | |

Fill in `choice` with a spreadsheet or an editor, and **run the same command again**. You can
answer a few at a time. With `theirs` and `delete`, tmp/merged.csv is finished:

    sku,name,unit price
    A1,Pen,1.30
    B2,"Ink, black",4.00
    C3,Notepad,2.75
    E5,Eraser,0.80

| Conflict | Choices | Until it's answered |
|-|-|-|
| Both changed a cell, or renamed a column, differently, or a new name is taken | `ours`, `theirs`, `original`, or `custom` with your text in the `custom` column | The original's text stays |
| One deleted a row or a column, and the other changed it | `keep` or `delete`. `ours` or `theirs` does what that side did | It stays, with the changes |

An answer is refused once its conflict has changed, or if the original's headings or rows have,
apart from their order. So start each new merge with a new conflict file.

The exit code is 0 when the merge is finished, 1 while conflicts are open, and 2 for an error.

### What the tables need
- Each table is UTF-8, has its header on the first line, and gives every row a key of its own.
  `--key` is the original's name for that column.
- Each header shows whether its file uses commas, semicolons, tabs or bars. If one has two of
  those, say which with `--separator semicolon`.
- Cells and keys are compared as exact text, so `1.5` isn't `1.50`, unless you pass `--resaved`.
- A column with a new name is an old one if about half of its cells or more are the same, beyond
  what chance explains. Otherwise it's a deletion and an addition. To mend a missed rename, put the
  old heading back in that copy. To rule out a wrong one, pass `--not-renamed OLD_NAME`.

## Listing what changed
Add `--changes` to save a list of how the merged table differs from the original, and whose change
each is:

    tmp/main example/original.csv example/ann.csv example/bob.csv \
      --key sku --out tmp/merged.csv --conflicts tmp/conflicts.csv --changes tmp/changes.csv

With the two answers above, the list is:

    change,key,column,original,merged,by
    changed,A1,unit price,1.20,1.30,answer
    changed,B2,name,Ink,"Ink, black",theirs
    changed,C3,unit price,2.50,2.75,theirs
    deleted,D4,,,,answer
    added,E5,,,,ours

`by` is `ours`, `theirs`, `both`, or `answer` if an answer chose the cell's text or deleted the row.
There are two things to do before you sign a list off:
- **Check that the merge is finished.** The list is written anew whenever the merged table is, even
  with conflicts open, and it doesn't show them. After exit code 2, or a run that was stopped, the
  two may not match.
- **Read the summary too.** Renaming or deleting a column gives no line, and nor does swapping two
  headings. A new column's cells are listed as having been empty, and a new row's aren't listed.

## If a copy went through a spreadsheet
A spreadsheet rewrites cells that nobody touched. Add `--resaved ours`, `--resaved theirs` or both
to keep that out of the merge. The command suggests it if a copy looks reformatted. Cleo changed one
name, and her spreadsheet shortened all four prices:

    tmp/main example/original.csv example/ann.csv example/cleo.csv \
      --key sku --out tmp/merged-cleo.csv --conflicts tmp/conflicts-cleo.csv --resaved theirs

That merge has no conflicts, and the summary says that her copy `had 4 cells reformatted`. In a
resaved copy, these count as the original's text, in cells and in keys:

| Reformatting | Original | Saved as |
|-|-|-|
| A number loses its plus sign and all needless zeros | `007`, `0.50`, `4.00` | `7`, `0.5`, `4` |
| A whole number of 12 digits or more is rounded to six figures | `4006381333931` | `4.00638E+12` |
| True or false is put in capitals | `true`, `False` | `TRUE`, `FALSE` |

The decimal mark is a comma if the copy is separated by semicolons. If you both made the same edit,
and one was reformatted, the other's text is used.

If a rounded change reaches the merged table, you get a warning that it has "lost digits", and have
to type them again. You get the same warning if a spreadsheet rounds a cell's `custom` answer. The
text is merged as it stands, and the exit code doesn't change.

## Limits
Most of these end with exit code 0, so read the summary, and check the renames that it lists.

### Columns
- **An unrelated column can pass for a rename.** One matching cell is enough if the two columns are
  otherwise empty. With `--resaved`, so are long numbers that round alike, such as one maker's
  barcodes. The old column's cells, or the other person's edits, then land under the new heading.
- **Another column can pass for a renamed key column** if it holds most of the keys, as a rank from
  1 to 3 does for the keys 1 to 3. Rows are then matched by the wrong column.
- **A rename can be missed,** and always is if the column has one text in every row. The other
  person's edits to it are then a conflict. Its text can be lost from a row that you keep, and the
  other person's deleting it doesn't remove it. If you both rename it, you get two columns, or with
  the same name, a cell that one of you emptied is filled again.
- **A reused heading isn't asked about.** A heading that's still in a copy means the same column,
  unless the contents clearly show that headings were swapped.

### Rows
- **Changing a key deletes one row and adds another.** So the product stays, unasked, if the other
  person deleted it, and is there twice if they gave it a different key.
- **Two new rows with one key are merged cell by cell,** even if they're different products. You're
  asked only about the cells that you both filled in differently.
- **A copy that was cut short isn't noticed** if its last line still has all its cells. The last
  cell counts as edited, and the later rows as deleted.
- **A misplaced header isn't always noticed.** A copy is refused if its header was sorted in among
  the rows, or is below a title. That misses a copy that has lost its header and begins with a new
  product. It can also miss a title if you renamed the key column, or a product's key is that
  column's name. The first line then passes for new headings.

### Resaved copies
- **Other rewriting counts as an edit.** That includes a date, `7` to `007`, `1.200` to `1.20`,
  `1.20` to `1,2` in a copy that came back with semicolons, and the heading `2026.10` to `2026.1`.
- **A deliberate edit that looks just like reformatting is left out,** such as `007` to `7`.
- **So is one that rounding hides.** If you change `4006381333931` to `4006381333948`, the file has
  `4.00638E+12` either way. The other person's deleting that row then isn't asked about.
- **A row or a column that counts as new arrives with its reformatting,** as after a changed key or
  a missed rename. Without `--resaved`, a column that was renamed and reformatted can count as new,
  and then doesn't make the command suggest the option.
- **The copy is refused if a key is in doubt,** as when `7` could be `007` or `07`, or a key was
  rounded. Put those keys back, and have the spreadsheet treat that column as text.
- **A renamed key column isn't found if reformatting makes a second renamed column hold the keys.**
  The refusal says only "there's no column". Put the key column's old heading back.

### Answers
- **Only `id`, `choice` and `custom` are read.** If you correct the text under `ours` and choose
  `ours`, the correction is ignored. Use `custom` for that.
- **The conflict file and the list put a ' before anything that could run as a formula,** even
  inside a text, so `a,@b` is shown as `a,'@b`. If you copy such a ' into `custom`, it's merged.
- **Stale answers are named one run at a time.** So add `--resaved` before you start answering.
- **Two disputed headings may have to be answered together,** if one answer alone would give two
  columns the same name.
- **Answers can be lost in two ways.** One is to save the conflict file just as a run writes it
  anew. The other is to save it as UTF-16, and then name it as `--out` or `--changes`.

### Size
Everything is held in memory. 100,000 rows of 10 columns take about 2 seconds and 240 MB, and a
million take about 30 seconds and 2.3 GB. Listing their changes adds up to 5 seconds and 200 MB, if
every cell differs. 20,000 rows of 366 columns take about 3 seconds, and up to twice that if every
column was renamed or rewritten. With thousands of columns, the time to compare them grows with the
square of their number.

NOTES.md has the finer rules.

## What's only tested
These are checked on examples and on generated tables, and aren't proved. The proofs below rest on
the first three.
1. **Which column is which, if its heading or contents changed.** That includes finding a renamed
   key column, not deleting a column whose heading is still there, and that it makes no difference
   to reorder or resave a copy that was also edited.
2. **Which texts count as reformatted or rounded.**
3. **That a valid file or answer is accepted,** and that the program doesn't crash.
4. **Guessing the separator, and noticing a missing header or a title.**
5. **Asking the right question.** That covers the key, column and texts that a line of the conflict
   file shows, and asking about a column's name only if it has two new ones or the name is taken.
6. **Ids.** That an id changes whenever its dispute or the original does rests on a 64-bit hash.
   Recognizing an id, and so another run's conflict file, is only tested too.
7. **What's printed,** which is the summary, its suggesting `--resaved`, and the warnings.
8. **The outputs' line ending and byte-order mark,** and where a ' guards against a formula.
9. **Saving through a crash, and two runs at once.**
10. **Speed.** test/wide.py checks that an edited table of 366 columns takes at most three times as
    long as an unedited one, and slow/wide.sh does that with 20,000 rows.

The tests also compare generated merges with a separate model, and run large ones through the built
program. `stet test --scripts` runs the tests, and `stet prove` checks the proofs.

## What's proved
The proofs are about runs that don't crash. Below, any difference in a cell's exact text is a
change, apart from the reformatting in a copy that `--resaved` names.

**Reading and saving.** Every cell of the three files that you named is read with exactly its text.
Only empty rows, and empty columns with no name, are left out. What's saved to `--out` reads back as
exactly the merged rows. Every output is first checked not to be one of the three tables, and
`--out` and `--changes` not to be each other or a conflict file. The conflict file is replaced only
if each of its lines has an id, and it still held what was read when it was last looked at.

**Matching.** Rows are matched by key alone, and none is missed or matched twice. A resaved copy's
key is matched with the one that it stands for, or the copy is refused. No column is left out, and a
named one that kept its name and contents is matched with itself. A copy that still has an empty
column with no name hasn't deleted the original's. The merged table has the original's order, and
then the new rows by key and the new columns by name.

**Sorting.** A copy that was only reordered or resaved, with its header still on top, has no edits.
One that's read with a product as its header, and the header as a row, is refused, unless a
product's cell holds the key column's name.

**Merging, given how the columns were matched.** A cell is a conflict exactly when both changed it
differently. A deleted column is one exactly when the other person changed or renamed it. A deleted
row is one exactly when they changed it, or may have emptied one of its cells, in the cases that
NOTES.md gives. In the rows and columns that stay, a cell that one person changed has exactly that
text, and one that nobody changed has the original's. An edit's row or column goes only if an answer
deletes it. A renamed column has its new name, unless you're asked about it. Every merged cell that
has a resaved copy's rounded change, or a rounded `custom` answer, is found.

**Deleted rows, however the columns were matched.** If one of you deleted a row, and the other put a
text in it that it didn't have, you're asked. You're also asked if one of its texts is gone, unless
the other person deleted that named column and added none. That doesn't cover moving text within the
row, or emptying one of two equal cells.

**Answers.** An answer goes only to the conflict that has its line's id, and does what the table of
choices says. No filled-in line is passed over. A merge exits with 0, and says "is finished", only
once the merged table is saved and every conflict is answered. If it gets that far with a conflict
open, it exits with 1.

**The list of changes, given how the columns were matched.** It has one line for each added row,
deleted row and differing cell, in order, and no others. Each names just who made the change. The
file reads back as those lines, once the ' guards are taken off, and is saved before the merged
table.

Two more rules are checked on every run, which stops if they don't hold. The merged table never has
two columns of one name. A conflict file that's written anew has a line for every conflict, and
every answer that was read from it.

# tablemerge

Merges two edited copies of a CSV file, cell by cell. It follows rows by a key column, recognizes
renamed columns from their contents, and asks about the changes that collide.

## Try it
`stet build` writes the program to tmp/main. In example/, Ann and Bob each edited a product list.

    tmp/main example/original.csv example/ann.csv example/bob.csv \
      --key sku --out tmp/merged.csv --conflicts tmp/conflicts.csv

The first copy is called *ours*, and the second *theirs*. The command says what each did, such as
Ann's renaming "price", and writes both files. The conflict file has two lines, shortened here:

| conflict | key | column | original | ours | theirs | choice | custom |
|-|-|-|-|-|-|-|-|
| cell changed by both | A1 | price | 1.20 | 1.25 | 1.30 | | |
| row deleted and changed | D4 | | | (deleted) | price: 7.90 -> 8.40 | | |

Fill in `choice` with a spreadsheet or an editor, and **run the same command again**. You can
answer a few at a time. With `theirs` and `delete`, tmp/merged.csv is finished:

    sku,name,unit price
    A1,Pen,1.30
    B2,"Ink, black",4.00
    C3,Notepad,2.75
    E5,Eraser,0.80

| Conflict | Choices | Until it's answered |
|-|-|-|
| Both changed a cell, or renamed a column, differently, or a new name is taken | `ours`, `theirs`, `original`, or `custom` with your text in the `custom` column | The original's text stays |
| One deleted a row or a column, and the other changed it | `keep` or `delete`. `ours` or `theirs` does what that side did | It stays, with the changes |

The exit code is 0 when the merge is finished, 1 while conflicts are open, and 2 for an error.

## The tables
- They're UTF-8 with a header, and every row has a key of its own. `--key` is the original's name
  for that column.
- Cells and keys are compared as exact text, so `1.5` isn't `1.50`. A spreadsheet that reformats
  numbers as it saves has edited them.
- Each header shows whether its file uses commas, semicolons, tabs or bars. If one has two of
  those, say which with `--separator semicolon`.
- A column with a new name is an old one if about half of its cells or more are the same, beyond
  what chance explains. Otherwise it's a deletion and an addition, and the other person's edits to
  it are a conflict. To mend a missed rename, put the old heading back in that copy. To rule out a
  wrong one, pass `--not-renamed OLD_NAME`.

Everything is held in memory. 100,000 rows of 10 columns take about 2 seconds and 240 MB, and a
million take about 30 seconds and 2.3 GB. NOTES.md has the finer rules.

## What's proved, and what's tested
These are proved for any three tables, once they've been read and their columns have been matched:
- Rows are matched by key alone. No row is missed or matched twice, and no column of a copy is left
  out of the comparison.
- A row is a conflict exactly when one side deleted it and the other changed it, and a cell exactly
  when both changed it differently. A deleted column with a changed cell is always a conflict.
- A cell that only one side changed has exactly that text in the merged table, and one that nobody
  changed has the original's. An edit's row or column goes only if an answer deletes it.
- The merged table never has two columns of one name, which is checked on every run.
- Rows are written as CSV that reads back as the same cells.
- Before either output is written, it has been checked not to be one of the three tables.

These are only tested: reading the tables, recognizing renames and merging names, that reordering
a copy leaves both outputs the same, the conflict file's wording and answers, and saving through a
crash. The tests compare generated merges with a separate model, and run large ones through the
built program.

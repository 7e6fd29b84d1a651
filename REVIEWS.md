# Reviews

## 2027-01-07, at 3943cbf
I read the code and the claims, and ran the built program on:
- 7,500 random merges, with odd text, all four separators, renames and `--resaved`. Each was run
  again with the copies shuffled, with the sides swapped, and with random answers, and about 4,900
  lists were compared with their merged tables. None panicked, and they found only bug 3.
- Links, pipes, the program piped into itself, files cut short, a stale answer, eight runs at once,
  the edges of rounding, and tables of up to 50 MB.
- The gaps that README.md and NOTES.md name, apart from a crash and an editor's save during a run.

Below, ` / ` separates a file's lines, and the command is

    tmp/main original.csv ours.csv theirs.csv -k sku -o merged.csv -c conflicts.csv

### Bugs, worst first
**1. A row that's kept loses its text in a column with no name.**

    original  sku,price, / A,1,recalled / B,2,
    ours      sku,price, / B,2,
    theirs    sku,price, / A,5,recalled / B,2,

Run it, answer `keep` for row A, and run it again.
- Right: `sku,price, / A,5,recalled / B,2,`. Ours deleted only a row, and the answer undid that.
  Nobody deleted the column or changed that cell, and README.md says that the row "stays".
- Seen: `sku,price / A,5 / B,2`, with exit code 0. "recalled" is gone, even while the conflict is
  open. Neither the conflict file nor `--changes` mentions it. The summary says that ours
  `deleted the column ""`.

**2. With `--resaved`, reformatting reaches the merged table if a rename isn't recognized.**

    original, ours  sku,supplier / A,00417 / B,00417
    theirs          sku,vendor / A,417 / B,417

Add `--resaved theirs`. Theirs changed only the heading, and the spreadsheet did the rest.
- Right: `sku,vendor / A,00417 / B,00417`, which is what the same edit gives before it's
  reformatted. Rule 8 of NOTES.md says that reformatting changes nothing in the merged table, and
  no two keys or columns look the same here.
- Seen: `sku,vendor / A,417 / B,417`, with exit code 0 and "had 0 cells reformatted".

Correcting a row's key does the same. If theirs changes only the key of `A,0123,1.20` to `A2`, the
merged row is `A2,123,1.2`, with no warning.

**3. A copy whose header was sorted in among its rows is merged as if a product were the header.**
Use example/original.csv as the original and as theirs. Make ours with `LC_ALL=C sort`, which puts
the header last, as a spreadsheet also can.
- Right: a refusal, or the original table. Ours was only sorted, which SPEC.md says is never an
  edit, and no owner would want this table.
- Seen: `A1,Pen,1.20 / B2,… / sku,name,price`, with exit code 0 and "is finished". Product A1 is
  deleted and a product "sku" is added. The summary does list three renames, such as "price" to
  "1.20". A copy with no header at all loses A1 in the same way.

**4. Renaming every column of a wide table takes minutes.** The original and ours have 20,000 rows,
with `sku` and `day 0` to `day 364`, in 15 MB. Nine cells in ten are `0`, and the rest are random,
from 1 to 98. Theirs is the same, but its headings say `Day`.
- Right: seconds. Without the renames it takes 2.6 s with `--resaved theirs`, and README.md gives
  30 s for a table with more cells.
- Seen: 209 s with `--resaved theirs`, and 49 s without.

**5. `--out` and `--changes` refuse most pipes.** With any valid tables, name a pipe from `mkfifo`
that has a reader, for either option. Or pass `-o >(cat)` in bash.
- Right: the output goes down the pipe. NOTES.md says that both "may be" pipes.
- Seen: exit code 2, and "it's a pipe, a socket or a device that can't be used here".
  `/dev/stdout` works, and so does a named pipe as a table.

### For the owner to decide
I saw each of these. They follow README.md or NOTES.md, but could hurt, and each exits with 0.
- **Should a missed rename be asked about?** If ours renames a column that says "EUR" throughout,
  and deletes a row that an answer then keeps, that row's "EUR" is lost. If theirs deletes the
  column, it stays under its new name. If both give it the same name, and ours empties a cell, the
  cell says "EUR" again. If they give it different names, there are two columns.
- **Is one matching cell enough for a rename?** Ours deletes "discontinued" and adds "on sale", and
  each has one `x`, in the same row. A product that theirs marked as discontinued is then on sale.
  Only the summary's rename shows it.
- **Should a doubtful key column be refused?** If the keys are 1, 2 and 3, and ours replaces that
  column with a "rank" from 1 to 3, rows are matched by rank, and products change keys.
- **Should `--changes` list swapped headings?** If ours swaps the headings of two columns of prices,
  every price is under the other heading, and the list that's signed off has no line for that.
- **Should it list text that goes with an unnamed column?** Emptying such a column's last cell
  counts as deleting the column, so it gives no line.
- **Should the list put a ' inside a text?** It does after a line break or a comma, so `a,@b` is
  listed as `a,'@b`, and each `- red` line of a description as `'- red`. README.md mentions only
  a ' before the text.
- **Should `--resaved` cover more?** If the original has commas and the copy comes back with
  semicolons, `1.20` becomes `1,2` as an edit. A rewritten date arrives too, and the heading
  `2026.10` is renamed `2026.1`. A row whose only edit was hidden by rounding is deleted unasked.
- **Should an edit to a conflict's `ours` cell be refused?** If you correct the text there and
  choose `ours`, the merged table gets the old text, with no warning.
- **Should a copy that may have been cut short be asked about?** One that ends in the middle of a
  last cell turns `22.50` into `2`, and deletes the later rows. Only the summary and list show it.

You've already accepted how reused headings work, and they acted as NOTES.md says.

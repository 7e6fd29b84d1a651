# Reviews

Bugs 1, 3, 4, 6 and 7 have since been fixed, and a rounded `custom` answer is now warned of. The
owner chose to leave the rest as it is, and NOTES.md gives bugs 2, 5 and 8 as limits.

## 2027-01-07, at 3943cbf
I read the code and the claims, and ran the built program on:
- 7,500 random merges, with odd text, all four separators, renames and `--resaved`. Each was run
  again with the copies shuffled, with the sides swapped, and with random answers, and about 4,900
  lists were compared with their merged tables. None panicked, and they found only bug 3.
- Links, pipes, the program piped into itself, files cut short, a stale answer, eight runs at once,
  the edges of rounding, and tables of up to 50 MB.
- The gaps that README.md and NOTES.md name, apart from a crash and an editor's save during a run.

Below, ` / ` separates a file's lines, and the command is

    tmp/main original.csv ours.csv theirs.csv -k sku -o merged.csv -c conflicts.csv

### Bugs, worst first
**1. A row that's kept loses its text in a column with no name.**

    original  sku,price, / A,1,recalled / B,2,
    ours      sku,price, / B,2,
    theirs    sku,price, / A,5,recalled / B,2,

Run it, answer `keep` for row A, and run it again.
- Right: `sku,price, / A,5,recalled / B,2,`. Ours deleted only a row, and the answer undid that.
  Nobody deleted the column or changed that cell, and README.md says that the row "stays".
- Seen: `sku,price / A,5 / B,2`, with exit code 0. "recalled" is gone, even while the conflict is
  open. Neither the conflict file nor `--changes` mentions it. The summary says that ours
  `deleted the column ""`.

**2. With `--resaved`, reformatting reaches the merged table if a rename isn't recognized.**

    original, ours  sku,supplier / A,00417 / B,00417
    theirs          sku,vendor / A,417 / B,417

Add `--resaved theirs`. Theirs changed only the heading, and the spreadsheet did the rest.
- Right: `sku,vendor / A,00417 / B,00417`, which is what the same edit gives before it's
  reformatted. Rule 8 of NOTES.md says that reformatting changes nothing in the merged table, and
  no two keys or columns look the same here.
- Seen: `sku,vendor / A,417 / B,417`, with exit code 0 and "had 0 cells reformatted".

Correcting a row's key does the same. If theirs changes only the key of `A,0123,1.20` to `A2`, the
merged row is `A2,123,1.2`, with no warning.

**3. A copy whose header was sorted in among its rows is merged as if a product were the header.**
Use example/original.csv as the original and as theirs. Make ours with `LC_ALL=C sort`, which puts
the header last, as a spreadsheet also can.
- Right: a refusal, or the original table. Ours was only sorted, which SPEC.md says is never an
  edit, and no owner would want this table.
- Seen: `A1,Pen,1.20 / B2,… / sku,name,price`, with exit code 0 and "is finished". Product A1 is
  deleted and a product "sku" is added. The summary does list three renames, such as "price" to
  "1.20". A copy with no header at all loses A1 in the same way.

**4. Renaming every column of a wide table takes minutes.** The original and ours have 20,000 rows,
with `sku` and `day 0` to `day 364`, in 15 MB. Nine cells in ten are `0`, and the rest are random,
from 1 to 98. Theirs is the same, but its headings say `Day`.
- Right: seconds. Without the renames it takes 2.6 s with `--resaved theirs`, and README.md gives
  30 s for a table with more cells.
- Seen: 209 s with `--resaved theirs`, and 49 s without.

**5. `--out` and `--changes` refuse most pipes.** With any valid tables, name a pipe from `mkfifo`
that has a reader, for either option. Or pass `-o >(cat)` in bash.
- Right: the output goes down the pipe. NOTES.md says that both "may be" pipes.
- Seen: exit code 2, and "it's a pipe, a socket or a device that can't be used here".
  `/dev/stdout` works, and so does a named pipe as a table.

### For the owner to decide
I saw each of these. They follow README.md or NOTES.md, but could hurt, and each exits with 0.
- **Should a missed rename be asked about?** If ours renames a column that says "EUR" throughout,
  and deletes a row that an answer then keeps, that row's "EUR" is lost. If theirs deletes the
  column, it stays under its new name. If both give it the same name, and ours empties a cell, the
  cell says "EUR" again. If they give it different names, there are two columns.
- **Is one matching cell enough for a rename?** Ours deletes "discontinued" and adds "on sale", and
  each has one `x`, in the same row. A product that theirs marked as discontinued is then on sale.
  Only the summary's rename shows it.
- **Should a doubtful key column be refused?** If the keys are 1, 2 and 3, and ours replaces that
  column with a "rank" from 1 to 3, rows are matched by rank, and products change keys.
- **Should `--changes` list swapped headings?** If ours swaps the headings of two columns of prices,
  every price is under the other heading, and the list that's signed off has no line for that.
- **Should it list text that goes with an unnamed column?** Emptying such a column's last cell
  counts as deleting the column, so it gives no line.
- **Should the list put a ' inside a text?** It does after a line break or a comma, so `a,@b` is
  listed as `a,'@b`, and each `- red` line of a description as `'- red`. README.md mentions only
  a ' before the text.
- **Should `--resaved` cover more?** If the original has commas and the copy comes back with
  semicolons, `1.20` becomes `1,2` as an edit. A rewritten date arrives too, and the heading
  `2026.10` is renamed `2026.1`. A row whose only edit was hidden by rounding is deleted unasked.
- **Should an edit to a conflict's `ours` cell be refused?** If you correct the text there and
  choose `ours`, the merged table gets the old text, with no warning.
- **Should a copy that may have been cut short be asked about?** One that ends in the middle of a
  last cell turns `22.50` into `2`, and deletes the later rows. Only the summary and list show it.

You've already accepted how reused headings work, and they acted as NOTES.md says.

## 2027-01-07, a second look, at d432710
The code is as it was for the review above, so bugs 1 to 5 are still open. I ran the built program
where that review didn't:
- 300 runs that were sent SIGKILL, SIGINT or SIGTERM near the time of saving, and 300 during which
  an answer was saved. No file was left half written, and no answer was lost. A stopped run can
  leave a new list beside the old merged table. I didn't try a power cut.
- 12,000 random product lists with known edits, each merged before and after a copy was
  reformatted. None panicked. 167 were refused, and the 60 of those that I looked at were for a
  renamed key column that wasn't found. The rest took no wrong rename, and their two results
  differed only where a rename was missed, as in bug 2. In the finished merges that missed none, no
  row or cell was wrong.
- About 50 small cases by hand: reused and stale answers, disputed headings, columns with no name,
  title lines, odd separators and encodings.
- Redirected and closed outputs, hard links, file modes, a limit on file size, 900,000 conflicts,
  a 20 MB cell, 16,000 columns, and wide tables with edits but no renames.

The command and the ` / ` are as above, and the bugs' numbers go on from there.

### Bugs, worst first
**6. An answer that was written for one table deletes a different product from another.**

              first merge                          second merge
    original  sku,name,stock / 1,Pen,0 / 2,Ink,1   sku,name,stock / 1,Drill,0 / 2,Saw,3
    ours      sku,name,stock / 2,Ink,1             sku,name,stock / 2,Saw,3
    theirs    sku,name,stock / 1,Pen,5 / 2,Ink,1   sku,name,stock / 1,Drill,5 / 2,Saw,3

Finish the first merge by answering `delete`. Then run the second, with conflicts.csv still there.
It takes a coincidence: each old answer's key and edits have to come up again.
- Right: a question about the drill, or the usual refusal of an answer whose conflict has gone.
  Rule 6 says that an answer settles only the conflict that it was written for, and rule 2 that
  we're always asked.
- Seen: `sku,name,stock / 2,Saw,3`, with exit code 0 and "is finished". The summary doesn't say
  that there was a conflict, or that an answer was used.

**7. Editing one row of a wide table takes minutes, with nothing renamed.** The original and ours
have 20,000 rows, with `sku` and `day 0` to `day 364`, in 15 MB. Every cell but the key is `0`, as
in a forecast that hasn't been filled in. Theirs puts `5` in each day of the first product.
- Right: seconds. Without that edit it takes 3.4 s, with or without `--resaved`.
- Seen: 78 s, and 199 s with `--resaved theirs`.

It isn't only zeros. With random prices in those cells (43 MB) and `--resaved theirs`, adding 1 to
every price takes 104 s, against 5 s with no edits. This is like bug 4, but no heading has changed,
so try these inputs too when that's fixed.

**8. `--out` and `--changes` overwrite a filled-in conflict file that was saved as UTF-16.** Fill in
any conflict file, and convert it with `iconv -t utf-16`, as an editor's "Unicode" does. Name it as
`--out` or `--changes`, with another name for `--conflicts`. So it takes two mistakes.
- Right: exit code 2 and "it's a conflict file", which the same file gets as UTF-8. Rule 7 says
  that an answer is never overwritten, and the file still has the three headings and an id.
- Seen: the file is replaced and its answers are gone, with no warning.

Two of the earlier bugs also show in other ways:
- **Bug 1.** The original is `sku,price, / A,1,recalled / B,2,`. Ours empties "recalled", and theirs
  writes "new" in B's last cell. Both edits should arrive, by rule 3. Instead the column is
  "deleted and changed": `keep` brings "recalled" back, and `delete` loses "new".
- **Bug 3.** The original is `sku,p / A,1 / B,2`, and ours only puts `sep=,` or `Price list,` above
  the header. That line becomes the merged header, and a product "sku" is added, with exit code 0.

### For the owner to decide
I saw each of these. They follow README.md or NOTES.md, but could hurt.
- **Should a rounded `custom` answer be warned of?** README.md has you fill in the conflict file
  with a spreadsheet, which rounds a barcode that's typed there. `4.00638E+12` then reaches the
  finished table with no "lost digits", even with `--resaved`. Likewise, if you copy the `'- red`
  that a conflict shows into `custom` to correct it, the guard's ' arrives too.
- **Should rounded cells be enough for a rename?** Theirs deletes "ean" and adds "case ean", with
  other barcodes of the same maker, so that both round to `4.00638E+12`. With `--resaved theirs`,
  "case ean" gets the old barcodes. There's no "lost digits" and no line in `--changes`, and the
  exit code is 0. Only the summary's rename shows it.
- **Should `--resaved` be suggested for a renamed column?** If theirs turns
  `sku,zip / A,00417 / B,00981` into `sku,postcode / A,417 / B,981`, the zeros are lost, with exit
  code 0 and no suggestion. With `--resaved theirs` they're kept.
- **Should two new products with one key be asked about as whole rows?** Ours adds `B,Pen,red,` and
  theirs adds `B,Pad,,A4`. Only the name is asked about, and `ours` gives `B,Pen,red,A4`, which
  neither of you entered. The list says just that both added B.
- **Should correcting a key count as changing the row?** If ours corrects A to A1 and theirs deletes
  A, the product stays and nobody is asked. If theirs corrects it to A2, it's there twice.
- **Should all stale answers be named at once?** If you answer the conflicts and then add
  `--resaved`, as the summary suggests, each run is refused and names just one line to delete. For
  the 96 conflicts that became 9 in your ticket, that would be at least 87 runs.
- **Should disputed headings be answerable one at a time?** Ours renames "price" to "old price" and
  "new price" to "price", and theirs renames "price" to "cost". Answering only the second conflict
  with `ours` is refused for leaving "two columns named" alike. Answering both works.
- **Should two refusals say what's wrong?** With `--resaved`, 2,000 barcode keys that round alike
  give one line of 38 KB, which names them all and never says "rounded". And if a renamed price
  column loses its `.00` and then holds most of the keys 1, 2, 3 and 4, a copy that also renamed
  `sku` gets only "there's no column". It merges before it's reformatted.

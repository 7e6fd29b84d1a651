// These tests run the real main on a simulated machine. The ones here are about reading the tables
// and matching their columns. The main_*.tests files have the rest, and share the pub helpers.
import csv
import random
import server/scenarios { CommandResult, read_file, run_command, write_file }

pub const command = "original.csv ours.csv theirs.csv -k sku -o merged.csv -c conflicts.csv"
pub const listing = "{command} --changes changes.csv"
pub const list_header = "change|key|column|original|merged|by"
pub const products = "sku,name,price\na,Pen,1\nb,Ink,2\nc,Pad,3\n"

// These have a conflict over a's price, and one over the row b.
pub const our_edits = "sku,name,price\nc,Pad,3\na,Pen,5\n"
pub const their_edits = "sku,name,price\na,Biro,6\nb,Ink,7\nc,Pad,3\n"

pub fn with_tables(original: Str, ours: Str, theirs: Str, scene: fn()) {
  scenarios.run(main, autostart: false, () => {
    write_file("original.csv", original)
    write_file("ours.csv", ours)
    write_file("theirs.csv", theirs)
    scene()
  })
}

pub fn refused(message: Str) -> CommandResult {
  CommandResult { exit_code: 2, stderr: "tablemerge: {message}\n" }
}

pub fn stale_answer(line: Int) -> CommandResult {
  refused(
    "conflicts.csv: line {line}: this answer is for a conflict that has changed or gone. "
      + "Delete the line, and run this again"
  )
}

pub fn conflicts_text() -> Text {
  read_file("conflicts.csv") else panic("there's a conflict file")
}

// Types a choice and a custom text on the line that offers these options.
pub fn fill_in(options: Str, reply: Str) {
  lines = conflicts_text().lines().map(line => {
    if line.contains(options) { "{line.trim_suffix(",")}{reply}\n" } else { "{line}\n" }
  })

  write_file("conflicts.csv", lines.join(""))
}

// The list's lines, however they're quoted.
pub fn listed_lines(separator: csv.Separator = ',') -> List<Text> {
  list = read_file("changes.csv") else panic("there's a list")
  csv.rows(list, separator).map(line => line.join("|"))
}

const stationery = "sku,name\nA1,Pen\nB2,Ink\nC3,Pad\n"
const recalls = "sku,price,\nA,1,recalled\nB,2,\n"

fn expect_header_refused(file: Str, ended: CommandResult) {
  expect ended.exit_code == 2 and ended.stderr.starts_with("tablemerge: {file}: ")
  expect ended.stderr.ends_with(", but the header must be the first line\n")
  expect ["merged.csv", "conflicts.csv", "changes.csv"].all(output => read_file(output) is none)
}

// The keys, headings and cells come from a few letters, so a key may be a heading too, and any
// column may hold most of the keys.
fn confusing_lines(edit rng: random.Rng) -> List<Text> {
  var lines: List<Text> = ["sku,a,b"], columns = List<List<Text>>()
  for _ in 0..3 {
    var letters: List<Text> = ["a", "b", "c", "d", "e", "f"]
    rng.shuffle(edit letters)
    columns.push(letters)
  }

  for r in 0..=rng.below(5) { lines.push(columns.map(cells => copy cells[r]).join(",")) }
  lines
}

test "the merged table is written in the original's style" with scenarios {
  ours = "\u{feff}price;sku;name\r\n3;c;Pad\r\n1,50;a;Pen\r\n2;b;Ink\r\n"
  with_tables(products, ours, "sku,name,price\na,=Pen,1\nc,Pad,3\nd,Cap,4", () => {
    expect run_command(command).exit_code == 0
    expect read_file("merged.csv") == "sku,name,price\na,=Pen,\"1,50\"\nc,Pad,3\nd,Cap,4\n"
  })
}

test "the separator can be given, for a header that has two" with scenarios {
  net_price = "sku;price, net\na;1,50\n"
  with_tables(net_price, "sku;price, net\na;2,50\n", net_price, () => {
    expect run_command(command)
      == refused(`original.csv: there's no column "sku". It has "sku;price", " net"`)
    expect run_command("{command} --separator semicolon").exit_code == 0
    expect read_file("merged.csv") == "sku;price, net\na;2,50\n"
  })
}

test "a table that can't be merged is refused, and nothing is written" with scenarios {
  with_tables(products, products, "sku,name\na,Pen\na,Ink\n", () => {
    expect run_command(command) == refused(`theirs.csv: line 3: the key "a" is on line 2 too`)
    write_file("ours.csv", "sku,name\na\n")
    expect run_command(command)
      == refused("ours.csv: line 2: the row has 1 cell, but the header has 2")
    expect run_command(command.replace("original.csv", "gone.csv"))
      == refused("gone.csv: no such file or folder")
    expect read_file("merged.csv") is none and read_file("conflicts.csv") is none
  })
}

test "the summary says what each side did, and what's left to do" with scenarios {
  ours = "sku,name,\"net\ncost\",note\nc,Pad,3,\na,Pen,1,x\nd,Cap,4,\n"
  with_tables(products, ours, "sku,price\na,1\nb,9\nc,3\n", () => {
    expect run_command(command).stderr.lines() == [
      `ours (ours.csv) changed 1 row, added 1 and deleted 1`,
      "ours (ours.csv) renamed the column \"price\" to \"net\u{fffd}cost\"",
      `ours (ours.csv) added the column "note"`,
      `theirs (theirs.csv) changed 1 row, added 0 and deleted 0`,
      `theirs (theirs.csv) deleted the column "name"`,
      `merged.csv has 2 open conflicts.`,
      `Fill in the "choice" column of conflicts.csv, and run this again.`,
    ]
    fill_in("keep/delete", "keep,")
    expect run_command(command).stderr.ends_with("\nmerged.csv is finished.\n")
  })
}

test "the key column can be renamed too" with scenarios {
  with_tables(products, products.replace("sku", "code"), products.replace("Ink", "Nib"), () => {
    expect run_command(command).exit_code == 0
    expect read_file("merged.csv") == "code,name,price\na,Pen,1\nb,Nib,2\nc,Pad,3\n"
    expect run_command("{command} --not-renamed sku")
      == refused(`ours.csv: there's no column "sku". It has "code", "name", "price"`)
    write_file("ours.csv", "code,again\na,a\nb,b\n")
    expect run_command(command)
      == refused(`ours.csv: there's no column "sku". It has "code", "again"`)
  })
}

test "an edit follows its column when two headings are swapped" with scenarios {
  prices = "sku,net,gross\nA1,10,12\nB2,20,24\nC3,30,36\n"
  ours = "sku,gross,net\nC3,30,36\nA1,10,12\nB2,20,24\n"
  with_tables(prices, ours, prices.replace("20", "21"), () => {
    ended = run_command(command)
    expect ended.exit_code == 0
    expect ended.stderr.contains(`ours (ours.csv) renamed the column "net" to "gross"`)
    expect read_file("merged.csv") == "sku,gross,net\nA1,10,12\nB2,21,24\nC3,30,36\n"
  })
}

test "a rename can be ruled out" with scenarios {
  with_tables(products, products.replace("price", "rank"), products.replace("2", "9"), () => {
    expect run_command("{command} --not-renamed price").exit_code == 1
    expect read_file("merged.csv") == "sku,name,price,rank\na,Pen,1,1\nb,Ink,9,2\nc,Pad,3,3\n"
    expect run_command("{command} --not-renamed rank")
      == refused(`original.csv: there's no column "rank", which --not-renamed names`)
  })
}

test "a column that's ruled out as renamed counts as deleted" with scenarios {
  sizes = "sku;price;size, w, h\nA1;1;s\nB2;2;m\nC3;3;l\n"
  with_tables(sizes, sizes.replace("price", "rank"), sizes.replace(";2", ";9"), () => {
    ended = run_command("{command} --not-renamed price --separator semicolon")
    expect ended.exit_code == 1
    expect ended.stderr.contains(`ours (ours.csv) deleted the column "price"`)
    expect read_file("merged.csv") == "sku;price;size, w, h;rank\nA1;1;s;1\nB2;9;m;2\nC3;3;l;3\n"
  })
}

test "a row that's kept has its text in a column with no name" with scenarios {
  theirs = recalls.replace("1", "5")
  with_tables(recalls, "sku,price,\nB,2,\n", theirs, () => {
    ended = run_command(command)
    expect ended.exit_code == 1 and ended.stderr.contains("has 1 open conflict.")
    expect read_file("merged.csv") == theirs and not ended.stderr.contains("deleted the column")
    fill_in("keep/delete", "keep,")
    expect run_command(command).exit_code == 0 and read_file("merged.csv") == theirs
  })
}

test "emptying a column with no name is an ordinary edit, which is listed" with scenarios {
  with_tables(recalls, recalls.replace("recalled", ""), recalls.replace("2,", "2,new"), () => {
    expect run_command(listing).exit_code == 0
    expect read_file("merged.csv") == "sku,price,\nA,1,\nB,2,new\n"
    expect listed_lines() == [list_header, "changed|A||recalled||ours", "changed|B|||new|theirs"]
  })
}

test "a column with no name can be given one, beside a blank column" with scenarios {
  notes = "sku,price,\nA1,1,new\nB2,2,sale\nC3,3,recalled\n"
  ours = "sku,price,note,\nA1,1,new,\nB2,2,sale,\nC3,3,recalled,\n"
  with_tables(notes, ours, notes.replace("sale", ""), () => {
    ended = run_command(command)
    expect ended.exit_code == 0
    expect ended.stderr.contains(`ours (ours.csv) renamed the column "" to "note"`)
    expect read_file("merged.csv") == "sku,price,note\nA1,1,new\nB2,2,\nC3,3,recalled\n"
  })
}

test "a copy whose first line isn't its header is refused, and nothing is written" with scenarios {
  file = each("ours.csv", "theirs.csv")
  edited = each(
    "A1,Pen\nB2,Ink\nC3,Pad\nsku,name\n",
    "A1,Pen\nB2,Ink\nC3,Pad\n",
    "Price list,\n{stationery}",
    "{stationery}sku,title\n",
  )

  with_tables(stationery, stationery, stationery, () => {
    write_file(file, edited)
    expect_header_refused(file, run_command(listing))
  })
}

test "a resaved copy with no header is refused, though its keys were reformatted" with scenarios {
  padded = "sku,name\n007,Pen\n008,Ink\n009,Pad\n010,Clip\n"
  with_tables(padded, padded, "7,Pen\n8,Ink\n9,Pad\n10,Clip\n", () => {
    expect_header_refused("theirs.csv", run_command("{listing} --resaved theirs"))
  })
}

test "a sorted header is refused, even if another column passes for the key" with scenarios {
  letters = "sku,a,b\na,d,c\n"
  with_tables(letters, "a,d,c\nsku,a,b\n", letters, () => {
    ended = run_command(command)
    expect_header_refused("ours.csv", ended)
    expect ended.stderr.contains("ours.csv: line 2 looks like a header")
  })
}

test "a product of the original may have the key column's name as its key" with scenarios {
  samples = "sku,name\nA1,Pen\nsku,Sample\nB2,Ink\n"
  ours = "code,name\nA1,Pen\nB2,Ink\nsku,Sample\n"
  with_tables(samples, ours, samples.replace("Sample", "Free sample"), () => {
    expect run_command(command).exit_code == 0
    expect read_file("merged.csv") == "code,name\nA1,Pen\nsku,Free sample\nB2,Ink\n"
  })
}

test "a copy that was sorted, header and all, has no edits or is refused" (
  seed: u64,
  is_resaved: Bool,
) with scenarios {
  var rng = random.new(seed), lines = confusing_lines(edit rng)
  first = lines.join("\n") + "\n"
  rng.shuffle(edit lines)
  with_tables(first, first, lines.join("\n"), () => {
    ended = run_command(if is_resaved { "{command} --resaved theirs" } else { command })
    expect (ended.exit_code, read_file("merged.csv"))
      == if lines[0] == "sku,a,b" { (0, first) } else { (2, none) }
  })
}

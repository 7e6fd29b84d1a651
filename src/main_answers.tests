// Filling in the conflict file, and running the command again.
import csv
import server/scenarios { read_file, run_command, write_file }
import ./main {
  command, conflicts_text, fill_in, list_header, listed_lines, listing, our_edits, products,
  refused, stale_answer, their_edits, with_tables,
}

const only_saws = "sku,name,stock\n2,Saw,3\n"

fn stock_of(product: Str, count: Int) -> Text { "sku,name,stock\n1,{product},{count}\n2,Saw,3\n" }

test "with no conflicts, the conflict file is just a header" with scenarios {
  with_tables(products, our_edits, products, () => {
    for _ in 0..2 { expect run_command(command).exit_code == 0 }
    expect conflicts_text() == "id,conflict,key,column,original,ours,theirs,options,choice,custom\n"
  })
}

test "filling in the conflict file finishes the merge" with scenarios {
  with_tables(products, our_edits, their_edits, () => {
    expect run_command(command).exit_code == 1
    expect read_file("merged.csv") == "sku,name,price\na,Biro,1\nb,Ink,7\nc,Pad,3\n"

    fill_in("keep/delete", "delete,")
    expect run_command(command).exit_code == 1
    expect read_file("merged.csv") == "sku,name,price\na,Biro,1\nc,Pad,3\n"

    fill_in("original/custom", "custom,5.50")
    filled = conflicts_text().replace("\n", ",my note\r\n")
    write_file("conflicts.csv", filled)
    expect run_command(command).exit_code == 0
    expect read_file("merged.csv") == "sku,name,price\na,Biro,5.50\nc,Pad,3\n"
    expect conflicts_text() == filled
  })
}

test "answers settle a column's name and a deleted column" with scenarios {
  with_tables(
    "sku,price,shelf\nA1,1.20,a\nB2,4.00,b\nC3,2.50,c\n",
    "sku,cost\nA1,1.20\nB2,4.00\nC3,2.50\n",
    "sku,eur,shelf\nA1,1.20,a\nB2,4.00,z\nC3,2.50,c\n",
    () => {
      write_file(
        "conflicts.csv",
        "id,choice,custom\nid-0fdc45493f23e4b4,custom,net price\nid-616a1061e96562f9,Theirs,\n",
      )

      ended = run_command(command)
      expect ended.exit_code == 0 and ended.stderr.ends_with("merged.csv is finished.\n")
      expect read_file("merged.csv") == "sku,net price,shelf\nA1,1.20,a\nB2,4.00,z\nC3,2.50,c\n"
    },
  )
}

test "answers that repeat a column's name are refused" with scenarios {
  with_tables(products, products.replace("price", "x"), products.replace("price", "y"), () => {
    _ = run_command(command)
    fill_in("original/custom", "custom,name")
    expect run_command(command)
      == refused(`conflicts.csv: these answers leave two columns named "name"`)
  })
}

test "answers are kept when a copy brings a new conflict" with scenarios {
  with_tables(products, our_edits, their_edits, () => {
    _ = run_command(command)
    fill_in("keep/delete", "delete,")
    write_file("ours.csv", our_edits.replace("Pen", "Quill"))
    expect run_command(command).exit_code == 1
    expect conflicts_text().contains("Quill") and conflicts_text().ends_with(",delete,\n")
    expect read_file("merged.csv") == "sku,name,price\na,Pen,1\nc,Pad,3\n"
  })
}

test "an answer doesn't delete a change that was made after it" with scenarios {
  with_tables(products, our_edits, their_edits, () => {
    _ = run_command(command)
    fill_in("keep/delete", "delete,")
    before = (conflicts_text(), read_file("merged.csv"))
    write_file("theirs.csv", their_edits.replace("Ink", "Nib"))
    expect run_command(command) == stale_answer(line: 3)
    expect (conflicts_text(), read_file("merged.csv")) == before
  })
}

test "an answer doesn't delete another table's product" with scenarios {
  with_tables(stock_of("Pen", 0), only_saws, stock_of("Pen", 5), () => {
    _ = run_command(command)
    fill_in("keep/delete", "delete,")
    expect run_command(command).exit_code == 0

    write_file("original.csv", stock_of("Drill", 0))
    write_file("theirs.csv", stock_of("Drill", 5))
    write_file("merged.csv", "the earlier table")
    expect run_command(command) == stale_answer(line: 2)
    expect read_file("merged.csv") == "the earlier table"
  })
}

test "an answer from before ids covered the original is refused" with scenarios {
  with_tables(stock_of("Drill", 0), only_saws, stock_of("Drill", 5), () => {
    write_file("conflicts.csv", "id,choice,custom\nid-ff51c3bcf76c6166,delete,\n")
    expect run_command(listing) == stale_answer(line: 2)
    expect read_file("merged.csv") is none and read_file("changes.csv") is none
  })
}

test "a rounded custom answer is warned of, and the merge is still finished" with scenarios {
  rounded = each("4.00638E+12", "4,00638E+12")
  line = each(command, "{command} --resaved theirs")
  with_tables("sku,ean\nA,1\n", "sku,ean\nA,2\n", "sku,ean\nA,3\n", () => {
    _ = run_command(line)
    fill_in("original/custom", "custom,\"{rounded}\"")
    ended = run_command(line)
    expect ended.exit_code == 0
    expect ended.stderr.lines().filter(said => said.starts_with("warning"))
      == ["warning: \"{rounded}\" has lost digits, at the key \"A\" in the column \"ean\""]
    expect csv.rows(read_file("merged.csv") else "", ',') == [["sku", "ean"], ["A", rounded]]
  })
}

test "a custom answer is merged and listed, and warned of if it was rounded" with scenarios {
  with_tables(
    "sku,ean,name\nC3,333,Pad\nB2,222,Ink\nA1,111,Pen\n",
    "sku,name,ean\nA1,Pen,112\nC3,Notepad,333\n",
    "sku,name,ean\nA1,Pen,113\nB2,Black ink,222\nC3,Pad,333\n",
    () => {
      write_file(
        "conflicts.csv",
        "id,choice,custom\nid-c82e287a45f88966,custom,4.00638E+12\nid-5dda84adfdc25efd,delete,\n",
      )

      ended = run_command(listing)
      expect ended.exit_code == 0
        and ended.stderr.contains(
          `warning: "4.00638E+12" has lost digits, at the key "A1" in the column "ean"`
        )

      expect read_file("merged.csv") == "sku,ean,name\nC3,333,Notepad\nA1,4.00638E+12,Pen\n"
      expect listed_lines() == [
        list_header,
        "changed|C3|name|Pad|Notepad|ours",
        "deleted|B2||||answer",
        "changed|A1|ean|111|4.00638E+12|answer",
      ]
    },
  )
}

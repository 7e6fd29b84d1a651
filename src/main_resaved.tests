// Merging a copy that went through a spreadsheet, with --resaved and without.
import server/scenarios { read_file, run_command, write_file }
import ./main { command, conflicts_text, products, refused, with_tables }

const catalog = """
  sku,name,price,ean,active
  001,Pen,1.20,4006381333931,true
  002,Ink,4.00,5000000000001,false
  003,Pad,2.50,4006385000000,true
  004,Clip,0.50,012345678905,true

  """

const edited_catalog = """
  sku,name,price,ean,active
  001,Pen,1.25,4006381333931,true
  002,Ink,4.00,5000000000001,false
  003,Pad,2.50,4006385000000,true

  """

const resaved_catalog = """
  sku,name,price,ean,active
  4,Clip,0.5,12345678905,TRUE
  2,Ink,4,5E+12,FALSE
  3,Pad,2.6,4.00639E+12,TRUE
  1,Pen,1.2,4.00638E+12,TRUE

  """

test "--resaved has to name a copy" with scenarios {
  with_tables(products, products, products, () => {
    ended = run_command("{command} --resaved {each("original", "both", "theirs.csv", "Ours")}")
    expect ended.exit_code == 2 and ended.stderr.contains("--resaved")
    expect read_file("merged.csv") is none and read_file("conflicts.csv") is none
  })
}

test "only the real edits of a resaved copy are merged" with scenarios {
  with_tables(catalog, edited_catalog, resaved_catalog, () => {
    ended = run_command("{command} --resaved theirs")
    expect ended.exit_code == 0
      and ended.stderr.lines() == [
        "ours (ours.csv) changed 1 row, added 0 and deleted 1",
        "theirs (theirs.csv) changed 1 row, added 0 and deleted 0",
        "theirs (theirs.csv) had 15 cells reformatted",
        "merged.csv is finished.",
      ]
    expect read_file("merged.csv") == edited_catalog.replace("2.50", "2.6")
  })
}

test "without --resaved, reformatting is an edit, and one line suggests the option" with scenarios {
  with_tables(catalog, edited_catalog, resaved_catalog, () => {
    ended = run_command(command)
    expect ended.exit_code == 1
    expect ended.stderr.lines().filter(line => line.contains("--resaved")) == [
      "theirs (theirs.csv) looks reformatted. "
        + "If a spreadsheet did that, run this again with --resaved theirs",
    ]
    expect ended.stderr.contains("theirs (theirs.csv) changed 0 rows, added 4 and deleted 4\n")
    expect not ended.stderr.contains("lost digits")
  })
}

test "only a resaved copy's reformatting is left out of the summary's rows" with scenarios {
  sizes = "sku,size\nA,7\nB,1.200\nC,100\nD,1.20\nE,5\n"
  with_tables(sizes, "sku,size\nE,5\n", "sku,size\nA,007\nB,1.20\nC,1\nD,1.2\nE,5\n", () => {
    ended = run_command("{command} --resaved theirs")
    expect ended.exit_code == 1
    expect ended.stderr.lines().first_items(4) == [
      "ours (ours.csv) changed 0 rows, added 0 and deleted 4",
      "theirs (theirs.csv) changed 3 rows, added 0 and deleted 0",
      "theirs (theirs.csv) had 1 cell reformatted",
      "merged.csv has 3 open conflicts.",
    ]
    expect read_file("merged.csv") == "sku,size\nA,007\nB,1.20\nC,1\nE,5\n"

    stderr = run_command("{command} --resaved ours").stderr
    expect stderr.contains("ours (ours.csv) had 0 cells reformatted\n")
    expect stderr.contains("merged.csv has 4 open conflicts.\n")
  })
}

test "both outputs use the unreformatted key" with scenarios {
  typed = "sku,name\n007,Biro\n008,Ink\n"
  saved = "sku,name\n7,Quill\n8,Nib\n"
  (side, ours, theirs) = each(("ours", saved, typed), ("theirs", typed, saved))
  with_tables("sku,name\n007,Pen\n", ours, theirs, () => {
    expect run_command("{command} --resaved {side}").exit_code == 1
    expect read_file("merged.csv") == "sku,name\n007,Pen\n008,\n"
    expect conflicts_text().lines().map(line => line.split(',').list()[2]) == ["key", "007", "008"]
  })
}

test "a resaved copy is refused if a key is in doubt, and nothing is written" with scenarios {
  twins = "sku,name\n007,Pen\n7,Ink\n12,Pad\n"
  edited = twins.replace("Pad", "Notepad")
  with_tables(twins, edited, "sku,name\n7,Pen\n12,Pad\n", () => {
    expect run_command("{command} --resaved theirs")
      == refused(`theirs.csv: line 2: the key "7" could stand for "007" or "7"`)
    write_file("theirs.csv", "{twins}5E+12,Cap\n")
    expect run_command("{command} --resaved theirs")
      == refused(`theirs.csv: line 5: the key "5E+12" was rounded, so its digits are lost`)
    write_file("ours.csv", "{twins}8,Cap\n")
    write_file("theirs.csv", "{twins}08,Cap\n008,Nib\n")
    expect run_command("{command} --resaved ours")
      == refused(`ours.csv: line 5: the key "8" could stand for "008" or "08"`)
    expect read_file("merged.csv") is none and read_file("conflicts.csv") is none
  })
}

test "renames are recognized when both copies were resaved with decimal commas" with scenarios {
  with_tables(
    "sku;name;price\n01;Pen;1,20\n02;Ink;4,00\n03;Pad;2,50\n04;Clip;0,50\n05;Tape;3,10\n",
    "code;name;unit price\n1;Pen;1,2\n2;Ink;4\n3;Pad;2,5\n4;Clip;0,5\n5;Tape;3,1\n",
    "sku;name;price\n1;Pen;1,2\n2;Ink;4,15\n3;Pad;2,5\n5;Tape;3,1\n",
    () => {
      ended = run_command("{command} --resaved ours --resaved theirs")
      expect ended.exit_code == 0
      expect ended.stderr.contains(`renamed the column "price" to "unit price"`)
      expect read_file("merged.csv")
        == "code;name;unit price\n01;Pen;1,20\n02;Ink;4,15\n03;Pad;2,50\n05;Tape;3,10\n"
    },
  )
}

test "lost digits are warned of, and the merge is still finished" with scenarios {
  typed = "sku,price,ean\n001,1.30,96385074\n002,3,73513537\n008,2.50,40170725\n"
  with_tables(
    "sku,price,ean\n001,1.20,96385074\n002,3,73513537\n",
    typed,
    "sku,price,ean\n1,1.3,96385074\n2,3,73513537\n8,2.5,40170725\n9,6,4.00638E+12\n",
    () => {
      ended = run_command("{command} --resaved theirs")
      expect ended.exit_code == 0
        and ended.stderr.lines() == [
          "ours (ours.csv) changed 1 row, added 1 and deleted 0",
          "theirs (theirs.csv) changed 1 row, added 2 and deleted 0",
          "theirs (theirs.csv) had 2 cells reformatted",
          `warning: "4.00638E+12" has lost digits, at the key "9" in the column "ean"`,
          "merged.csv is finished.",
        ]
      expect read_file("merged.csv") == "{typed}9,6,4.00638E+12\n"
    },
  )
}

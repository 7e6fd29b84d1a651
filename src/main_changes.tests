// The list that --changes asks for. How it's saved is in main_saving.tests.
import server/scenarios { read_file, run_command, write_file }
import ./main {
  command, conflicts_text, list_header, listed_lines, listing, our_edits, products, stale_answer,
  their_edits, with_tables,
}

test "the list has each difference and who made it, in the original's order" with scenarios {
  with_tables(
    "sku,name,price\nB2,Ink,4.00\nA1,Pen,1.20\nD4,Clip,0.50\nC3,Pad,2.50\nG7,Glue,1.10\n",
    "sku,name,price\nA1,Pen,1.25\nB2,Ink,4.00\nC3,Notepad,2.50\nF6,Ruler,0.90\n",
    "sku,name,price\nF6,Ruler,0.90\nE5,Eraser,0.80\nD4,Clip,0.50\nC3,Notepad,2.50\n"
      + "B2,\"Ink, black\",4.00\nA1,Pen,1.20\n",
    () => {
      ended = run_command(listing)
      expect ended.exit_code == 0 and ended.stderr.ends_with("merged.csv is finished.\n")
      expect listed_lines() == [
        list_header,
        "changed|B2|name|Ink|Ink, black|theirs",
        "changed|A1|price|1.20|1.25|ours",
        "deleted|D4||||ours",
        "changed|C3|name|Pad|Notepad|both",
        "deleted|G7||||both",
        "added|E5||||theirs",
        "added|F6||||both",
      ]
    },
  )
}

test "the list has the merged headings, and none of a resaved copy's reformatting" with scenarios {
  with_tables(
    "sku;name;price;shelf\n01;Pen;1,20;a\n02;Ink;4,00;b\n03;Pad;2,50;c\n04;Clip;0,50;d\n"
      + "05;Tape;3,10;e\n",
    "sku;name;unit price;note\n01;Pen;1,20;\n02;Ink;4,00;\n03;Pad;2,50;\n04;Clip;0,50;=new\n"
      + "05;Tape;3,10;\n",
    "sku;name;price;shelf\n1;Pen;1,2;a\n2;Ink;4,15;b\n3;Pad;2,5;c\n4;Clip;0,5;d\n5;;3,1;e\n",
    () => {
      expect run_command("{listing} --resaved theirs").exit_code == 0
      expect listed_lines(';') == [
        list_header,
        "changed|02|unit price|4,00|4,15|theirs",
        "changed|04|note||'=new|ours",
        "changed|05|name|Tape||theirs",
      ]
    },
  )
}

test "the list is written while a conflict is open, and shows what answers did" with scenarios {
  answers = """
    id,choice,custom
    id-e489b94e2baa207a,theirs,
    id-10d45e21d524a17f,,
    id-89908228496601ed,delete,
    id-80d7817fbeb3108e,keep,
    id-63307b124511efa3,original,

    """

  with_tables(
    "sku,name,price\nA1,Pen,1.20\nB2,Ink,4.00\nC3,Pad,2.50\nD4,Clip,0.50\nE5,Tape,3.10\n",
    "sku,name,price\nA1,Pen,1.25\nB2,Ink,4.10\nE5,Tape,3.15\n",
    "sku,name,price\nA1,Pen,1.30\nB2,Ink,4.20\nC3,Pad,2.75\nD4,Clip,0.55\nE5,Tape,3.20\n",
    () => {
      // The first conflict had this id before ids covered the original.
      write_file("conflicts.csv", answers.replace("e489b94e2baa207a", "1b1ba69e48b89fa8"))
      expect run_command(listing) == stale_answer(line: 2) and read_file("changes.csv") is none

      write_file("conflicts.csv", answers)
      ended = run_command(listing)
      expect ended.exit_code == 1 and ended.stderr.contains("has 1 open conflict.")
      expect listed_lines() == [
        list_header,
        "changed|A1|price|1.20|1.30|answer",
        "deleted|C3||||answer",
        "changed|D4|price|0.50|0.55|theirs",
      ]
    },
  )
}

test "an earlier list is replaced, even if nothing differs now" with scenarios {
  pens = "sku,name,price\nA1,Pen,1.20\nB2,Ink,4.00\n"
  with_tables(pens, "price,sku,name\n4.00,B2,Ink\n1.20,A1,Pen\n", pens, () => {
    write_file(
      "changes.csv",
      "change,key,column,original,merged,by\nchanged,A1,price,1.20,1.25,ours\n",
    )
    expect run_command(listing).exit_code == 0
    expect listed_lines() == [list_header]
  })
}

test "asking for the list changes nothing else" with scenarios {
  with_tables(products, our_edits, their_edits, () => {
    without = (run_command(command), read_file("merged.csv"), conflicts_text())
    expect read_file("changes.csv") is none
    for output in ["merged.csv", "conflicts.csv"] { write_file(output, "") }
    expect (run_command(listing), read_file("merged.csv"), conflicts_text()) == without
  })
}

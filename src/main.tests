// These tests run the real main on a simulated machine.
import server/scenarios { CommandResult, read_file, run_command, write_file }

const original = "sku,name,price\na,Pen,1\nb,Ink,2\nc,Pad,3\n"
const command = "original.csv ours.csv theirs.csv -k sku -o merged.csv"

fn with_copies(ours: Str, theirs: Str, scene: fn()) {
  scenarios.run(main, autostart: false, () => {
    write_file("original.csv", original)
    write_file("ours.csv", ours)
    write_file("theirs.csv", theirs)
    scene()
  })
}

fn refused(message: Str) -> CommandResult {
  CommandResult { exit_code: 2, stderr: "tablemerge: {message}\n" }
}

test "the merged table is written in the original's style" with scenarios {
  ours = "\u{feff}price;sku;name\r\n3;c;Pad\r\n1,50;a;Pen\r\n2;b;Ink\r\n"
  with_copies(ours, "sku,name,price\na,=Pen,1\nc,Pad,3\nd,Cap,4", () => {
    expect run_command(command).exit_code == 0
    expect read_file("merged.csv") == "sku,name,price\na,=Pen,\"1,50\"\nc,Pad,3\nd,Cap,4\n"
  })
}

test "a table that can't be merged is refused, and nothing is written" with scenarios {
  with_copies(original, "sku,name\na,Pen\na,Ink\n", () => {
    expect run_command(command) == refused(`theirs.csv: line 3: the key "a" is on line 2 too`)
    write_file("ours.csv", "sku,name\na\n")
    expect run_command(command)
      == refused("ours.csv: line 2: the row has 1 cell, but the header has 2")
    expect run_command(command.replace("original.csv", "gone.csv"))
      == refused("gone.csv: no such file or folder")
    expect read_file("merged.csv") is none
  })
}

test "an input is never overwritten" with scenarios {
  input = each("original.csv", "ours.csv", "theirs.csv")
  with_copies(original, original, () => {
    expect run_command(command.replace("merged.csv", "./{input}"))
      == refused("./{input}: writing it would overwrite {input}")
  })
}

test "the key column can be renamed too" with scenarios {
  with_copies(original.replace("sku", "code"), original.replace("Ink", "Nib"), () => {
    expect run_command(command).exit_code == 0
    expect read_file("merged.csv") == "code,name,price\na,Pen,1\nb,Nib,2\nc,Pad,3\n"
    expect run_command("{command} --not-renamed sku")
      == refused(`ours.csv: there's no column "sku". It has "code", "name", "price"`)
    write_file("ours.csv", "code,again\na,a\nb,b\n")
    expect run_command(command)
      == refused(`ours.csv: there's no column "sku". It has "code", "again"`)
  })
}

test "a rename can be ruled out" with scenarios {
  with_copies(original.replace("price", "rank"), original.replace("2", "9"), () => {
    expect run_command("{command} --not-renamed price").exit_code == 1
    expect read_file("merged.csv") == "sku,name,price,rank\na,Pen,1,1\nb,Ink,9,2\nc,Pad,3,3\n"
    expect run_command("{command} --not-renamed rank")
      == refused(`original.csv: there's no column "rank", which --not-renamed names`)
  })
}

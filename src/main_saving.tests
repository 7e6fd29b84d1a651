// What a run must never overwrite, and what it leaves if it's stopped or runs beside another.
import sim
import server/scenarios {
  check_all_or_nothing, check_concurrent, read_file, run_command, write_file,
}
import ./main {
  command, conflicts_text, fill_in, list_header, listed_lines, listing, our_edits, products,
  refused, their_edits, with_tables,
}

test "an input is never overwritten" with scenarios {
  input = each("original.csv", "ours.csv", "theirs.csv")
  output = each("merged.csv", "conflicts.csv")
  with_tables(products, products, products, () => {
    expect run_command(command.replace(output, "./{input}"))
      == refused("./{input}: writing it would overwrite {input}")
  })
}

test "the conflict file doesn't replace another file, and isn't replaced" with scenarios {
  with_tables(products, our_edits, their_edits, () => {
    expect run_command(command.replace("merged.csv", "./conflicts.csv"))
      == refused("./conflicts.csv: writing it would overwrite conflicts.csv")
    write_file("conflicts.csv", products)
    expect run_command(command)
      == refused(`conflicts.csv: it isn't a conflict file, since it has no column "id"`)
    expect conflicts_text() == products
  })
}

test "a table with the conflict file's headings isn't replaced by one" with scenarios {
  survey = "id,name,choice,custom\n1,Ann,,\n2,Bob,,\n"
  with_tables(products, our_edits, their_edits, () => {
    write_file("conflicts.csv", survey)
    ended = run_command(command)
    expect conflicts_text() == survey
    expect ended == refused(
      `conflicts.csv: line 2: "1" isn't a conflict's id. Name another file, or delete the line`
    )
  })
}

test "a conflict file from another run isn't replaced by the merged table" with scenarios {
  with_tables(products, our_edits, their_edits, () => {
    _ = run_command(command)
    fill_in("keep/delete", "delete,")
    filled = conflicts_text()
    expect run_command("original.csv ours.csv theirs.csv -k sku -o conflicts.csv -c other.csv")
      == refused("conflicts.csv: it's a conflict file, and writing it would lose any answers in it")
    expect conflicts_text() == filled and read_file("other.csv") is none
  })
}

test "a table with the conflict file's headings can be merged again" with scenarios {
  survey = "id,choice,custom\nid-1,tea,\nid-2,custom,milk\n"
  with_tables(survey, survey, survey, () => {
    for _ in 0..2 {
      expect run_command(command.replace("sku", "id")).exit_code == 0
    }
  })
}

test "the list doesn't replace a table or an answer, and then nothing is written" with scenarios {
  other = each("original.csv", "ours.csv", "theirs.csv", "merged.csv", "conflicts.csv")
  with_tables(products, our_edits, their_edits, () => {
    _ = run_command(command)
    fill_in("keep/delete", "delete,")
    before = (read_file(other), read_file("merged.csv"))
    expect run_command("{command} --changes ./{other}")
      == refused("./{other}: writing it would overwrite {other}")
    expect (read_file(other), read_file("merged.csv")) == before
  })
}

test "a list that names a table stops even a first run from writing anything" with scenarios {
  pens = "sku,name\nA1,Pen\n"
  with_tables(pens, "sku,name\nA1,Biro\n", pens, () => {
    expect run_command("{command} --changes ./theirs.csv")
      == refused("./theirs.csv: writing it would overwrite theirs.csv")
    expect read_file("theirs.csv") == pens
    expect read_file("merged.csv") is none and read_file("conflicts.csv") is none
  })
}

test "a conflict file from another run isn't replaced by the list" with scenarios {
  with_tables(products, our_edits, their_edits, () => {
    _ = run_command(command)
    fill_in("keep/delete", "delete,")
    filled = conflicts_text()
    expect run_command("{command.replace("conflicts.csv", "other.csv")} --changes conflicts.csv")
      == refused("conflicts.csv: it's a conflict file, and writing it would lose any answers in it")
    expect conflicts_text() == filled and read_file("other.csv") is none
  })
}

test "the list can't share a file with another output, even one that's new" with scenarios {
  with_tables(products, our_edits, their_edits, () => {
    expect run_command("{command} --changes ./conflicts.csv")
      == refused("./conflicts.csv: writing it would overwrite conflicts.csv")
    expect conflicts_text().starts_with("id,") and read_file("merged.csv") is none
    expect run_command("{command} --changes ./merged.csv")
      == refused("merged.csv: writing it would overwrite ./merged.csv")
  })
}

test "a refused run leaves the list, and a list that can't be saved stops the run" with scenarios {
  with_tables(products, our_edits, their_edits, () => {
    expect run_command("{command} --changes gone/changes.csv").exit_code == 2
    expect read_file("merged.csv") is none

    write_file("changes.csv", "the earlier list")
    fill_in("keep/delete", "maybe,")
    expect run_command(listing).exit_code == 2
    expect read_file("changes.csv") == "the earlier list"
  })
}

test "whatever fails, the merged table is the old one or the new one" with scenarios {
  with_tables(products, our_edits, their_edits, () => {
    _ = run_command(command)
    fill_in("keep/delete", "delete,")
    fill_in("original/custom", "ours,")
    check_all_or_nothing(command)
  })
}

test "whatever fails, a new merged table isn't left beside the old list" with scenarios {
  with_tables(products, our_edits, their_edits, () => {
    _ = run_command(listing)
    before = (read_file("merged.csv"), read_file("changes.csv"))
    fill_in("keep/delete", "delete,")
    ended = simulate(() => run_command(listing))
    if read_file("changes.csv") == before.1 {
      expect read_file("merged.csv") == before.0 and ended.exit_code != 1
    } else {
      expect listed_lines()
        == [list_header, "changed|a|name|Pen|Biro|theirs", "deleted|b||||answer"]
    }
  })
}

test "an answer that's saved during a run is kept, up to the run's last look" with scenarios {
  with_tables(products, our_edits, their_edits, () => {
    _ = run_command(command)
    write_file("ours.csv", our_edits.replace("Pen", "Quill"))
    var lost = List<Int>(), last_noticed = 0
    unanswered = conflicts_text()
    for operation in 1..=100 {
      write_file("conflicts.csv", unanswered)
      (ended, saved) = sim.pause_at_file_operation(
        operation,
        1m,
        () => run_command(command),
        _ => fill_in("keep/delete", "delete,"),
      )

      if operation == 100 { expect saved is none }  // So no operation was left out.
      if ended == refused("conflicts.csv: it has changed since it was read") {
        last_noticed = operation
      }

      if saved is not none and not conflicts_text().contains(",delete,") { lost.push(operation) }
    }

    // An editor takes no lock, and no system call renames a file only if it's unchanged. These five
    // operations come between the last comparison and the rename.
    expect lost.map(operation => operation - last_noticed) == [1, 2, 3, 4, 5]
  })
}

test "two runs at once act as if one ran after the other" with scenarios {
  // A run stops on purpose if the conflict file changes under it, since that may be an answer.
  with_tables(products, our_edits, their_edits, () => {
    check_concurrent(command, command, busy: ["conflicts.csv: it has changed since it was read"])
  })
}

test "two runs that list their changes act as if one ran after the other" with scenarios {
  with_tables(products, our_edits, their_edits, () => {
    check_concurrent(listing, listing, busy: ["conflicts.csv: it has changed since it was read"])
  })
}

// The conflict file, which has a line for each question and two columns for its answer.
import csv
import ./conflicts { Conflict }
import ./grid { Grid, Line, Side }
import ./ids
import ./keyed
import ./merge { Answer, Answers }
import ./questions { Question, keeper }
import ./sheet { Sheet, Style }
import ./lists

const header: List<Text> = [
  "id", "conflict", "key", "column", "original", "ours", "theirs", "options", "choice", "custom",
]

const cell_edges = ascii_set(",;\t|\"\r\n")

// What the user typed on one line.
pub data Reply { line: Size, choice: Text, custom: Text }

// The file's lines, by their ids.
pub type Replies = Map<Text, Reply>

pub type Problem { pub message: Text }

fn Reply.problem(self, reason: Str) -> Problem { Problem { message: "line {@line}: {reason}" } }

// True if there's a reply for each of the sheet's rows, with exactly what's typed there, and no
// other.
spec fn are_on_sheet(replies: Replies, file: Sheet) -> Bool {
  file.names.find("id") is some(id)
    and file.names.find("choice") is some(choice)
    and file.names.find("custom") is some(custom)
    and (every row in file.rows {
      replies.get(row[id]) is some(reply)
        and reply.choice == row[choice]
        and reply.custom == row[custom]
    })
    and every key, _ in replies {
      any row in file.rows { row[id] == key }
    }
}

// Only three columns are read, so it doesn't matter what a spreadsheet does to the others.
pub fn parse(bytes: [u8]) -> Replies fails Problem {
  claim if succeeds and bytes.size == 0 { result.size == 0 }
  claim if succeeds and bytes.size > 0 {
    sheet.parse(bytes) returns file and are_on_sheet(result, file)
  }

  if bytes.is_empty() { return Map() }
  parsed = sheet.parse(bytes) catch problem { fail Problem { message: problem.message() } }
  id = find_column(parsed.names, "id")
  choice = find_column(parsed.names, "choice")
  custom = find_column(parsed.names, "custom")
  file = keyed.by_position(parsed, id) catch problem { fail Problem { message: problem.message() } }

  var replies = Replies()
  for at, row in file.sheet.rows {
    invariant every done in file.sheet.rows[..at] {
      replies.get(done[id]) is some(reply)
        and reply.choice == done[choice]
        and reply.custom == done[custom]
    }

    replies[row[id]] = Reply {
      line: file.sheet.lines[at],
      choice: row[choice],
      custom: row[custom],
    }
  }

  replies
}

fn find_column(names: [Text], name: Str) -> Size fails Problem {
  names.find(name)
    else fail Problem { message: "it isn't a conflict file, since it has no column \"{name}\"" }
}

// Any table may have the three headings, and writing it anew would lose its rows.
pub fn refuse_other_lines(replies: Replies) fails Problem {
  claim succeeds == every id, _ in replies { ids.is_id(id) }

  for id, reply in replies {
    if not ids.is_id(id) {
      fail reply.problem("\"{id}\" isn't a conflict's id. Name another file, or delete the line")
    }
  }
}

// True if the file has the three headings that `parse` reads, and then a conflict's id. It needn't
// be valid CSV or UTF-8, since a file that an editor has damaged still has the user's answers.
pub fn may_hold_answers(bytes: [u8]) -> Bool {
  first_id = ids.find(bytes) else return false
  words = bytes[..first_id].utf8_lossy().replace("\u{feff}", "")
  ["id", "choice", "custom"].all(heading => words.split_in(cell_edges).has(heading))
}

// True if the lines that were `written` ask every question, with all that was typed for it.
pub fn carries_over(written: Replies, asked: [Question], replies: Replies) -> Bool {
  claim result == every question in asked {
    written.get(question.id) is some(line)
      and if replies.get(question.id) is some(reply) {
        line.choice == reply.choice and line.custom == reply.custom
      } else {
        line.choice == "" and line.custom == ""
      }
  }

  asked.all(question => {
    line = written.get(question.id) else return false
    reply = replies.get(question.id) else return line.choice == "" and line.custom == ""
    line.choice == reply.choice and line.custom == reply.custom
  })
}

// Returns a file that asks these questions, and keeps what has been typed for them so far. Each
// line is put together from two ways of writing CSV, so the file is read back before it's trusted.
pub fn format(asked: [Question], replies: Replies, style: Style) -> Text {
  claim parse(result) returns written and carries_over(written, asked, replies)

  text = format_lines(asked, replies, style)
  written = parse(text) catch _ { panic("the conflict file can be read back") }
  if not carries_over(written, asked, replies) { panic("the conflict file loses nothing") }
  text
}

fn format_lines(asked: [Question], replies: Replies, style: Style) -> Text {
  var text = style.format([header])
  for question in asked {
    // The tables' cells are guarded against running as formulas. The reply's aren't, since it has
    // to read back exactly.
    var guarded = csv.Writer.for_people(style.separator, line_ending: :lf)
    guarded.write_row([copy question.id] + question.facts.cells() + [options(question.conflict)])
    text.add(guarded.take_text().trim_suffix("\n"))
    text.push(style.separator)
    typed: List<Text> = if replies.get(question.id) is some(reply) {
      [reply.choice, reply.custom]
    } else {
      ["", ""]
    }

    csv.add_exact_row(edit text, typed, style.separator, style.line_ending)
  }

  text
}

pub fn lists_exactly(replies: Replies, asked: [Question]) -> Bool {
  replies.size == asked.size and asked.all(question => replies.has(question.id))
}

fn options(conflict: Conflict) -> Text {
  match conflict {
    :row(_) | :column(_) => "keep/delete"
    :cell(_, _) | :name(_) => "ours/theirs/original/custom"
  }
}

pub spec fn is_filled_in(reply: Reply) -> Bool {
  not reply.choice.is_blank() or reply.custom.size > 0
}

// True if `given` is what README.md says that this reply means.
pub spec fn means(reply: Reply, given: Answer, grid: Grid, question: Question) -> Bool {
  match question.conflict {
    :row(r) => r < grid.rows.size and means_for_line(reply, given, grid.rows[r])
    :column(c) => c < grid.columns.size and means_for_line(reply, given, grid.columns[c])
    :cell(_, _) | :name(_) => match given {
      :text(text) => reply.chose("ours") and text == question.facts.ours
        or reply.chose("theirs") and text == question.facts.theirs
        or reply.chose("original") and text == question.facts.original
      :custom(text) => reply.chose("custom") and text == reply.custom
      :keep | :delete => false
    }
  }
}

spec fn means_for_line<At>(reply: Reply, given: Answer, line: Line<At>) -> Bool {
  match given {
    :keep =>
      reply.chose("keep") or reply.chose(if line.is_deleted_by(:ours) { "theirs" } else { "ours" })
    :delete => reply.chose("delete")
      or reply.chose(if line.is_deleted_by(:ours) { "ours" } else { "theirs" })
    :text(_) | :custom(_) => false
  }
}

pub spec fn Reply.chose(self, word: Str) -> Bool { @choice.trim().lower_ascii() == word }

// True if the answers are those on the file's filled-in lines, each for the conflict with that id.
pub spec fn are_given(found: Answers, grid: Grid, asked: [Question], replies: Replies) -> Bool {
  (every conflict, given in found {
    any question in asked {
      question.conflict == conflict
        and replies.get(question.id) is some(reply)
        and is_filled_in(reply)
        and means(reply, given, grid, question)
    }
  })
    and (every question in asked {
      if replies.get(question.id) is some(reply) and is_filled_in(reply) {
        found.has(question.conflict)
      }
    })
    and every id, reply in replies {
      if is_filled_in(reply) {
        any question in asked { question.id == id }
      }
    }
}

// Fails if a reply can't be understood, or if its conflict has changed or gone. So nothing that
// was typed is ever passed over.
pub fn answers(grid: Grid, asked: [Question], replies: Replies) -> Answers fails Problem {
  claim if succeeds { are_given(result, grid, asked, replies) }

  position_of = lists.positions(asked.map(question => copy question.id))
  var found = Answers()
  for id, reply in replies {
    invariant every question in asked {
      if not _rest.has(question.id)
          and replies.get(question.id) is some(done)
          and is_filled_in(done) {
        found.has(question.conflict)
      }
    }

    if reply.choice.is_blank() and reply.custom.is_empty() { continue }
    at = position_of.get(id) else fail reply.problem(
      "this answer is for a conflict that has changed or gone. Delete the line, and run this again"
    )

    found[asked[at].conflict] = answer(grid, asked[at], reply)
  }

  found
}

fn answer(grid: Grid, question: Question, reply: Reply) -> Answer fails Problem {
  claim if succeeds { means(reply, result, grid, question) }

  choice = reply.choice.trim().lower_ascii()
  if choice != "custom" and not reply.custom.is_empty() {
    fail reply.problem("there's a custom text, but the choice isn't \"custom\"")
  }

  if question.conflict is :name(_) and choice == "custom" and reply.custom.is_blank() {
    fail reply.problem("a column's name can't be blank")
  }

  understood = match question.conflict {
    :row(r) => deletion_answer(grid.rows[r], choice)
    :column(c) => deletion_answer(grid.columns[c], choice)
    :cell(_, _) | :name(_) => text_answer(question, choice, reply.custom)
  }

  understood else fail reply.problem(
    "the choice is \"{reply.choice}\", but it has to be one of {options(question.conflict)}"
  )
}

// Naming a side does what that side did.
fn deletion_answer<At>(line: Line<At>, choice: Str) -> Answer? {
  match choice {
    "keep" => :keep
    "delete" => :delete
    else => if try Side.from_name(choice) == keeper(line) { :keep } else { :delete }
  }
}

fn text_answer(question: Question, choice: Str, custom: Str) -> Answer? {
  match choice {
    "ours" => :text(question.facts.ours)
    "theirs" => :text(question.facts.theirs)
    "original" => :text(question.facts.original)
    "custom" => :custom(custom)
    else => none
  }
}

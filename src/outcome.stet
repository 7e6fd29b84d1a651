// Works out a run's merged table, conflict file and warnings, before any of them is written.
import ./conflict_file { Problem, Replies, is_filled_in }
import ./conflicts { Conflict }
import ./grid { Grid }
import ./ids
import ./lost_digits { RoundedCell }
import ./merge { Answers }
import ./questions { Question }
import ./sheet
import ./terms

pub type Outcome {
  pub readonly merged_file: Text,
  pub readonly conflict_file: Text?,  // This is none if the file is to be left as it is.
  pub readonly open_count: Size,
  pub readonly rounded_cells: List<RoundedCell>,
  pub readonly answers: Answers,  // The table was merged under these.
}

spec fn has_filled_line(conflict: Conflict, asked: [Question], replies: Replies) -> Bool {
  any question in asked {
    question.conflict == conflict
      and replies.get(question.id) is some(reply)
      and is_filled_in(reply)
  }
}

// True if each filled-in line of the earlier file is in the later one, as it was typed.
spec fn keeps_answers(earlier: Replies, later: Replies) -> Bool {
  every id, reply in earlier {
    if is_filled_in(reply) {
      later.get(id) is some(kept) and kept.choice == reply.choice and kept.custom == reply.custom
    }
  }
}

// True unless a cell was answered with a rounded custom text that isn't among the `warnings`.
spec fn is_warned_of(question: Question, replies: Replies, warnings: [RoundedCell]) -> Bool {
  if question.conflict is :cell(_, _)
      and replies.get(question.id) is some(reply)
      and reply.chose("custom")
      and terms.has_rounded_form(reply.custom) {
    any cell in warnings { cell.key == question.facts.key and cell.text == reply.custom }
  }
}

// `saved` is the conflict file, if there is one yet.
pub fn decide(grid: Grid, saved: [u8]?) -> Outcome fails Problem {
  // The merged file is the merge under the saved answers, and the count is of the conflicts left.
  claim if succeeds {
    conflict_file.parse(saved else []) returns replies
      and conflict_file.answers(grid, questions.all(grid), replies) returns answers
      and identical(result.answers, answers)
      and merge.merged(grid, answers) returns rows
      and sheet.spells(result.merged_file, rows, grid.original.sheet.style.separator)
      and result.open_count == conflicts.all(grid).count(conflict => not answers.has(conflict))
  }

  // A merge is finished exactly when the user has filled in a line for every conflict.
  claim if succeeds {
    conflict_file.parse(saved else []) returns replies
      and (result.open_count == 0) == every conflict in conflicts.all(grid) {
        has_filled_line(conflict, questions.all(grid), replies)
      }
  }

  // No cell gets a custom text that has lost its digits without a warning.
  claim if succeeds {
    conflict_file.parse(saved else []) returns replies and every question in questions.all(grid) {
      is_warned_of(question, replies, result.rounded_cells)
    }
  }

  // Afterward there's a conflict file, which has every question and has lost no answer.
  claim if succeeds and result.conflict_file is none {
    saved is some(bytes)
      and conflict_file.parse(bytes) returns listed
      and every question in questions.all(grid) { listed.has(question.id) }
  }

  claim if succeeds and result.conflict_file is some(text) {
    conflict_file.parse(saved else []) returns replies
      and conflict_file.parse(text) returns listed
      and keeps_answers(replies, listed)
      and every question in questions.all(grid) { listed.has(question.id) }
  }

  // A file is only replaced if each of its lines is about a conflict, even an unanswered one.
  claim if succeeds and result.conflict_file is not none {
    conflict_file.parse(saved else []) returns replies and every id, _ in replies { ids.is_id(id) }
  }

  style = grid.original.sheet.style
  asked = questions.all(grid)
  replies = conflict_file.parse(saved else [])
  conflict_file.refuse_other_lines(replies)
  answers = conflict_file.answers(grid, asked, replies)

  // The count and the claim about filled-in lines are about the same conflicts.
  prove every conflict: Conflict {
    answers.has(conflict) == has_filled_line(conflict, asked, replies)
  }

  // The rows are dropped here, before the conflict file needs the memory.
  (merged_file, rounded_cells) = {
    rows = merge.merged(grid, answers) catch repeated {
      fail Problem { message: "these answers leave two columns named \"{repeated.name}\"" }
    }

    (style.format(rows), lost_digits.find(grid, answers, rows))
  }

  proof rounded_answers_are_warned_of(grid, asked, replies, answers, rounded_cells)

  // A file that already asks the right questions is left as the user arranged it.
  is_current = saved is not none and conflict_file.lists_exactly(replies, asked)
  Outcome {
    merged_file,
    conflict_file: if is_current { none } else { conflict_file.format(asked, replies, style) },
    open_count: asked.count(question => not answers.has(question.conflict)),
    rounded_cells,
    answers,
  }
}

// Follows each rounded custom text from its line of the conflict file to its warning.
proof fn rounded_answers_are_warned_of(
  grid: Grid,
  asked: [Question],
  replies: Replies,
  answers: Answers,
  warnings: [RoundedCell],
) {
  require questions.all(grid) returns _ and asked == questions.all(grid)
  require conflict_file.are_given(answers, grid, asked, replies)
  require merge.kept_rows(grid, answers) returns _ and merge.kept_columns(grid, answers) returns _
  require merge.merged(grid, answers) returns rows
    and lost_digits.find(grid, answers, rows) returns _
    and warnings == lost_digits.find(grid, answers, rows)

  claim every question in asked { is_warned_of(question, replies, warnings) } by {
    if question.conflict is :cell(r, c)
        and replies.get(question.id) is some(reply)
        and reply.chose("custom")
        and terms.has_rounded_form(reply.custom) {
      prove is_filled_in(reply)
      prove answers.get(:cell(r, c)) is some(:custom(given)) and given == reply.custom
      prove conflicts.all(grid).has(:cell(r, c))
      lost_digits.rounded_answer_is_found(grid, answers, r, c, reply.custom)
    }
  }
}

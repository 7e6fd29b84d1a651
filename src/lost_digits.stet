// Finds the cells of the merged table that a spreadsheet has rounded, so that each gets a warning.
// Such a text comes from a resaved copy's edit, or from a custom answer in the conflict file.
import ./conflicts { Conflict }
import ./grid { Column, Grid, Row, Side }
import ./merge { Answer, Answers }
import ./reformat { Mark }
import ./terms { changed_differently, was_rounded_to }

// A cell of the merged table, by its key and its heading there.
pub data RoundedCell { key: Text, heading: Text, text: Text }

// Returns the rounded edits and answers that reached the `merged_rows`.
pub fn find(grid: Grid, answers: Answers, merged_rows: [List<Text>]) -> List<RoundedCell> {
  spec rows = merge.kept_rows(grid, answers)
  spec columns = merge.kept_columns(grid, answers)
  proved require merged_rows.size == 1 + rows.size
  proved require every row in merged_rows { row.size == columns.size }

  // None is passed over.
  claim every i, r in rows {
    every j, c in columns {
      if was_rounded_to(merged_rows[i + 1][j], grid, grid.rows[r], grid.columns[c])
          or terms.is_rounded_answer(answers.get(:cell(r, c))) {
        any cell in result {
          cell.key == grid.rows[r].label
            and cell.heading == merged_rows[0][j]
            and cell.text == merged_rows[i + 1][j]
        }
      }
    }
  }

  rounded_answers = with_rounded_answer(answers)
  may_have_rounded_edits = grid.ours.sheet.is_resaved or grid.theirs.sheet.is_resaved
  if rounded_answers.is_empty() and not may_have_rounded_edits { return [] }

  var found = List<RoundedCell>()
  kept = merge.kept_columns(grid, answers)
  for i, r in merge.kept_rows(grid, answers) {
    for j, c in kept {
      text = merged_rows[i + 1][j]
      if is_rounded_edit(grid, grid.rows[r], grid.columns[c], text)
          or rounded_answers.has(:cell(r, c)) {
        found.push(RoundedCell { key: grid.rows[r].label, heading: merged_rows[0][j], text })
      }
    }
  }

  found
}

// Both sides have a disputed cell's row and column, so its answer always reaches the merged table.
pub proof fn rounded_answer_is_found(grid: Grid, answers: Answers, r: Size, c: Size, text: Text) {
  require r < grid.rows.size, c < grid.columns.size
  require changed_differently(grid, grid.rows[r], grid.columns[c])
  require answers.get(:cell(r, c)) is some(:custom(given)) and given == text
  require terms.has_rounded_form(text)

  claim if merge.kept_rows(grid, answers) returns _
      and merge.kept_columns(grid, answers) returns _
      and merge.merged(grid, answers) returns rows
      and find(grid, answers, rows) returns found {
    any cell in found { cell.key == grid.rows[r].label and cell.text == text }
  }

  prove if merge.kept_rows(grid, answers) returns rows { rows.has(r) }
  prove if merge.kept_columns(grid, answers) returns columns { columns.has(c) }
}

fn is_rounded_edit(grid: Grid, row: Row, column: Column, text: Str) -> Bool {
  claim result == was_rounded_to(text, grid, row, column)

  Side.all.any(
    side => grid.copy_of(side).sheet.has_lost_digits(text)
      and grid.edited_text(side, row, column) == text
  )
}

// Returns the conflicts whose answer is a rounded custom text.
fn with_rounded_answer(answers: Answers) -> Set<Conflict> {
  claim every conflict: Conflict {
    result.has(conflict) == terms.is_rounded_answer(answers.get(conflict))
  }

  var found = Set<Conflict>()
  for conflict, answer in answers {
    if is_rounded_answer(answer) { found.add(conflict) }
  }

  found
}

// The conflict file's separator needn't be the one that its spreadsheet goes by, so either mark
// counts.
fn is_rounded_answer(answer: Answer) -> Bool {
  claim result == terms.is_rounded_answer(answer)

  answer is :custom(text) and Mark.all.any(mark => reformat.is_rounded(text, mark))
}

// The list of how the merged table differs from the original, for the person who signs it off.
import csv
import ./differences { Difference }
import ./grid { Grid }
import ./merge { Answers }
import ./terms

const header: List<Text> = ["change", "key", "column", "original", "merged", "by"]

// Returns the list in the original's style, with its texts guarded against running as formulas.
pub fn format(grid: Grid, answers: Answers) -> Text {
  spec lines = [header] + differences.all(grid, answers)
    .map(each => cells(grid, answers, merge.merged_headings(grid, answers), each))
  claim spells_guarded(result, lines, grid.original.sheet.style.separator)

  style = grid.original.sheet.style
  headings = merge.merged_headings(grid, answers)
  var writer = csv.Writer.for_people(style.separator, line_ending: style.line_ending)
  writer.write_row(header)
  proof csv.written_table_grows(writer.pending_text(), "", lines, 0, writer)
  for at, difference in differences.all(grid, answers) {
    spec earlier = writer.pending_text()
    writer.write_row(cells(grid, answers, headings, difference))
    proof csv.written_table_grows(writer.pending_text(), earlier, lines, at + 1, writer)
  }

  text = writer.take_text()
  proof csv.written_table_reads_back(text, lines, style.separator, true)
  style.prefix() + text
}

// True if reading this file as CSV gives exactly these lines, once the guards are taken off.
spec fn spells_guarded(bytes: [u8], lines: [List<Text>], separator: u8) -> Bool {
  opaque
  records = csv.table_of(csv.without_bom(bytes, true), separator)
  records.size == lines.size and every at, line in lines {
    records[at].size == line.size
      and every j, cell in line { csv.reads_back_as(records[at][j], cell, true) }
  }
}

fn cells(grid: Grid, answers: Answers, headings: [Text], difference: Difference) -> List<Text> {
  claim result.size == 6
    and result[1] == grid.rows[difference.row].label
    and result[5] == difference.by.name
  claim match difference.change {
    :added => result[0] == "added" and every text in result[2..5] { text == "" }
    :deleted => result[0] == "deleted" and every text in result[2..5] { text == "" }
    :changed(c) => result[0] == "changed"
      and result[2] == headings[c]
      and result[3] == terms.before(grid, grid.rows[difference.row], grid.columns[c])
      and terms.is_merged(
        result[4],
        grid,
        grid.rows[difference.row],
        grid.columns[c],
        answers.get(:cell(difference.row, c)),
      )
  }

  row = grid.rows[difference.row]
  match difference.change {
    :added => ["added", row.label, "", "", "", difference.by.name]
    :deleted => ["deleted", row.label, "", "", "", difference.by.name]
    :changed(c) => [
      "changed",
      row.label,
      headings[c],
      grid.original_text(row, grid.columns[c]),
      merge.merged_cell(grid, answers, difference.row, c),
      difference.by.name,
    ]
  }
}

// The list of how the merged table differs from the original, for the person who signs it off.
import csv
import ./grid { Grid }
import ./merge { Answers, Difference }

const header: List<Text> = ["change", "key", "column", "original", "merged", "by"]

// Returns the list in the original's style, with its texts guarded against running as formulas.
pub fn format(grid: Grid, answers: Answers) -> Text {
  style = grid.original.sheet.style
  headings = merge.merged_headings(grid, answers)
  var writer = csv.Writer.for_people(style.separator, line_ending: style.line_ending)
  writer.write_row(header)
  for difference in merge.differences(grid, answers) {
    writer.write_row(cells(grid, answers, headings, difference))
  }

  style.prefix() + writer.take_text()
}

fn cells(grid: Grid, answers: Answers, headings: [Text], difference: Difference) -> List<Text> {
  row = grid.rows[difference.row]
  match difference.change {
    :added => ["added", row.label, "", "", "", difference.by.name]
    :deleted => ["deleted", row.label, "", "", "", difference.by.name]
    :changed(c) => [
      "changed",
      row.label,
      headings[c],
      grid.original_text(row, grid.columns[c]),
      merge.merged_cell(grid, answers, difference.row, c),
      difference.by.name,
    ]
  }
}

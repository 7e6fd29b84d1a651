// The command line and the files. No other module reaches outside the program.
import cli
import file_changes
import io
import printf
import system
import ./change_list
import ./conflict_file
import ./grid { Grid, Side }
import ./header
import ./keyed { Table }
import ./outcome { Outcome }
import ./renames
import ./sheet { Sheet }
import ./summary
import ./terms

// Merges two edited copies of a CSV file, cell by cell.
data Options {
  original: cli.File,           // the table that both copies started from
  ours: cli.File,               // one edited copy
  theirs: cli.File,             // the other edited copy
  key: Text,                    // the original's column that tells rows apart
  out: cli.File,                // where to write the merged table
  conflicts: cli.File,          // the conflict file: fill it in, and run the same command again
  changes: cli.File?,           // where to list what the merge changed, and who changed it
  not_renamed: List<Text>,      // match this column of the original only by its name
  resaved: List<Side>,          // this copy went through a spreadsheet, which reformats cells
  separator: sheet.Separator?,  // the tables' separator, if their headers don't show it
}

Options is cli.Cli {
  original as "ORIGINAL",
  ours as "OURS",
  theirs as "THEIRS",
  key as "-k --key COLUMN",
  out as "-o --out FILE",
  conflicts as "-c --conflicts FILE",
  changes as "--changes FILE",
  not_renamed as "--not-renamed COLUMN",
  resaved as "--resaved",
  separator as "--separator"
}

const exit_finished: u8 = 0
const exit_open_conflicts: u8 = 1
const exit_trouble: u8 = 2

type Refusal { message: Text }

fn refusal(file: cli.File, reason: Str) -> Refusal {
  Refusal { message: "{file.text()}: {reason}" }
}

// True if the sheet has the cells of a file that was read at this path.
spec fn was_read(file: cli.File, parsed: Sheet) -> Bool {
  any io.read(path, _) returned bytes { path == file.path() and parsed.is_read_from(bytes) }
}

fn read_sheet(file: cli.File, options: Options, is_resaved: Bool) -> Sheet {
  claim if succeeds { was_read(file, result) and result.is_resaved == is_resaved }

  bytes = io.read(file.path())
  sheet.parse(bytes, options.separator, is_resaved) catch problem {
    fail refusal(file, problem.message())
  }
}

fn read_original(options: Options) -> Table {
  claim if succeeds {
    was_read(options.original, result.sheet) and result.key_name() == options.key
  }

  parsed = read_sheet(options.original, options, is_resaved: false)
  if options.not_renamed.first_where(name => not parsed.names.has(name)) is some(unknown) {
    fail refusal(options.original, "there's no column \"{unknown}\", which --not-renamed names")
  }

  keyed.by_name(parsed, options.key) catch problem {
    fail refusal(options.original, problem.message())
  }
}

fn read_copy(side: Side, file: cli.File, original: Table, options: Options) -> Table {
  proved require original.key_name() == options.key
  claim if succeeds { was_read(file, result.sheet) }
  claim if succeeds { result.sheet.is_resaved == options.resaved.has(side) }
  claim if succeeds {
    renames.is_key_column(original, result.sheet, result.key_column)
  }

  // Sorting a copy, header and all, never makes a product the header.
  claim if succeeds and terms.is_plainly_sorted(result.sheet, original) {
    result.sheet.names == original.sheet.names
  }

  parsed = read_sheet(file, options, options.resaved.has(side))
  may_be_renamed = not options.not_renamed.has(options.key)
  edited = {
    if may_be_renamed and renames.key_candidates(original, parsed) is [key_column] {
      keyed.by_position(parsed, key_column, original.row_of)
    } else {
      keyed.by_name(parsed, options.key, original.row_of)
    }
  } catch problem {
    fail refusal(file, problem.message())
  }

  if header.misplacement(original, edited) is some(sign) { fail refusal(file, sign.message()) }
  edited
}

fn match_new_keys(file: cli.File, take edited: Table, original: Table, other: Table) -> Table {
  claim if succeeds {
    result.sheet == (old edited).sheet and result.is_matched_with(original.row_of, other.row_of)
  }

  keyed.match_new_keys(edited, original, other) catch problem {
    fail refusal(file, problem.message())
  }
}

fn read_grid(options: Options) -> Grid {
  claim if succeeds {
    was_read(options.original, result.original.sheet)
      and was_read(options.ours, result.ours.sheet)
      and was_read(options.theirs, result.theirs.sheet)
      and result.original.key_name() == options.key
  }

  // Only a copy that's named is taken to be resaved.
  claim if succeeds {
    result.ours.sheet.is_resaved == options.resaved.has(:ours)
      and result.theirs.sheet.is_resaved == options.resaved.has(:theirs)
  }

  // Each copy's keys stand for the original's, or else for the other copy's.
  claim if succeeds {
    result.theirs.is_matched_with(result.original.row_of, result.ours.row_of)
      and any read_copy(side, _, _, _) returned other {
        side == :theirs and result.ours.is_matched_with(result.original.row_of, other.row_of)
      }
  }

  original = read_original(options)
  var ours = read_copy(:ours, options.ours, original, options)
  var theirs = read_copy(:theirs, options.theirs, original, options)
  ours = match_new_keys(options.ours, ours, original, theirs)
  theirs = match_new_keys(options.theirs, theirs, original, ours)
  Grid(original, ours, theirs, options.not_renamed)
}

// Checks every pair of files, before any work is done. These are what each output mustn't replace:
//   --conflicts  the three tables
//   --out        the three tables, and --conflicts or any other conflict file
//   --changes    the three tables, --conflicts or any other conflict file, and --out
fn refuse_unsafe_outputs(options: Options) {
  refuse_to_overwrite_tables(options.out, options)
  refuse_to_overwrite_tables(options.conflicts, options)
  refuse_to_overwrite_answers(options.out, options)
  if options.changes is some(list) {
    refuse_to_overwrite_tables(list, options)
    refuse_to_overwrite_answers(list, options)
    refuse_to_overwrite(list, options.out)
  }

  if io.stat(options.conflicts.path()) is some(found) and found.kind != :file {
    fail refusal(options.conflicts, "it has to be a file, since it's both read and written")
  }
}

fn refuse_to_overwrite(output: cli.File, other: cli.File) {
  if io.is_same_file(output.path(), other.path()) {
    fail refusal(output, "writing it would overwrite {other.text()}")
  }
}

fn refuse_to_overwrite_tables(output: cli.File, options: Options) {
  refuse_to_overwrite(output, options.original)
  refuse_to_overwrite(output, options.ours)
  refuse_to_overwrite(output, options.theirs)
}

// A pipe or a device isn't read, since that could wait forever, and it has nothing to lose.
fn may_hold_answers(path: Path) -> Bool {
  io.stat(path)?.kind == :file and conflict_file.may_hold_answers(io.read(path))
}

fn refuse_to_overwrite_answers(output: cli.File, options: Options) {
  refuse_to_overwrite(output, options.conflicts)
  if may_hold_answers(output.path()) {
    fail refusal(output, "it's a conflict file, and writing it would lose any answers in it")
  }
}

type ChangeList { file: cli.File, text: Text }

// Saves the conflict file, then the list and then the merged table, so that a new merged table is
// never left beside an old list.
//
// The checks here cover no new pair. Two paths can only be seen to name one file once it exists, so
// after each save, the outputs that are still to come are checked against it again.
fn save_outputs(
  options: Options,
  seen: file_changes.Snapshot,
  decided: Outcome,
  changes: ChangeList?,
) {
  if decided.conflict_file is some(text) {
    seen.replace_if_unchanged(options.conflicts.path(), text)
  }

  refuse_to_overwrite(options.out, options.conflicts)
  if changes is some(list) {
    refuse_to_overwrite(list.file, options.conflicts)
    io.save(list.file.path(), list.text)
    refuse_to_overwrite(options.out, list.file)
  }

  io.save(options.out.path(), decided.merged_file)
}

spec fn was_saved(file: cli.File, text: Text) -> Bool {
  any io.save(path, bytes, _) returned _ { path == file.path() and bytes == text }
}

// Returns the number of conflicts that are still open.
fn run(options: Options) -> Int {
  // No output is written until it's known not to be one of the three tables.
  claim before io.save(path, _, _) {
    io.is_same_file(path, options.original.path()) returned false
      and io.is_same_file(path, options.ours.path()) returned false
      and io.is_same_file(path, options.theirs.path()) returned false
  }

  claim before file_changes.Snapshot.replace_if_unchanged(_, path, _, _) {
    io.is_same_file(path, options.original.path()) returned false
      and io.is_same_file(path, options.ours.path()) returned false
      and io.is_same_file(path, options.theirs.path()) returned false
  }

  // Neither the merged table nor the list replaces this run's conflict file, or any other.
  claim before io.save(path, _, _) {
    last io.is_same_file(path, options.conflicts.path()) returned false
      and last may_hold_answers(path) returned false
  }

  // A pipe or a device is never read for answers, since that could wait forever.
  claim before file_changes.snapshot(path, _) {
    any io.stat(seen) returned found { seen == path and (found is none or found?.kind == :file) }
  }

  // The outcome is decided once, from the three tables and the conflict file as they were read.
  claim outcome.decide.calls.size <= 1
  claim before outcome.decide(grid, saved) {
    (any read_grid(given) returned read { given == options and identical(read, grid) })
      and any file_changes.snapshot(path, _) returned seen {
        path == options.conflicts.path() and seen.bytes == saved
      }
  }

  // The list is made just if it's asked for, and under the same answers as the merged table.
  claim if options.changes is none { change_list.format never called }
  claim before change_list.format(grid, answers) {
    any outcome.decide(merged, _) returned decided {
      identical(merged, grid) and identical(decided.answers, answers)
    }
  }

  // Each output gets exactly what was decided, and the conflict file only if it hasn't changed.
  claim before io.save(path, bytes, _) {
    path == options.out.path()
        and (any outcome.decide returned decided { bytes == decided.merged_file })
      or options.changes?.path() == path and any change_list.format returned text { bytes == text }
  }

  claim before file_changes.Snapshot.replace_if_unchanged(seen, path, bytes, _) {
    path == options.conflicts.path() and any outcome.decide(_, saved) returned decided {
      seen.bytes == saved and decided.conflict_file is some(text) and bytes == text
    }
  }

  // The merged table is only saved after any list that's asked for, and never over it.
  claim before io.save(path, bytes, _) {
    if options.changes is some(list) {
      any change_list.format returned text {
        path == list.path()
            and bytes == text
            and io.is_same_file(path, options.out.path()) returned false
          or was_saved(list, text) and last io.is_same_file(path, list.path()) returned false
      }
    }
  }

  // A run only succeeds once it has saved each output, and returns the count that was decided.
  claim if succeeds {
    any outcome.decide returned decided {
      was_saved(options.out, decided.merged_file)
        and (if options.changes is some(list) {
          any change_list.format returned text { was_saved(list, text) }
        })
        and result == decided.open_count
        and (decided.conflict_file is none or file_changes.Snapshot.replace_if_unchanged returned _)
    }
  }

  claim before say_finished(_) {
    any outcome.decide returned decided {
      was_saved(options.out, decided.merged_file) and decided.open_count == 0
    }
  }

  claim never uses files except [files.read, io.save, file_changes.Snapshot.replace_if_unchanged]

  refuse_unsafe_outputs(options)
  grid = read_grid(options)
  seen = file_changes.snapshot(options.conflicts.path())
  decided = outcome.decide(grid, seen.bytes) catch problem {
    fail refusal(options.conflicts, problem.message)
  }

  list = options.changes.map(file => ChangeList {
    file,
    text: change_list.format(grid, decided.answers),
  })

  save_outputs(options, seen, decided, list)
  print_summary(options, grid, decided)
  decided.open_count
}

fn print_summary(options: Options, grid: Grid, decided: Outcome) {
  for change in summary.changes(grid, :ours) { say("ours ({options.ours.text()}) {change}") }
  for change in summary.changes(grid, :theirs) { say("theirs ({options.theirs.text()}) {change}") }
  for cell in decided.rounded_cells {
    place = "the key \"{cell.key}\" in the column \"{cell.heading}\""
    say("warning: \"{cell.text}\" has lost digits, at {place}")
  }

  open_count = decided.open_count
  if open_count == 0 {
    say_finished(options.out)
  } else {
    say("{options.out.text()} has {open_count.with_noun("open conflict", "open conflicts")}.")
    say("Fill in the \"choice\" column of {options.conflicts.text()}, and run this again.")
  }
}

fn say_finished(out: cli.File) { say("{out.text()} is finished.") }

// A column's name may have line breaks or escape codes in it.
fn say(line: Str) { io.print_error(printf.replace_control_chars(line)) }

fn main() -> u8 {
  // Once the command line is accepted, 0 means that no conflict is open, and 1 that some are.
  claim if run called {
    (result == 0) == (any run returned open { open == 0 })
      and (result == 1) == (any run returned open { open != 0 })
  }

  claim before run(given) {
    any cli.read<Options> returned options { given == options }
  }

  claim run called or cli.read<Options> failed _
  claim never uses files except [run]

  options = cli.read<Options>("tablemerge") catch e { return cli.report(e) }
  open_count = run(options) catch failure {
    message = match failure {
      Refusal(refused) => copy refused.message
      io.Error(error) => "{error.unquoted()}"
    }

    return io.report(exit_trouble, "tablemerge: {system.unquoted_line(message)}")
  }

  if open_count == 0 { exit_finished } else { exit_open_conflicts }
}

// The command line and the files. No other module reaches outside the program.
import cli
import io
import system
import ./grid { Grid }
import ./keyed { Table }
import ./merge
import ./renames
import ./sheet { Sheet }

// Merges two edited copies of a CSV file, cell by cell.
data Options {
  original: cli.File,       // the table that both copies started from
  ours: cli.File,           // one edited copy
  theirs: cli.File,         // the other edited copy
  key: Text,                // the original's column that tells rows apart
  out: cli.File,            // where to write the merged table
  not_renamed: List<Text>,  // match this column of the original only by its name
}

Options is cli.Cli {
  original as "ORIGINAL",
  ours as "OURS",
  theirs as "THEIRS",
  key as "-k --key COLUMN",
  out as "-o --out FILE",
  not_renamed as "--not-renamed COLUMN"
}

const exit_finished: u8 = 0
const exit_open_conflicts: u8 = 1
const exit_trouble: u8 = 2

type Refusal { message: Text }

fn refusal(file: cli.File, reason: Str) -> Refusal {
  Refusal { message: "{file.text()}: {reason}" }
}

fn read_sheet(file: cli.File) -> Sheet {
  bytes = io.read(file.path())
  sheet.parse(bytes) catch problem { fail refusal(file, problem.message()) }
}

fn read_original(options: Options) -> Table {
  parsed = read_sheet(options.original)
  if options.not_renamed.first_where(name => not parsed.names.has(name)) is some(unknown) {
    fail refusal(options.original, "there's no column \"{unknown}\", which --not-renamed names")
  }

  keyed.by_name(parsed, options.key) catch problem {
    fail refusal(options.original, problem.message())
  }
}

fn read_copy(file: cli.File, original: Table, options: Options) -> Table {
  parsed = read_sheet(file)
  may_be_renamed = not options.not_renamed.has(options.key)
  {
    if may_be_renamed and renames.key_candidates(original, parsed) is [key_column] {
      keyed.by_position(parsed, key_column)
    } else {
      keyed.by_name(parsed, options.key)
    }
  } catch problem {
    fail refusal(file, problem.message())
  }
}

fn read_grid(options: Options) -> Grid {
  original = read_original(options)
  ours = read_copy(options.ours, original, options)
  theirs = read_copy(options.theirs, original, options)
  Grid(original, ours, theirs, options.not_renamed)
}

fn refuse_to_overwrite(output: cli.File, other: cli.File) {
  if io.is_same_file(output.path(), other.path()) {
    fail refusal(output, "writing it would overwrite {other.text()}")
  }
}

fn refuse_to_overwrite_tables(output: cli.File, options: Options) {
  refuse_to_overwrite(output, options.original)
  refuse_to_overwrite(output, options.ours)
  refuse_to_overwrite(output, options.theirs)
}

// Returns the number of conflicts that are still open.
fn run(options: Options) -> Size {
  refuse_to_overwrite_tables(options.out, options)
  grid = read_grid(options)
  rows = merge.merged(grid, Map()) catch repeated {
    fail Refusal { message: "with these answers, two columns would be named \"{repeated.name}\"" }
  }

  io.save(options.out.path(), grid.original.sheet.style.format(rows))
  merge.conflicts(grid).size
}

fn main() -> u8 {
  options = cli.read<Options>("tablemerge") catch e { return cli.report(e) }
  open_count = run(options) catch failure {
    message = match failure {
      Refusal(refused) => copy refused.message
      io.Error(error) => "{error.unquoted()}"
    }

    return io.report(exit_trouble, "tablemerge: {system.unquoted_line(message)}")
  }

  if open_count == 0 { exit_finished } else { exit_open_conflicts }
}

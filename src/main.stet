// districts FIGURES CHANGES
//
// Loads the two files, and shows the districts until the user quits. With --from and --to, it
// prints the comparison of those years instead, or with --doubts too, that comparison's doubts.
// With --map, the comparison has a row for each district of one year.
import cli
import io
import screen_io { ScreenIo }
import system
import terminal
import extra/term_ui as ui
import ./app { App, Atlas }
import ./areas { Period }
import ./changes
import ./doubts { Doubt }
import ./figures
import ./history { History }
import ./printout
import ./report { Report }
import ./sheet { BadRows, Mistake, Year }
import ./view
import ./wording

// Unlike a Year, this may be one that no file can have. There are then just no figures for it.
type AskedYear = Int where 1 <= it <= 9999

// Browses districts through mergers, splits and renamings.
data Options {
  figures: cli.File,
  changes: cli.File,
  column: Text?,     // the heading of the figures to use, if there are several
  from: AskedYear?,  // print the comparison of this year and --to as CSV, with no screen
  to: AskedYear?,    // the other year to compare
  doubts: Bool,      // print the districts that have no row for --from or --to, and not the areas
  map: AskedYear?,   // print a row for each district of this year, which is --from or --to
}
  where (from is none) == (to is none), "--from and --to go together",
    not doubts or from is not none, "--doubts needs --from and --to",
    map is none or from is not none, "--map needs --from and --to",
    map is none or map == from or map == to, "--map has to be the year of --from or --to",
    map is none or not doubts, "--map and --doubts don't go together"

Options is cli.Cli {
  figures as "FIGURES",
  changes as "CHANGES",
  column as "--column HEADING",
  from as "--from YEAR",
  to as "--to YEAR",
  map as "--map YEAR"
}

// How long the program has to finish after a signal such as SIGTERM.
const time_to_stop = 5s

// Any further mistakes in the files are only counted.
const max_messages = 50

type Failure { message: LogLine }

// All that's wrong with the two files, short of clashes between their rows.
type BadFiles { failures: List<Failure> }

fn mistake_in(file: cli.File, mistake: Mistake) -> Failure {
  place = "{file.path().display()}, line {mistake.line}"
  Failure { message: system.unquoted_line("{place}: {mistake.message}") }
}

// Returns none if anything's wrong with the file, and adds that to `failures`.
fn read_file<T: Owned>(
  file: cli.File,
  edit failures: List<Failure>,
  parse: fn(Str) -> T fails Mistake | BadRows,
) -> T? {
  some(parse(io.read_text(file.path()))) catch e {
    match e {
      io.Error(reason) => failures.push(Failure { message: "{reason}" })
      Mistake(mistake) => failures.push(mistake_in(file, mistake))
      BadRows(bad) => for mistake in bad.mistakes { failures.push(mistake_in(file, mistake)) }
    }

    none
  }
}

fn load(options: Options) -> History {
  var failures = List<Failure>()
  figures_read =
    read_file(options.figures, edit failures, text => figures.parse(text, options.column))
  changes_read = read_file(options.changes, edit failures, text => changes.parse(text))
  (some(unchecked), some(listed)) = (figures_read, changes_read) else fail BadFiles { failures }
  loaded = unchecked.check() catch e { fail mistake_in(options.figures, e) }
  history.build(loaded, listed) catch conflict {
    fail match conflict {
      :in_figures(mistake) => mistake_in(options.figures, mistake)
      :in_changes(mistake) => mistake_in(options.changes, mistake)
    }
  }
}

// Takes over the terminal, runs the view until it ends, and then puts the terminal back. Standard
// output may be going to a file, to take the printout.
fn run_on_screen(edit state: App, atlas: Atlas) -> ui.Ending {
  // Nothing here needs the mouse, and without it the terminal can select numbers to copy.
  options = ui.Options { uses_mouse: false }
  (ending, received) = terminal.take_over_output(() => {
    terminal.full_screen(time_to_stop, screen => with ScreenIo = screen.io() {
      ui.run(edit state, options, (edit draft, edit provider) => with ui.View = edit provider {
        view.show(edit draft, atlas)
      })
    })
  }) catch e {
    fail Failure { message: "can't use the terminal: {e}" }
  }

  // If a signal stopped the program, it exits by that signal once main has returned.
  if received is some(signal) { Signals.exit_with_signal(signal) }
  ending
}

// Prints a row for each area, or for each district that's there in `map_year`.
fn print_report(past: History, printed: Report, map_year: Year? = none) {
  text = match map_year {
    none => printout.to_csv(past, printed)
    some(year) => printout.map_to_csv(past, printed, year)
  }

  io.write_stdout(text) catch e { fail Failure { message: "can't print the comparison: {e}" } }

  for warning in printed.warnings() {
    Log.line("districts: {system.unquoted_line(wording.full_warning(warning))}")
  }
}

fn print_doubts(past: History, printed: [Doubt]) {
  io.write_stdout(printout.doubts_to_csv(past, printed)) catch e {
    fail Failure { message: "can't print the doubts: {e}" }
  }
}

fn year_in(past: History, asked: AskedYear) -> Year {
  past.years.first_where(year => year == asked)
    else fail Failure { message: "there are no figures for {asked}" }
}

fn period_in(past: History, from: AskedYear, to: AskedYear) -> Period {
  Period.between(year_in(past, from), year_in(past, to))
    else fail Failure { message: "--from and --to are the same year" }
}

fn browse(atlas: Atlas) -> u8 {
  var state = App.new(atlas)
  if run_on_screen(edit state, atlas) is :interrupted { return 130 }  // as a shell reports Ctrl-C
  match state.printing {
    some(:areas(report)) => print_report(atlas.past, report)
    some(:doubts(report)) => print_doubts(atlas.past, report.doubts)
    none => {}
  }

  0
}

fn run(options: Options) -> u8 {
  past = load(options)
  (some(from), some(to)) = (options.from, options.to) else return browse(Atlas.of(past))
  period = period_in(past, from, to)
  if options.doubts {
    print_doubts(past, doubts.find(past, period))
  } else {
    print_report(past, Report.of(past, period), options.map.map(year => year_in(past, year)))
  }

  0
}

fn log_failures(failures: [Failure]) {
  for failure in failures.first_items(max_messages) { Log.line("districts: {failure.message}") }
  more = failures.size - max_messages
  if more == 1 { Log.line("districts: there is 1 more mistake") }
  if more > 1 { Log.line("districts: there are {more} more mistakes") }
}

fn main() -> u8 {
  options = cli.read<Options>("districts") catch e { return cli.report(e) }
  run(options) catch e {
    match e {
      Failure(failure) => log_failures([failure])
      BadFiles(bad) => log_failures(bad.failures)
    }

    1
  }
}

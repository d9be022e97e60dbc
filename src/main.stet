// districts FIGURES CHANGES
//
// Loads the two files, and shows the districts until the user quits.
import cli
import io
import screen_io { ScreenIo }
import system
import terminal
import extra/term_ui as ui
import ./app { App, Atlas }
import ./changes
import ./figures
import ./history { History }
import ./sheet { Mistake }
import ./view

// Browses districts through mergers, splits and renamings.
data Options {
  figures: cli.File,
  changes: cli.File,
  column: Text?,  // the heading of the figures to use, if there are several
}

Options is cli.Cli {
  figures as "FIGURES", changes as "CHANGES", column as "--column HEADING"
}

// How long the program has to finish after a signal such as SIGTERM.
const time_to_stop = 5s

type Failure { message: LogLine }

fn read_file(file: cli.File) -> Text {
  io.read_text(file.path()) catch e { fail Failure { message: "{e}" } }
}

fn mistake_in(file: cli.File, mistake: Mistake) -> Failure {
  place = "{file.path().display()}, line {mistake.line}"
  Failure { message: system.unquoted_line("{place}: {mistake.message}") }
}

fn load(options: Options) -> History {
  (figures_text, changes_text) = (read_file(options.figures), read_file(options.changes))
  loaded = figures.parse(figures_text, options.column) catch e {
    fail mistake_in(options.figures, e)
  }

  listed = changes.parse(changes_text) catch e { fail mistake_in(options.changes, e) }
  history.build(loaded, listed) catch conflict {
    fail match conflict {
      :in_figures(mistake) => mistake_in(options.figures, mistake)
      :in_changes(mistake) => mistake_in(options.changes, mistake)
    }
  }
}

// Takes over the terminal, runs the view until it ends, and then puts the terminal back.
fn run_on_screen(edit state: App, atlas: Atlas) -> ui.Ending {
  (ending, received) = terminal.full_screen(time_to_stop, screen => with ScreenIo = screen.io() {
    ui.run(edit state, (edit draft, edit provider) => with ui.View = edit provider {
      view.show(edit draft, atlas)
    })
  }) catch e {
    fail Failure { message: "can't use the terminal: {e}" }
  }

  // If a signal stopped the program, it exits by that signal once main has returned.
  if received is some(signal) { Signals.exit_with_signal(signal) }
  ending
}

fn run(options: Options) -> u8 {
  atlas = Atlas.of(load(options))
  var state = App.new(atlas)
  match run_on_screen(edit state, atlas) {
    :quit => 0
    :interrupted => 130  // as a shell reports Ctrl-C
  }
}

fn main() -> u8 {
  options = cli.read<Options>("districts") catch e { return cli.report(e) }
  run(options) catch failure { io.report(1, "districts: {failure.message}") }
}

// dive [FILE]
//
// Explores the Mandelbrot set on the terminal until the viewer quits.
import cli
import io
import screen_io { ScreenIo }
import system
import terminal
import extra/term_ui as ui
import ./app { App }
import ./bookmarks
import ./view

// Nothing else can overwrite or remove the bookmarks.
claim never uses files except [bookmarks.load, bookmarks.add]

// Explores the Mandelbrot set.
data Options {
  file: cli.File?,  // where bookmarks are kept, or else dive-bookmarks.json in this folder
}

Options is cli.Cli { file as "FILE" }

// How long the program has to finish after a signal such as SIGTERM.
const time_to_stop = 5s

// Takes over the terminal for as long as the view runs, and then puts it back.
fn run_on_screen(bookmark_file: Path) -> ui.Ending {
  var app = App.new()
  (ending, received) = terminal.full_screen(time_to_stop, screen => with ScreenIo = screen.io() {
    view.explore(edit app, bookmark_file)
  })

  // The screen is gone, and the viewer may not have seen this there.
  if app.notices.has_warning() and app.notices.showing is some(warning) {
    Log.line("dive: {system.unquoted_line(warning.text)}")
  }

  // If a signal stopped the program, it exits by that signal once main has returned.
  if received is some(signal) { Signals.exit_with_signal(signal) }
  ending
}

// If there's no terminal at all, that's for `terminal.full_screen` to report.
fn is_terminal_without_colors() -> Bool {
  Terminal.is_terminal(:output) and terminal.palette(:output) is :plain | :no_color
}

fn main() -> u8 {
  options = cli.read<Options>("dive") catch e { return cli.report(e) }
  if is_terminal_without_colors() {
    return io.report(1, "dive: needs a terminal with colors, so check NO_COLOR and TERM")
  }

  bookmark_file: Path = options.file?.path() else "dive-bookmarks.json"
  ending = run_on_screen(bookmark_file) catch e {
    return io.report(1, "dive: can't use the terminal: {e}")
  }

  match ending {
    :quit => 0
    :interrupted => 130  // as a shell reports Ctrl-C
  }
}

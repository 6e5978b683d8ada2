// drafts FILE
//
// A writing editor whose drafts survive crashes.
import cli
import io
import screen_io { ScreenIo }
import terminal
import extra/term_ui as ui
import ./app { App }
import ./manuscript
import ./view

// Edits FILE, and keeps a journal from which unsaved work is recovered after a crash.
data Options { file: cli.File }

Options is cli.Cli { file as "FILE" }

// How long the program has to finish after a signal such as SIGTERM.
const time_to_stop = 5s

type Failure { message: LogLine }

fn run_on_screen(edit app: App) {
  (_, received) = terminal.full_screen(time_to_stop, screen => with ScreenIo = screen.io() {
    // The mouse is left to the terminal, so that text can be selected and copied as usual.
    ui.run_without_undo(ui.Options { uses_mouse: false }, (edit provider) => {
      with ui.View = edit provider { view.show(edit app) }
    })
  }) catch e {
    fail Failure { message: "can't use the terminal: {e}" }
  }

  // This takes effect when main returns.
  if received is some(signal) { Signals.exit_with_signal(signal) }
}

fn run(path: Path) {
  file = manuscript.read(path) catch e { fail Failure { message: "can't read {e}" } }
  text = file.text() else fail Failure { message: "{path.display()} isn't UTF-8 text" }
  var app = App.new(path.display(), text)
  run_on_screen(edit app)
}

fn main() -> u8 {
  options = cli.read<Options>("drafts") catch e { return cli.report(e) }
  run(options.file.path()) catch failure { return io.report(1, "drafts: {failure.message}") }
  0
}

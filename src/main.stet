// drafts FILE
//
// A writing editor whose drafts survive crashes.
import cli
import io
import screen_io { ScreenIo }
import tasks
import terminal
import extra/term_ui as ui
import ./app { App }
import ./holder { Holder }
import ./keeper { Keeper }
import ./mailbox { Mail }
import ./manuscript
import ./recorder { Recorder }
import ./view

// These are the only ways to change a file, and the keeper's claims say when it may save or clear.
claim never uses files except [
  files.read,
  Holder.flush,
  Holder.trim,
  manuscript.save,
  manuscript.sync,
  recorder.lock,
  recorder.tidy,
  Recorder.append,
  Recorder.fold,
  Recorder.put_back,
  Recorder.clear,
]

claim never uses manuscript.save except [Keeper.handle]
claim never uses Recorder.clear except [Keeper.handle]
claim never uses Holder.release except [Keeper.handle]
claim never uses Holder.trim except [Keeper.write_in_order]
claim never uses App.allow_replacing except [App.replace_file, App.accept_review]

// Nothing goes around the functions that are proved to carry the changes and their count.
claim never uses Mail.send except [update]
claim never uses App.collect_requests except [update]
claim never uses App.receive except [update]
claim never uses Mail.collect_work except [Keeper.handle_mail]
claim never uses Recorder.record except [Keeper.handle_mail, keeper.record_waiting]
claim never uses keeper.record_waiting except [Keeper.handle_mail, Keeper.write_in_order]
claim never uses Mail.report except [Keeper.report]

// Edits FILE, and keeps a journal from which unsaved work is recovered after a crash.
data Options { file: cli.File }

Options is cli.Cli { file as "FILE" }

// How long the program has to finish after a signal such as SIGTERM.
const time_to_stop = 5s

type Failure { message: LogLine }

fn unreadable(cause: io.Error) -> Failure {
  if cause.reason is :not_file {
    return Failure { message: "{cause.path} isn't an ordinary file" }
  }

  Failure { message: "can't read {cause}" }
}

// Runs one pass of the view, and carries the mail between the editor and the keeper.
fn update(edit app: App) {
  // After each pass, the keeper has been sent exactly the changes that she has made.
  claim Mail.send.calls.size == 1 and app.sent == app.draft.history.changes
  claim last Mail.send(requests) returned _
    and old app.sent + mailbox.changes_in(requests) == app.sent
  claim app.draft.history.start == old app.draft.history.start

  claim before App.receive(_, report) {
    last Mail.collect_reports returned reports and reports.has(report)
  }

  // Only her own key saves, gives up a draft or lets it replace another version of the file.
  claim before App.request(_, request) {
    match request {
      :save => view.is_ctrl('s') returned true or view.answer('r') returned true
      :discard => view.answer('d') returned true
      :allow_replacing(_) => view.answer('r') returned true
      :record(_) | :hold(_) | :hold_more(_) | :hold_less(_) | :release => true
      :take_back(_) | :close | :keep => true
    }
  }

  for report in Mail.collect_reports() { app.receive(report) }
  view.show(edit app)
  Mail.send(app.collect_requests())
}

fn run_on_screen(edit app: App) {
  // The mouse is left to the terminal, so that text can be selected and copied as usual.
  options = ui.Options { uses_mouse: false, redraw_on: mailbox.has_reported }
  (_, received) = terminal.full_screen(time_to_stop, screen => with ScreenIo = screen.io() {
    ui.run_without_undo(options, (edit provider) => with ui.View = edit provider {
      update(edit app)
    })
  }) catch e {
    fail Failure { message: "can't use the terminal: {e}" }
  }

  // This takes effect when main returns.
  if received is some(signal) { Signals.exit_with_signal(signal) }
}

// The keeper is never canceled, so it writes the last changes even after a signal or a failure of
// the terminal.
fn run_with_keeper(take app: App, take keeper: Keeper) {
  screen_failure = tasks.cancel_when_with(
    edit keeper,
    () => {
      failure: Failure? = {
        run_on_screen(edit app)
        none
      } catch e {
        e
      }

      // Returning would cancel the keeper, so this waits until the keeper's end cancels it instead.
      Mail.stop()
      while not tasks.is_canceled() { _ = tasks.sleep(forever) }
      failure
    },
    (edit running) => running.run(),
  )

  if screen_failure is some(failure) { fail failure }
  lost = app.draft.change_count - keeper.progress.safe_count
  if lost > 0 {
    fail Failure {
      message: "the journal lacks the last {lost} of this run's changes, because it couldn't be written",
    }
  }

  if keeper.progress.problem is some(problem) {
    fail Failure { message: "the journal couldn't be written: {problem}" }
  }
}

// Returns the editor and its keeper, as they are at the start.
fn open(name: Str, path: Path, take lock: io.Lock) -> (App, Keeper) {
  // Both begin from the same draft, with no changes.
  claim if succeeds {
    result.0.draft.history == result.1.history()
      and result.0.draft.change_count == 0
      and result.0.progress.safe_count == 0
  }

  // A recovery writes nothing but the very journal that it found.
  claim never uses Keeper.handle
  claim Recorder.append never called and Recorder.fold never called
  claim before Recorder.put_back(resumed) {
    any recorder.read(_) returned :recovered(found, bytes) {
      resumed.inherited == bytes and resumed.text == found.text and resumed.base == found.base
    }
  }

  file = manuscript.read(path) catch e { fail unreadable(e) }
  leftover = recorder.read(path) catch e { fail unreadable(e) }
  held = holder.read(path) catch e { fail unreadable(e) }
  if leftover is :damaged {
    journal = recorder.journal_for(path).display()
    fail Failure {
      message: "{journal} is damaged, and may still hold your text. Move it somewhere else, and start again",
    }
  }

  if leftover is :recovered(found, bytes)
      and App.recovering(name, file, found) is some(recovering) {
    var app = recovering
    app.inherit_cut(held)
    return (app, Keeper.start(Recorder.resume(path, lock, found, bytes), Holder.new(held)))
  }

  if not file.is_utf8() {
    fail Failure { message: "{path.display()} isn't UTF-8 text" }
  }

  text = file.text()
  ignored_size = if leftover is :recovered(found, _) { found.ignored_size } else { 0 }
  var app = App.new(name, text, ignored_size)
  app.inherit_cut(held)
  (app, Keeper.start(Recorder.new(path, lock, file.fingerprint(), text), Holder.new(held)))
}

fn edit_file(name: Str, path: Path, take lock: io.Lock) {
  (app, keeper) = open(name, path, lock)
  run_with_keeper(app, keeper)
}

fn run(file: cli.File) {
  name = file.path().display()
  manuscript.check_ordinary(file.path()) catch e { fail unreadable(e) }
  path = recorder.file_named(file.path()) catch e { fail unreadable(e) }
  lock = recorder.lock(path) catch e {
    if e.reason is :busy {
      fail Failure { message: "{path.display()} is open in another window" }
    }

    fail Failure { message: "can't keep a journal: {e}" }
  }

  edit_file(name, path, lock) catch failure {
    recorder.tidy(path)
    fail failure
  }

  recorder.tidy(path)
}

fn main() -> u8 {
  options = cli.read<Options>("drafts") catch e { return cli.report(e) }

  // Before and after the editor has the screen, the terminal turns Ctrl-Z into this signal. It's
  // caught until the process ends, and never read.
  _ = Signals.open_queue([:tstp])
  run(options.file) catch failure { return io.report(1, "drafts: {failure.message}") }
  0
}

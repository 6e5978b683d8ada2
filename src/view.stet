// The whole screen, and the keys that aren't for typing. This file chooses which screen to show,
// and has what they share.
part view_editor, view_notices, view_questions, view_review

import unicode
import extra/term_ui as ui
import extra/tui
import ./app { App, Comparing, Occasion }
import ./finder { Finder }
import ./mailbox { Progress }
import ./review
import ./wording { Length, Wording, rows_for }

const plain_style = tui.Style {}
const bar_style = tui.Style { reverse: true }
const safe_style = tui.Style { color: :green }
const waiting_style = tui.Style { color: :yellow }
const alarm_style = tui.Style { color: :red, bold: true }
const quiet_style = tui.Style { dim: true }

pub fn show(edit app: App) {
  claim app.draft.history.start == old app.draft.history.start

  // This costs each key another pass of the view, so it's only there when it's needed.
  if app.clipboard.is_growing() {
    ui.intercept_keys(event => {
      app.end_run_unless_ctrl_k(event)
      false
    })
  }

  // The keeper's answer has to be about the draft that she leaves, and Ctrl-C mustn't cut it short.
  if app.is_leaving { ui.intercept_keys(_ => true) }

  ui.with_size((columns, rows) => {
    if edit app.mode is :comparing(comparing) | :asking_to_accept(comparing) {
      show_review(app.name, app.progress, edit comparing)
      occasion = copy comparing.occasion
      handle_review_keys(edit app, occasion)
    } else {
      show_editor(edit app)
    }

    window = Window { columns, rows }
    if app.mode is :asking_to_quit { ask_to_quit(edit app, window) }
    if app.mode is :asking_to_replace(_) { ask_to_replace(edit app, window) }
    if app.mode is :asking_to_accept(comparing) {
      ask_to_accept(edit app, window, comparing.review.replaced_count(), comparing.file.is_utf8())
    }
  })

  if app.mode is :finished { ui.quit() }
  ignore_ctrl_z()
}

// The library would suspend the program at a Ctrl-Z that nothing has taken. A dialog needs its own.
fn ignore_ctrl_z() { _ = is_ctrl('z') }

fn is_ctrl(letter: Char) -> Bool {
  claim if result { ui.is_pressed(:char(letter), mods: :ctrl) returned true }

  ui.is_pressed(:char(letter), mods: :ctrl)
}

fn wants_to_quit() -> Bool { is_ctrl('q') or is_ctrl('c') }

fn show_bar(left: Str, right: Str) {
  ui.row(gap: 2, padding: (1, 0), style: bar_style, () => {
    ui.label(left, width: :fill)
    ui.label(right)
  })
}

// The room that `show_line` and `show_help` have, on a screen of this width.
fn line_width(columns: Size) -> Int { columns - 2 }

fn show_line(text: Str, style: tui.Style) { ui.row(padding: (1, 0), () => ui.text(text, style)) }

// Help doesn't wrap, so that it leaves room for the text on a small screen.
fn show_help(text: Str) { ui.row(padding: (1, 0), () => ui.label(text, quiet_style)) }

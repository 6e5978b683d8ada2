// The whole screen, and the keys that aren't for typing.
import unicode
import extra/term_ui as ui
import extra/tui
import ./app { App, Comparing, Occasion }
import ./finder { Finder }
import ./keeper { Progress }
import ./review

const plain_style = tui.Style {}
const bar_style = tui.Style { reverse: true }
const safe_style = tui.Style { color: :green }
const waiting_style = tui.Style { color: :yellow }
const alarm_style = tui.Style { color: :red, bold: true }
const quiet_style = tui.Style { dim: true }

const not_utf8_warning = Warning {
  text: "The file isn't UTF-8. What shows as \u{fffd} is lost on saving.",
  brief: "Not UTF-8: \u{fffd} lost.",
}

fn journal_warning(problem: Str) -> Text { "Can't write the journal: {problem}. Still trying." }

pub fn show(edit app: App) {
  claim app.draft.history.start == old app.draft.history.start

  // This costs each key another pass of the view, so it's only there when it's needed.
  if app.clipboard.is_growing() {
    ui.intercept_keys(event => {
      app.end_run_unless_ctrl_k(event)
      false
    })
  }

  // The keeper's answer has to be about the draft that she leaves, and Ctrl-C mustn't cut it short.
  if app.is_leaving { ui.intercept_keys(_ => true) }

  ui.with_size((columns, rows) => {
    if edit app.mode is :comparing(comparing) | :asking_to_accept(comparing) {
      show_review(app.name, app.progress, edit comparing)
      occasion = copy comparing.occasion
      handle_review_keys(edit app, occasion)
    } else {
      show_editor(edit app)
    }

    window = Window { columns, rows }
    if app.mode is :asking_to_quit { ask_to_quit(edit app, window) }
    if app.mode is :asking_to_replace(_) { ask_to_replace(edit app, window) }
    if app.mode is :asking_to_accept(comparing) {
      ask_to_accept(edit app, window, comparing.review.replaced_count(), comparing.file.is_utf8())
    }
  })

  if app.mode is :finished { ui.quit() }
  ignore_ctrl_z()
}

// The library would suspend the program at a Ctrl-Z that nothing has taken. A dialog needs its own.
fn ignore_ctrl_z() { _ = is_ctrl('z') }

fn is_ctrl(letter: Char) -> Bool {
  claim if result { ui.is_pressed(:char(letter), mods: :ctrl) returned true }

  ui.is_pressed(:char(letter), mods: :ctrl)
}

fn wants_to_quit() -> Bool { is_ctrl('q') or is_ctrl('c') }

fn show_bar(left: Str, right: Str) {
  ui.row(gap: 2, padding: (1, 0), style: bar_style, () => {
    ui.label(left, width: :fill)
    ui.label(right)
  })
}

fn show_line(text: Str, style: tui.Style) { ui.row(padding: (1, 0), () => ui.text(text, style)) }

// Help doesn't wrap, so that it leaves room for the text on a small screen.
fn show_help(text: Str) { ui.row(padding: (1, 0), () => ui.label(text, quiet_style)) }

fn ignored_warning(ignored_size: Size) -> Text {
  "An incomplete end of the journal was ignored ({ignored_size.with_noun("byte", "bytes")})."
}

fn show_editor(edit app: App) {
  state = if app.is_saved() { "no unsaved changes" } else { "not saved" }
  show_bar(app.name, "{app.draft.word_count.with_noun("word", "words")}, {state}")
  ui.with_size((columns, rows) => {
    ui.canvas((edit frame) => {
      app.page.draw(app.draft, edit frame)
      if app.mode is not :writing { frame.cursor = none }
    })

    show_footer(app, columns, rows - min_text_rows)
  })

  if is_ctrl('s') { app.save() }
  if app.draft.has_selection() and is_ctrl('c') { app.copy_selection() }
  if wants_to_quit() {
    app.stop_finding()
    app.quit()
  }

  ui.on_event(event => app.edit_draft(event))
}

// It takes two rows to show a match that wraps.
const min_text_rows = 2

// Shows all that's below the text. If that needs more than `rows`, the help goes first, and then
// the notices are shortened.
fn show_footer(app: App, columns: Size, rows: Int) {
  var spare_rows = rows
  if app.mode is :finding(finder) { spare_rows -= show_finder(finder) }
  if app.replaced_count is some(count) {
    show_line("{count.with_noun("match", "matches")} replaced.", plain_style)
    spare_rows -= 1
  }

  notices = draft_notices(app) + journal_warnings(app.ignored_size, none)
  alarm = app.progress.problem.map(problem => "{safe_count_of(app)}. {journal_warning(problem)}")
  spare_rows -= notices.sum(notice => rows_for(notice.text, columns))
  spare_rows -= if alarm is some(text) { rows_for(text, columns) } else { 1 }
  if spare_rows < 0 {
    show_briefly(draft_notices(app))
    show_briefly(journal_warnings(app.ignored_size, app.progress.problem))
    show_safety(app)
    return
  }

  for notice in notices { show_line(notice.text, notice.style) }
  if alarm is some(text) { show_line(text, alarm_style) } else { show_safety(app) }
  help = help_for(app)
  fits = help.full.lines().all(line => line.size <= columns - 2)
  lines = (if fits { help.full } else { help.brief }).lines()
  for line in lines.first_items(spare_rows) { show_help(line) }
}

fn draft_notices(app: App) -> List<Warning> {
  var notices = List<Warning>()
  if app.saves.problem is some(problem) {
    notices.push(Warning { text: "The file wasn't saved: {problem}.", brief: "Can't save." })
  }

  notices + cut_notices(app.progress)
}

fn cut_notices(progress: Progress) -> List<Warning> {
  count = progress.held_words else return []
  words = count.with_noun("word")
  [Warning { text: "A cut of {words} is held.", brief: "Cut of {words} held.", style: plain_style }]
}

// Each line of `brief` fits a row of 40.
data Help { full: Text, brief: Text }

fn help_for(app: App) -> Help {
  if app.is_leaving {
    return Help { full: "Waiting for the disk", brief: "Waiting for the disk" }
  }

  match app.mode {
    :finding(finder) if finder.new_text is none => Help {
      full: "Up/Down next   Tab whole words   Ctrl-T replace   Enter select   Esc go back",
      brief: "↑↓ Tab whole words ^T replace Esc back",
    }
    :finding(_) => Help {
      full: "Enter replace   Up/Down skip   Ctrl-A replace all   Esc close",
      brief: "Enter replace ↑↓ skip ^A all Esc close",
    }
    else => Help {
      full: "Ctrl-S save   Ctrl-Z undo   Ctrl-Y redo   Ctrl-F find   Ctrl-Q quit\n"
        + "Shift select   Ctrl-K cut paragraph   Ctrl-X cut   Ctrl-C copy   Ctrl-V paste",
      brief: "^S save ^Z/Y undo/redo ^F find ^Q quit\nShift select ^K/X cut ^C copy ^V paste",
    }
  }
}

// Returns how many rows it took.
fn show_finder(finder: Finder) -> Size {
  show_field("Find:", finder.query.phrase, finder.new_text is none)
  if finder.new_text is some(text) { show_field("Replace with:", text, true) }
  (place, count) = (finder.current + 1, finder.matches.size)
  status = if count == 0 {
    "no matches"
  } else {
    "match {place.with_commas()} of {count.with_commas()}"
  }

  switch = if finder.query.is_whole_words { ", whole words" } else { "" }
  ui.row(padding: (1, 0), () => ui.label("{status}{switch}"))
  if finder.new_text is none { 2 } else { 3 }
}

// A row that she types in. If it's too long, its end is shown.
fn show_field(title: Str, typed: Str, has_cursor: Bool) {
  ui.canvas(height: :fixed(1), (edit frame) => {
    frame.put(1, 0, title, tui.Style { bold: true })
    start = title.size + 2
    shown = unicode.truncate_start(typed.replace("\t", "⇥"), frame.columns - start - 1)
    frame.put(start, 0, shown, plain_style)
    if has_cursor { frame.cursor = frame.write_position() }
  })
}

fn safe_count_of(app: App) -> Text {
  changes = app.draft.change_count.with_noun("change", "changes")
  "{app.progress.safe_count.with_commas()} of {changes} safely written"
}

fn show_safety(app: App) {
  ui.row(gap: 2, padding: (1, 0), () => {
    ui.label(safe_count_of(app), if app.is_safe() { safe_style } else { waiting_style })
    if not app.is_saved() {
      journal = "journal: snapshot + {app.progress.changes_since_snapshot.with_commas()}"
      ui.label(journal, quiet_style, align: :right, width: :fill)
    }
  })
}

// On a small screen, the `brief` forms of all the warnings about one subject share a row of 40.
data Warning { text: Text, brief: Text, style: tui.Style = alarm_style }

fn journal_warnings(ignored_size: Size, problem: Text?) -> List<Warning> {
  var warnings = List<Warning>()
  if ignored_size > 0 {
    brief = "{ignored_size.with_noun("byte", "bytes")} ignored."
    warnings.push(Warning { text: ignored_warning(ignored_size), brief, style: waiting_style })
  }

  if problem is some(cause) {
    warnings.push(Warning { text: journal_warning(cause), brief: "Can't journal." })
  }

  warnings
}

fn file_warnings(comparing: Comparing) -> List<Warning> {
  var warnings = List<Warning>()
  if comparing.is_changed_elsewhere {
    text = "The file was changed elsewhere since the journal began."
    warnings.push(Warning { text, brief: "Changed elsewhere." })
  }

  if not comparing.file.is_utf8() { warnings.push(not_utf8_warning) }
  warnings
}

fn show_briefly(warnings: [Warning]) {
  if warnings.is_empty() { return }
  ui.row(
    gap: 1,
    padding: (1, 0),
    () => for warning in warnings { ui.label(warning.brief, warning.style) },
  )
}

// How many rows `show_line` takes on a screen of this width.
fn rows_for(text: Str, columns: Size) -> Size {
  tui.wrap([tui.Run { text }], max(columns - 2, 1)).size
}

// Two rows of help, and two separators.
const help_rows = 4

// If there's too little room for the text, the help and the explanation go first, and then the
// warnings are shortened. If even those don't fit, a held cut isn't mentioned until the review
// ends.
fn show_review(name: Str, progress: Progress, edit comparing: Comparing) {
  (reason, draft_title, way_out) = match comparing.occasion {
    :recovery(_) => ("Unsaved work was recovered.", "Recovered", "Ctrl-Q decide later")
    :refused_save => ("Your draft isn't saved.", "Your draft", "Esc go back")
  }

  explanation = "{reason} Choose which version of each paragraph to keep."
  ignored_size = if comparing.occasion is :recovery(size) { size } else { 0 }
  subjects = [
    journal_warnings(ignored_size, progress.problem),
    file_warnings(comparing),
    cut_notices(progress),
  ].filter(subject => not subject.is_empty())
  warnings = subjects.flat_map(subject => subject)

  show_bar(
    name,
    "difference {comparing.review.selected + 1} of {comparing.review.differences.size}",
  )
  ui.with_size((columns, rows) => {
    spare_rows = rows - review.min_rows - warnings.sum(warning => rows_for(warning.text, columns))
    has_help = spare_rows >= rows_for(explanation, columns) + help_rows
    if has_help { show_line(explanation, plain_style) }
    if spare_rows >= 0 {
      for warning in warnings { show_line(warning.text, warning.style) }
    } else {
      for subject in subjects.first_items(max(rows - review.min_rows, 2)) { show_briefly(subject) }
    }

    if has_help { ui.separator() }
    ui.canvas((edit frame) => comparing.review.draw(draft_title, edit frame))
    if has_help {
      ui.separator()
      show_help("Up/Down next difference   Left/Right keep that side   = both   < > all")
      show_help("Enter carry on writing   PgUp/PgDn scroll   {way_out}")
    }
  })

  ui.on_event(event => comparing.review.handle(event))
}

fn handle_review_keys(edit app: App, occasion: Occasion) {
  if ui.is_pressed(:enter) { app.finish_review() }
  match occasion {
    :recovery(_) => if wants_to_quit() { app.keep_and_quit() }
    :refused_save => {
      if ui.is_pressed(:escape) { app.go_back() }
      if wants_to_quit() { app.quit() }
    }
  }
}

data Window { columns: Size, rows: Size }

const question_width = 64

// What a question's border and padding take from its width and its height.
const question_margins = (8, 4)

// The most that any question's answers take in full, in a window of 40.
const answer_rows = 5

// A question may appear while she's still typing, so no answer is a plain letter or Enter. If it
// might not fit, it has no spacing, and `answers` is told to be brief too. That has to fit 6 rows
// of 36.
fn ask(window: Window, title: Str, parts: [Warning], answers: fn(Bool)) {
  width = max(min(window.columns, question_width) - question_margins.0, 1)
  text_rows = parts.sum(part => tui.wrap([tui.Run { text: part.text }], width).size + 1)
  is_brief = text_rows + answer_rows + question_margins.1 > window.rows
  padding = if is_brief { (0, 0) } else { (2, 1) }
  ui.dialog(title, title, width: :fixed(question_width), () => ui.column(padding: padding, () => {
    for part in parts {
      ui.text(if is_brief { part.brief } else { part.text }, part.style)
      if not is_brief { ui.label("") }
    }

    answers(is_brief)
    ignore_ctrl_z()
  }))
}

fn answer(letter: Char, meaning: Str) -> Bool {
  claim if result { is_ctrl(letter) returned true }

  ui.text("Ctrl-{letter.upper_ascii()}  {meaning}")
  is_ctrl(letter)
}

fn goes_back() -> Bool {
  ui.text("Esc     Go back")
  ui.is_pressed(:escape) or is_ctrl('c')
}

fn ask_to_quit(edit app: App, window: Window) {
  claim before App.keep_and_quit(kept) { kept.progress.safe_count == kept.draft.change_count }

  reason = if app.saves.file_lacks_draft { "\nThe file no longer has the draft." } else { "" }
  question = Warning {
    text: "Your draft isn't saved in {app.name}.{reason}",
    brief: "Your draft isn't saved.{reason}",
    style: plain_style,
  }

  ask(window, "Quit", [question], is_brief => {
    keep = if is_brief { "Keep it in the journal" } else { "Keep it in the journal for next time" }
    if answer('s', "Save it") { app.save_and_quit() }
    if app.is_safe() and answer('k', keep) { app.keep_and_quit() }
    if answer('d', "Discard it") { app.discard_and_quit() }
    if goes_back() { app.go_back() }
  })
}

fn changed_elsewhere(name: Str, more: Str, more_briefly: Str) -> Warning {
  Warning {
    text: "{name} was changed by something other than this editor. {more}",
    brief: "The file was changed elsewhere.\n{more_briefly}",
    style: plain_style,
  }
}

fn ask_to_replace(edit app: App, window: Window) {
  outcome = "Nothing has been replaced."
  ask(window, "Changed elsewhere", [changed_elsewhere(app.name, outcome, outcome)], is_brief => {
    compare = if is_brief { "Compare them" } else { "Compare them, paragraph by paragraph" }
    replace_it = if is_brief { "Replace the file" } else { "Replace the file with my draft" }
    if app.can_compare() and answer('p', compare) { app.compare_with_file() }
    if answer('r', replace_it) { app.replace_file() }
    if goes_back() { app.go_back() }
  })
}

fn ask_to_accept(edit app: App, window: Window, replaced_count: Size, is_utf8: Bool) {
  left_out = "Your choices leave out {replaced_count.with_noun("paragraph", "paragraphs")}"
  var parts: List<Warning> = [
    changed_elsewhere(app.name, "{left_out} that it has now.", "{left_out}."),
  ]
  if not is_utf8 { parts.push(not_utf8_warning) }
  ask(window, "Changed elsewhere", parts, is_brief => {
    accept = if is_brief {
      "Carry on, and replace it"
    } else {
      "Carry on, and replace the file when I save"
    }

    if answer('r', accept) { app.accept_review() }
    if goes_back() { app.go_back() }
  })
}

// The whole screen, and the keys that aren't for typing.
import unicode
import extra/term_ui as ui
import extra/tui
import ./app { App, Comparing, Occasion }
import ./finder { Finder }
import ./keeper { Progress }
import ./review
import ./wording { Length, Wording, rows_for }

const plain_style = tui.Style {}
const bar_style = tui.Style { reverse: true }
const safe_style = tui.Style { color: :green }
const waiting_style = tui.Style { color: :yellow }
const alarm_style = tui.Style { color: :red, bold: true }
const quiet_style = tui.Style { dim: true }

pub fn show(edit app: App) {
  claim app.draft.history.start == old app.draft.history.start

  // This costs each key another pass of the view, so it's only there when it's needed.
  if app.clipboard.is_growing() {
    ui.intercept_keys(event => {
      app.end_run_unless_ctrl_k(event)
      false
    })
  }

  // The keeper's answer has to be about the draft that she leaves, and Ctrl-C mustn't cut it short.
  if app.is_leaving { ui.intercept_keys(_ => true) }

  ui.with_size((columns, rows) => {
    if edit app.mode is :comparing(comparing) | :asking_to_accept(comparing) {
      show_review(app.name, app.progress, edit comparing)
      occasion = copy comparing.occasion
      handle_review_keys(edit app, occasion)
    } else {
      show_editor(edit app)
    }

    window = Window { columns, rows }
    if app.mode is :asking_to_quit { ask_to_quit(edit app, window) }
    if app.mode is :asking_to_replace(_) { ask_to_replace(edit app, window) }
    if app.mode is :asking_to_accept(comparing) {
      ask_to_accept(edit app, window, comparing.review.replaced_count(), comparing.file.is_utf8())
    }
  })

  if app.mode is :finished { ui.quit() }
  ignore_ctrl_z()
}

// The library would suspend the program at a Ctrl-Z that nothing has taken. A dialog needs its own.
fn ignore_ctrl_z() { _ = is_ctrl('z') }

fn is_ctrl(letter: Char) -> Bool {
  claim if result { ui.is_pressed(:char(letter), mods: :ctrl) returned true }

  ui.is_pressed(:char(letter), mods: :ctrl)
}

fn wants_to_quit() -> Bool { is_ctrl('q') or is_ctrl('c') }

fn show_bar(left: Str, right: Str) {
  ui.row(gap: 2, padding: (1, 0), style: bar_style, () => {
    ui.label(left, width: :fill)
    ui.label(right)
  })
}

// The room that `show_line` and `show_help` have, on a screen of this width.
fn line_width(columns: Size) -> Int { columns - 2 }

fn show_line(text: Str, style: tui.Style) { ui.row(padding: (1, 0), () => ui.text(text, style)) }

// Help doesn't wrap, so that it leaves room for the text on a small screen.
fn show_help(text: Str) { ui.row(padding: (1, 0), () => ui.label(text, quiet_style)) }

fn show_editor(edit app: App) {
  state = if app.is_saved() { "no unsaved changes" } else { "not saved" }
  show_bar(app.name, "{app.draft.word_count.with_noun("word", "words")}, {state}")
  ui.with_size((columns, rows) => {
    ui.canvas((edit frame) => {
      app.page.draw(app.draft, edit frame)
      if app.mode is not :writing { frame.cursor = none }
    })

    show_footer(app, columns, rows - min_text_rows)
  })

  if is_ctrl('s') { app.save() }
  if app.draft.has_selection() and is_ctrl('c') { app.copy_selection() }
  if wants_to_quit() {
    app.stop_finding()
    app.quit()
  }

  ui.on_event(event => app.edit_draft(event))
}

// It takes two rows to show a match that wraps.
const min_text_rows = 2

// Shows all that's below the text. If that needs more than `rows`, the help goes first, and then
// the notices are shortened.
fn show_footer(app: App, columns: Size, rows: Int) {
  var spare_rows = rows
  if app.mode is :finding(finder) { spare_rows -= show_finder(finder) }
  if app.replaced_count is some(count) {
    show_line("{count.with_noun("match", "matches")} replaced.", plain_style)
    spare_rows -= 1
  }

  // In full, the journal's alarm starts with the count, and takes the place of the count's own row.
  count = safe_count_of(app)
  has_alarm = app.progress.problem is not none
  subjects = [
    save_notices(app.saves.problem) + cut_notices(app.progress),
    journal_notices(app.ignored_size, app.progress.problem, before_alarm: "{count}. "),
  ]

  spare_rows -= rows_in_full(subjects, columns) + if has_alarm { 0 } else { 1 }
  length = Length.full_if(spare_rows >= 0)
  show_notices(subjects, length)
  if length is :brief or not has_alarm { show_safety(app, count) }
  if spare_rows > 0 { show_keys(help_for(app), columns, spare_rows) }
}

fn show_keys(help: Wording, columns: Size, rows: Size) {
  length = Length.full_if(help.full.lines().all(line => line.size <= line_width(columns)))
  for line in help.at(length).lines().first_items(rows) { show_help(line) }
}

// Each brief line fits a row of 40.
fn help_for(app: App) -> Wording {
  if app.is_leaving { return Wording.always("Waiting for the disk") }

  match app.mode {
    :finding(finder) if finder.new_text is none => Wording {
      full: "Up/Down next   Tab whole words   Ctrl-T replace   Enter select   Esc go back",
      brief: "↑↓ Tab whole words ^T replace Esc back",
    }
    :finding(_) => Wording {
      full: "Enter replace   Up/Down skip   Ctrl-A replace all   Esc close",
      brief: "Enter replace ↑↓ skip ^A all Esc close",
    }
    else => Wording {
      full: "Ctrl-S save   Ctrl-Z undo   Ctrl-Y redo   Ctrl-F find   Ctrl-Q quit\n"
        + "Shift select   Ctrl-K cut paragraph   Ctrl-X cut   Ctrl-C copy   Ctrl-V paste",
      brief: "^S save ^Z/Y undo/redo ^F find ^Q quit\nShift select ^K/X cut ^C copy ^V paste",
    }
  }
}

// Returns how many rows it took.
fn show_finder(finder: Finder) -> Size {
  show_field("Find:", finder.query.phrase, finder.new_text is none)
  if finder.new_text is some(text) { show_field("Replace with:", text, true) }
  (place, count) = (finder.current + 1, finder.matches.size)
  status = if count == 0 {
    "no matches"
  } else {
    "match {place.with_commas()} of {count.with_commas()}"
  }

  switch = if finder.query.is_whole_words { ", whole words" } else { "" }
  ui.row(padding: (1, 0), () => ui.label("{status}{switch}"))
  if finder.new_text is none { 2 } else { 3 }
}

// A row that she types in. If it's too long, its end is shown.
fn show_field(title: Str, typed: Str, has_cursor: Bool) {
  ui.canvas(height: :fixed(1), (edit frame) => {
    frame.put(1, 0, title, tui.Style { bold: true })
    start = title.size + 2
    shown = unicode.truncate_start(typed.replace("\t", "⇥"), frame.columns - start - 1)
    frame.put(start, 0, shown, plain_style)
    if has_cursor { frame.cursor = frame.write_position() }
  })
}

fn safe_count_of(app: App) -> Text {
  changes = app.draft.change_count.with_noun("change", "changes")
  "{app.progress.safe_count.with_commas()} of {changes} safely written"
}

fn show_safety(app: App, count: Str) {
  ui.row(gap: 2, padding: (1, 0), () => {
    ui.label(count, if app.is_safe() { safe_style } else { waiting_style })
    if not app.is_saved() {
      journal = "journal: snapshot + {app.progress.changes_since_snapshot.with_commas()}"
      ui.label(journal, quiet_style, align: :right, width: :fill)
    }
  })
}

// The notices about one subject. Their brief forms share a row of 40.
type Subject = List<Wording>

fn show_notices(subjects: [Subject], length: Length) {
  for notices in subjects {
    match length {
      :full => for notice in notices { show_line(notice.full, notice.style) }
      :brief => if not notices.is_empty() {
        ui.row(gap: 1, padding: (1, 0), () => {
          for notice in notices { ui.label(notice.brief, notice.style) }
        })
      }
    }
  }
}

fn rows_in_full(subjects: [Subject], columns: Size) -> Int {
  subjects.sum(notices => notices.sum(notice => rows_for(notice.full, line_width(columns))))
}

fn save_notices(problem: Text?) -> Subject {
  cause = problem else return []
  [Wording { full: "The file wasn't saved: {cause}.", brief: "Can't save.", style: alarm_style }]
}

fn cut_notices(progress: Progress) -> Subject {
  count = progress.held_words else return []
  words = count.with_noun("word")
  [Wording { full: "A cut of {words} is held.", brief: "Cut of {words} held." }]
}

fn journal_notices(ignored_size: Size, problem: Text?, before_alarm: Str = "") -> Subject {
  var notices = List<Wording>()
  if ignored_size > 0 {
    bytes = ignored_size.with_noun("byte", "bytes")
    notices.push(Wording {
      full: "An incomplete end of the journal was ignored ({bytes}).",
      brief: "{bytes} ignored.",
      style: waiting_style,
    })
  }

  if problem is some(cause) {
    notices.push(Wording {
      full: "{before_alarm}Can't write the journal: {cause}. Still trying.",
      brief: "Can't journal.",
      style: alarm_style,
    })
  }

  notices
}

const not_utf8_notice = Wording {
  full: "The file isn't UTF-8. What shows as \u{fffd} is lost on saving.",
  brief: "Not UTF-8: \u{fffd} lost.",
  style: alarm_style,
}

fn file_notices(comparing: Comparing) -> Subject {
  var notices = List<Wording>()
  if comparing.is_changed_elsewhere {
    notices.push(Wording {
      full: "The file was changed elsewhere since the journal began.",
      brief: "Changed elsewhere.",
      style: alarm_style,
    })
  }

  if not comparing.file.is_utf8() { notices.push(not_utf8_notice) }
  notices
}

// Two rows of help, and two separators.
const help_rows = 4

// If there's too little room for the text, the help and the explanation go first, and then the
// notices are shortened. If even those don't fit, a held cut isn't mentioned until the review
// ends.
fn show_review(name: Str, progress: Progress, edit comparing: Comparing) {
  (reason, draft_title, way_out) = match comparing.occasion {
    :recovery(_) => ("Unsaved work was recovered.", "Recovered", "Ctrl-Q decide later")
    :refused_save => ("Your draft isn't saved.", "Your draft", "Esc go back")
  }

  explanation = "{reason} Choose which version of each paragraph to keep."
  ignored_size = if comparing.occasion is :recovery(size) { size } else { 0 }
  subjects = [
    journal_notices(ignored_size, progress.problem),
    file_notices(comparing),
    cut_notices(progress),
  ].filter(subject => not subject.is_empty())

  show_bar(
    name,
    "difference {comparing.review.selected + 1} of {comparing.review.differences.size}",
  )
  ui.with_size((columns, rows) => {
    room = rows - review.min_rows
    spare_rows = room - rows_in_full(subjects, columns)
    has_help = spare_rows >= rows_for(explanation, line_width(columns)) + help_rows
    if has_help { show_line(explanation, plain_style) }
    show_notices(subjects.first_items(max(room, 2)), Length.full_if(spare_rows >= 0))
    if has_help { ui.separator() }
    ui.canvas((edit frame) => comparing.review.draw(draft_title, edit frame))
    if has_help {
      ui.separator()
      show_help("Up/Down next difference   Left/Right keep that side   = both   < > all")
      show_help("Enter carry on writing   PgUp/PgDn scroll   {way_out}")
    }
  })

  ui.on_event(event => comparing.review.handle(event))
}

fn handle_review_keys(edit app: App, occasion: Occasion) {
  if ui.is_pressed(:enter) { app.finish_review() }
  match occasion {
    :recovery(_) => if wants_to_quit() { app.keep_and_quit() }
    :refused_save => {
      if ui.is_pressed(:escape) { app.go_back() }
      if wants_to_quit() { app.quit() }
    }
  }
}

data Window { columns: Size, rows: Size }

const question_width = 64

// What a question's border and padding take from its width and its height.
const question_margins = (8, 4)

// The most that any question's answers take in full, in a window of 40.
const answer_rows = 5

// A question may appear while she's still typing, so no answer is a plain letter or Enter. If it
// might not fit, it and its answers are brief, with no spacing. That has to fit 6 rows of 36.
fn ask(window: Window, title: Str, parts: [Wording], answers: fn(Length)) {
  width = min(window.columns, question_width) - question_margins.0
  text_rows = parts.sum(part => rows_for(part.full, width) + 1)
  length = Length.full_if(text_rows + answer_rows + question_margins.1 <= window.rows)
  padding = if length is :full { (2, 1) } else { (0, 0) }
  ui.dialog(title, title, width: :fixed(question_width), () => ui.column(padding: padding, () => {
    for part in parts {
      ui.text(part.at(length), part.style)
      if length is :full { ui.label("") }
    }

    answers(length)
    ignore_ctrl_z()
  }))
}

fn answer(letter: Char, meaning: Str) -> Bool {
  claim if result { is_ctrl(letter) returned true }

  ui.text("Ctrl-{letter.upper_ascii()}  {meaning}")
  is_ctrl(letter)
}

fn goes_back() -> Bool {
  ui.text("Esc     Go back")
  ui.is_pressed(:escape) or is_ctrl('c')
}

fn ask_to_quit(edit app: App, window: Window) {
  claim before App.keep_and_quit(kept) { kept.progress.safe_count == kept.draft.change_count }

  reason = if app.saves.file_lacks_draft { "\nThe file no longer has the draft." } else { "" }
  question = Wording {
    full: "Your draft isn't saved in {app.name}.{reason}",
    brief: "Your draft isn't saved.{reason}",
  }

  keep = Wording { full: "Keep it in the journal for next time", brief: "Keep it in the journal" }
  ask(window, "Quit", [question], length => {
    if answer('s', "Save it") { app.save_and_quit() }
    if app.is_safe() and answer('k', keep.at(length)) { app.keep_and_quit() }
    if answer('d', "Discard it") { app.discard_and_quit() }
    if goes_back() { app.go_back() }
  })
}

fn changed_elsewhere(name: Str, outcome: Wording) -> Wording {
  Wording {
    full: "{name} was changed by something other than this editor. {outcome.full}",
    brief: "The file was changed elsewhere.\n{outcome.brief}",
  }
}

fn ask_to_replace(edit app: App, window: Window) {
  question = changed_elsewhere(app.name, Wording.always("Nothing has been replaced."))
  compare = Wording { full: "Compare them, paragraph by paragraph", brief: "Compare them" }
  replace_it = Wording { full: "Replace the file with my draft", brief: "Replace the file" }
  ask(window, "Changed elsewhere", [question], length => {
    if app.can_compare() and answer('p', compare.at(length)) { app.compare_with_file() }
    if answer('r', replace_it.at(length)) { app.replace_file() }
    if goes_back() { app.go_back() }
  })
}

fn ask_to_accept(edit app: App, window: Window, replaced_count: Size, is_utf8: Bool) {
  left_out = "Your choices leave out {replaced_count.with_noun("paragraph", "paragraphs")}"
  outcome = Wording { full: "{left_out} that it has now.", brief: "{left_out}." }
  var parts: List<Wording> = [changed_elsewhere(app.name, outcome)]
  if not is_utf8 { parts.push(not_utf8_notice) }
  accept = Wording {
    full: "Carry on, and replace the file when I save",
    brief: "Carry on, and replace it",
  }

  ask(window, "Changed elsewhere", parts, length => {
    if answer('r', accept.at(length)) { app.accept_review() }
    if goes_back() { app.go_back() }
  })
}

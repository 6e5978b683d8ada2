// The screen on which she writes: the text, the line for finding, and the footer.
part of view

fn show_editor(edit app: App) {
  state = if app.is_saved() { "no unsaved changes" } else { "not saved" }
  show_bar(app.name, "{app.draft.word_count.with_noun("word", "words")}, {state}")
  ui.with_size((columns, rows) => {
    ui.canvas((edit frame) => {
      app.page.draw(app.draft, edit frame)
      if app.mode is not :writing { frame.cursor = none }
    })

    show_footer(app, columns, rows - min_text_rows)
  })

  if is_ctrl('s') { app.save() }
  if app.draft.has_selection() and is_ctrl('c') { app.copy_selection() }
  if wants_to_quit() {
    app.stop_finding()
    app.quit()
  }

  ui.on_event(event => app.edit_draft(event))
}

// It takes two rows to show a match that wraps.
const min_text_rows = 2

// Shows all that's below the text. If that needs more than `rows`, the help goes first, and then
// the notices are shortened.
fn show_footer(app: App, columns: Size, rows: Int) {
  var spare_rows = rows
  if app.mode is :finding(finder) { spare_rows -= show_finder(finder) }
  if app.replaced_count is some(count) {
    show_line("{count.with_noun("match", "matches")} replaced.", plain_style)
    spare_rows -= 1
  }

  // In full, the journal's alarm starts with the count, and takes the place of the count's own row.
  count = safe_count_of(app)
  has_alarm = app.progress.problem is not none
  subjects = [
    save_notices(app.saves.problem) + cut_notices(app.progress),
    journal_notices(app.ignored_size, app.progress.problem, before_alarm: "{count}. "),
  ]

  spare_rows -= rows_in_full(subjects, columns) + if has_alarm { 0 } else { 1 }
  length = Length.full_if(spare_rows >= 0)
  show_notices(subjects, length)
  if length is :brief or not has_alarm { show_safety(app, count) }
  if spare_rows > 0 { show_keys(help_for(app), columns, spare_rows) }
}

fn show_keys(help: Wording, columns: Size, rows: Size) {
  length = Length.full_if(help.full.lines().all(line => line.size <= line_width(columns)))
  for line in help.at(length).lines().first_items(rows) { show_help(line) }
}

// Each brief line fits a row of 40.
fn help_for(app: App) -> Wording {
  if app.is_leaving { return Wording.always("Waiting for the disk") }

  match app.mode {
    :finding(finder) if finder.new_text is none => Wording {
      full: "Up/Down next   Tab whole words   Ctrl-T replace   Enter select   Esc go back",
      brief: "↑↓ Tab whole words ^T replace Esc back",
    }
    :finding(_) => Wording {
      full: "Enter replace   Up/Down skip   Ctrl-A replace all   Esc close",
      brief: "Enter replace ↑↓ skip ^A all Esc close",
    }
    else => Wording {
      full: "Ctrl-S save   Ctrl-Z undo   Ctrl-Y redo   Ctrl-F find   Ctrl-Q quit\n"
        + "Shift select   Ctrl-K cut paragraph   Ctrl-X cut   Ctrl-C copy   Ctrl-V paste",
      brief: "^S save ^Z/Y undo/redo ^F find ^Q quit\nShift select ^K/X cut ^C copy ^V paste",
    }
  }
}

// Returns how many rows it took.
fn show_finder(finder: Finder) -> Size {
  show_field("Find:", finder.query.phrase, finder.new_text is none)
  if finder.new_text is some(text) { show_field("Replace with:", text, true) }
  (place, count) = (finder.current + 1, finder.matches.size)
  status = if count == 0 {
    "no matches"
  } else {
    "match {place.with_commas()} of {count.with_commas()}"
  }

  switch = if finder.query.is_whole_words { ", whole words" } else { "" }
  ui.row(padding: (1, 0), () => ui.label("{status}{switch}"))
  if finder.new_text is none { 2 } else { 3 }
}

// A row that she types in. If it's too long, its end is shown.
fn show_field(title: Str, typed: Str, has_cursor: Bool) {
  ui.canvas(height: :fixed(1), (edit frame) => {
    frame.put(1, 0, title, tui.Style { bold: true })
    start = title.size + 2
    shown = unicode.truncate_start(typed.replace("\t", "⇥"), frame.columns - start - 1)
    frame.put(start, 0, shown, plain_style)
    if has_cursor { frame.cursor = frame.write_position() }
  })
}

fn safe_count_of(app: App) -> Text {
  changes = app.draft.change_count.with_noun("change", "changes")
  "{app.progress.safe_count.with_commas()} of {changes} safely written"
}

fn show_safety(app: App, count: Str) {
  ui.row(gap: 2, padding: (1, 0), () => {
    ui.label(count, if app.is_safe() { safe_style } else { waiting_style })
    if not app.is_saved() {
      journal = "journal: snapshot + {app.progress.changes_since_snapshot.with_commas()}"
      ui.label(journal, quiet_style, align: :right, width: :fill)
    }
  })
}

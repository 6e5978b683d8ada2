// The three questions, which open over the editor or a review.
part of view

data Window { columns: Size, rows: Size }

const question_width = 64

// What a question's border and padding take from its width and its height.
const question_margins = (8, 4)

// The most that any question's answers take in full, in a window of 40.
const answer_rows = 5

// A question may appear while she's still typing, so no answer is a plain letter or Enter. If it
// might not fit, it and its answers are brief, with no spacing. That has to fit 6 rows of 36.
fn ask(window: Window, title: Str, parts: [Wording], answers: fn(Length)) {
  width = min(window.columns, question_width) - question_margins.0
  text_rows = parts.sum(part => rows_for(part.full, width) + 1)
  length = Length.full_if(text_rows + answer_rows + question_margins.1 <= window.rows)
  padding = if length is :full { (2, 1) } else { (0, 0) }
  ui.dialog(title, title, width: :fixed(question_width), () => ui.column(padding: padding, () => {
    for part in parts {
      ui.text(part.at(length), part.style)
      if length is :full { ui.label("") }
    }

    answers(length)
    ignore_ctrl_z()
  }))
}

fn answer(letter: Char, meaning: Str) -> Bool {
  claim if result { is_ctrl(letter) returned true }

  ui.text("Ctrl-{letter.upper_ascii()}  {meaning}")
  is_ctrl(letter)
}

fn goes_back() -> Bool {
  ui.text("Esc     Go back")
  ui.is_pressed(:escape) or is_ctrl('c')
}

fn ask_to_quit(edit app: App, window: Window) {
  claim before App.keep_and_quit(kept) { kept.progress.safe_count == kept.draft.change_count }

  reason = if app.saves.file_lacks_draft { "\nThe file no longer has the draft." } else { "" }
  question = Wording {
    full: "Your draft isn't saved in {app.name}.{reason}",
    brief: "Your draft isn't saved.{reason}",
  }

  keep = Wording { full: "Keep it in the journal for next time", brief: "Keep it in the journal" }
  ask(window, "Quit", [question], length => {
    if answer('s', "Save it") { app.save_and_quit() }
    if app.is_safe() and answer('k', keep.at(length)) { app.keep_and_quit() }
    if answer('d', "Discard it") { app.discard_and_quit() }
    if goes_back() { app.go_back() }
  })
}

fn changed_elsewhere(name: Str, outcome: Wording) -> Wording {
  Wording {
    full: "{name} was changed by something other than this editor. {outcome.full}",
    brief: "The file was changed elsewhere.\n{outcome.brief}",
  }
}

fn ask_to_replace(edit app: App, window: Window) {
  question = changed_elsewhere(app.name, Wording.always("Nothing has been replaced."))
  compare = Wording { full: "Compare them, paragraph by paragraph", brief: "Compare them" }
  replace_it = Wording { full: "Replace the file with my draft", brief: "Replace the file" }
  ask(window, "Changed elsewhere", [question], length => {
    if app.can_compare() and answer('p', compare.at(length)) { app.compare_with_file() }
    if answer('r', replace_it.at(length)) { app.replace_file() }
    if goes_back() { app.go_back() }
  })
}

fn ask_to_accept(edit app: App, window: Window, replaced_count: Size, is_utf8: Bool) {
  left_out = "Your choices leave out {replaced_count.with_noun("paragraph", "paragraphs")}"
  outcome = Wording { full: "{left_out} that it has now.", brief: "{left_out}." }
  var parts: List<Wording> = [changed_elsewhere(app.name, outcome)]
  if not is_utf8 { parts.push(not_utf8_notice) }
  accept = Wording {
    full: "Carry on, and replace the file when I save",
    brief: "Carry on, and replace it",
  }

  ask(window, "Changed elsewhere", parts, length => {
    if answer('r', accept.at(length)) { app.accept_review() }
    if goes_back() { app.go_back() }
  })
}

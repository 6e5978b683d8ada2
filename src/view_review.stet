// The screen of a review: all that's around its two columns, and the keys that end it.
part of view

// Two rows of help, and two separators.
const help_rows = 4

// If there's too little room for the text, the help and the explanation go first, and then the
// notices are shortened. If even those don't fit, a held cut isn't mentioned until the review
// ends.
fn show_review(name: Str, progress: Progress, edit comparing: Comparing) {
  (reason, draft_title, way_out) = match comparing.occasion {
    :recovery(_) => ("Unsaved work was recovered.", "Recovered", "Ctrl-Q decide later")
    :refused_save => ("Your draft isn't saved.", "Your draft", "Esc go back")
  }

  explanation = "{reason} Choose which version of each paragraph to keep."
  ignored_size = if comparing.occasion is :recovery(size) { size } else { 0 }
  subjects = [
    journal_notices(ignored_size, progress.problem),
    file_notices(comparing),
    cut_notices(progress),
  ].filter(subject => not subject.is_empty())

  show_bar(
    name,
    "difference {comparing.review.selected + 1} of {comparing.review.differences.size}",
  )
  ui.with_size((columns, rows) => {
    room = rows - review.min_rows
    spare_rows = room - rows_in_full(subjects, columns)
    has_help = spare_rows >= rows_for(explanation, line_width(columns)) + help_rows
    if has_help { show_line(explanation, plain_style) }
    show_notices(subjects.first_items(max(room, 2)), Length.full_if(spare_rows >= 0))
    if has_help { ui.separator() }
    ui.canvas((edit frame) => comparing.review.draw(draft_title, edit frame))
    if has_help {
      ui.separator()
      show_help("Up/Down next difference   Left/Right keep that side   = both   < > all")
      show_help("Enter carry on writing   PgUp/PgDn scroll   {way_out}")
    }
  })

  ui.on_event(event => comparing.review.handle(event))
}

fn handle_review_keys(edit app: App, occasion: Occasion) {
  if ui.is_pressed(:enter) { app.finish_review() }
  match occasion {
    :recovery(_) => if wants_to_quit() { app.keep_and_quit() }
    :refused_save => {
      if ui.is_pressed(:escape) { app.go_back() }
      if wants_to_quit() { app.quit() }
    }
  }
}

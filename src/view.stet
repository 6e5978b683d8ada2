// The whole screen, and the keys that aren't for typing.
import extra/term_ui as ui
import extra/tui
import ./app { App }

pub fn show(edit app: App) {
  show_title(app)
  ui.canvas((edit frame) => app.page.draw(app.draft, edit frame))
  if ui.is_pressed(:char('q'), mods: :ctrl, help: "quit") { ui.quit() }
  ui.on_event(event => app.page.handle(edit app.draft, event))
  ui.key_help()
}

fn show_title(app: App) {
  ui.row(gap: 2, padding: (1, 0), style: tui.Style { reverse: true }, () => {
    ui.label(app.name, width: :fill)
    ui.label(app.draft.word_count.with_noun("word", "words"))
  })
}

// What the screen shows, and what each key does.
import extra/term_ui as ui
import extra/tui
import ./app { App }
import ./layout { Layout, Width }

// Longer lines than this are tiring to read, so a wide screen gets margins.
const max_text_width = 72

pub fn show(edit app: App) {
  ui.label(" {app.name}", style: tui.Style { reverse: true })
  ui.canvas((edit frame) => draw_page(app, edit frame))
  if ui.is_pressed(:char('q'), mods: :ctrl, help: "quit") { ui.quit() }
  ui.key_help()
}

fn text_width(columns: Size) -> Width { (columns - 2).clamp(1, max_text_width) }

fn draw_page(app: App, edit frame: tui.Frame) {
  layout = Layout { text: app.text, width: text_width(frame.columns) }
  margin = (frame.columns - layout.width) / 2
  for y, row in layout.rows_from(0, frame.rows) {
    frame.put(margin, y, layout.text_of(row), tui.Style {})
  }
}

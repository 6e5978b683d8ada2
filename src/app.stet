// The state of the editor, and what the writer can do to it. Nothing here touches the screen or the
// disk.
import ./draft { Draft }
import ./page { Page }

pub type App { pub readonly name: Text, pub draft: Draft, pub page: Page = Page.new() }

pub fn App.new(name: Str, text: Str) -> App { App { name, draft: Draft.new(text) } }

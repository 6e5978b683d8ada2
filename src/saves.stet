// What the editor knows of the file, and of the saves that she has asked for.

pub type Saves {
  // The file's text, as she last opened it, saved it or answered about it.
  pub readonly file_text: Text,
  // Set once the file has turned out not to have that text any more.
  pub readonly file_lacks_draft: Bool = false,
  // Why the last save failed, if it did.
  pub readonly problem: Text? = none,
  // How many saves the keeper hasn't answered yet.
  pending_count: Size = 0,
  is_quit_waiting: Bool = false,
}

pub fn Saves.new(take file_text: Text) -> Saves { Saves { file_text } }

pub fn Saves.are_pending(self) -> Bool { @pending_count > 0 }

pub fn Saves.begin(edit self) { @pending_count += 1 }

pub fn Saves.quit_after_next(edit self) { @is_quit_waiting = true }

// Returns whether she was waiting for this save in order to quit.
pub fn Saves.end_well(edit self, take text: Text) -> Bool {
  @pending_count -= 1
  @settle_on(text)
  replace(edit @is_quit_waiting, false)
}

// This calls off a quit that was waiting.
pub fn Saves.end_badly(edit self, take problem: Text) {
  @pending_count -= 1
  (@problem, @is_quit_waiting) = (problem, false)
}

// For the text that she has saved, or has agreed to replace.
pub fn Saves.settle_on(edit self, take text: Text) {
  (@file_text, @file_lacks_draft, @problem) = (text, false, none)
}

pub fn Saves.note_missing_draft(edit self) { @file_lacks_draft = true }

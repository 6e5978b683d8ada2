// How the screen says less when it has less room. A notice, a line of help, a question and an
// answer are each a Wording, and whatever shows some of them chooses one Length for them all.
import extra/tui

pub type Length = full | brief

pub data Wording { full: Text, brief: Text, style: tui.Style = tui.Style {} }

// For what's short enough already.
pub fn Wording.always(text: Str) -> Wording { Wording { full: text, brief: text } }

pub fn Wording.at(self, length: Length) -> Str {
  match length {
    :full => @full
    :brief => @brief
  }
}

pub fn Length.full_if(has_room: Bool) -> Length {
  if has_room { :full } else { :brief }
}

// How many rows the text takes when it's wrapped to this width.
pub fn rows_for(text: Str, width: Int) -> Size { tui.wrap([tui.Run { text }], max(width, 1)).size }

// The text that's being written, with its cursor and its history.
import unicode
import ./change { Change, after_all }

// `collected` is the text as of the last `collect_changes`, and `uncollected` is what has been done
// to it since. `undos` and `redos` are stacks.
pub type Draft {
  pub readonly text: Text,
  pub readonly cursor: Size = 0,
  pub readonly word_count: Size,
  pub readonly change_count: Size = 0,
  pub readonly collected: ProofOnly<List<u8>>,
  uncollected: List<Change> = [],
  undos: List<Change> = [],
  redos: List<Change> = [],
  is_in_word: Bool = false,
}
  // The text never changes without a record of it for the journal.
  claim after_all(@collected, @uncollected) == @text.bytes

pub fn Draft.new(text: Str) -> Draft {
  claim result.text == text and result.collected == text.bytes

  Draft { text, word_count: count_words(text.bytes), collected: proof_only(text.bytes) }
}

// Returns the changes that have been made since the last call.
pub fn Draft.collect_changes(edit self) -> List<Change> {
  claim after_all(old @collected, result) == @text.bytes
  claim @text == old @text and @collected == @text.bytes

  changes = replace(edit @uncollected, [])
  @collected = proof_only(@text.bytes)
  changes
}

fn count_words(text: [u8]) -> Size { text.words().count() }

// Counts the words that touch this range, or come within a byte of it.
fn words_around(text: Str, start: Size, end: Size) -> Size {
  count_words(text.bytes[max(start - 1, 0)..min(end + 1, text.size)])
}

// Makes the change, leaves the cursor after it, and returns its inverse.
fn Draft.apply(edit self, take change: Change) -> Change {
  words_before = words_around(@text, change.at, change.at + change.removed)
  inverse = change.apply_to(edit @text)
  @cursor = change.at + change.inserted.size
  @word_count += words_around(@text, change.at, @cursor) - words_before
  @change_count += 1
  @uncollected.push(change)
  @is_in_word = false
  inverse
}

// Replaces a range of the text, as one step for undo.
pub fn Draft.replace_range(edit self, start: Size, end: Size, inserted: Str) {
  require start <= end <= @text.size

  if start == end and inserted.is_empty() { return }
  inverse = @apply(Change { at: start, removed: end - start, inserted })
  @undos.push(inverse)
  @redos.clear()
}

pub fn Draft.insert(edit self, text: Str) { @replace_range(@cursor, @cursor, text) }

// A word that's typed in one go is undone in one go, along with the space after it.
pub fn Draft.type_char(edit self, c: Char) {
  continues_word = @is_in_word
  @insert("{c}")
  if continues_word {
    _ = @undos.pop()
    @undos[@undos.size - 1].removed += c.utf8_size()
  }

  @is_in_word = not c.is_space()
}

// Deletes the text between the cursor and `at`, which may be on either side of it.
pub fn Draft.delete_to(edit self, at: Size) {
  @replace_range(min(at, @cursor), max(at, @cursor), "")
}

pub fn Draft.undo(edit self) {
  change = @undos.pop() else return
  inverse = @apply(change)
  @redos.push(inverse)
}

pub fn Draft.redo(edit self) {
  change = @redos.pop() else return
  inverse = @apply(change)
  @undos.push(inverse)
}

pub fn Draft.move_to(edit self, at: Size) {
  require at <= @text.size, @text.is_boundary(at)

  @cursor = at
  @is_in_word = false
}

// A character is what a reader sees as one, such as a letter with its accents.
pub fn Draft.previous_character(self) -> Size {
  if @cursor == 0 { 0 } else { unicode.grapheme_start(@text, @cursor - 1) }
}

pub fn Draft.next_character(self) -> Size {
  @cursor + unicode.first_graphemes(@text[@cursor..], 1).size
}

pub fn Draft.previous_word(self) -> Size {
  last_space = @text[..@cursor].trim_end().bytes.find_last_where(byte => byte.is_space())
  if last_space is some(at) { at + 1 } else { 0 }
}

pub fn Draft.next_word(self) -> Size {
  word_size = @text.bytes[@cursor..].find_where(byte => byte.is_space()) else return @text.size
  @text.size - @text[@cursor + word_size..].trim_start().size
}

// The text that's being written, with its cursor, its selection and its history.
import unicode
import ./change { Change, History, Span, each_replaced, replacing_each }

// A step for undo or redo. `number` is the draft's change count just after it was first made.
data Reversal { change: Change, number: Size }

// `collected` is the changes that `collect_changes` has returned, and `uncollected` is the rest of
// the history. `undos` and `redos` are stacks. The text between `anchor` and `cursor` is selected.
pub type Draft {
  pub readonly text: Text,
  pub readonly cursor: Size = 0,
  pub readonly word_count: Size,
  pub readonly change_count: Size = 0,
  pub readonly history: ProofOnly<History>,
  pub readonly collected: ProofOnly<List<Change>> = proof_only([]),
  anchor: Size = 0,
  uncollected: List<Change> = [],
  undos: List<Reversal> = [],
  redos: List<Reversal> = [],
  is_in_word: Bool = false,
}
  // The text never changes without a record of it for the journal, and each record is counted.
  claim @change_count == @history.changes.size and @history.draft_at(@change_count) == @text.bytes
  claim @collected + @uncollected == @history.changes

  claim every method {
    @history.start == old @history.start and (old @history.changes).is_prefix_of(@history.changes)
  }

  claim every method except [collect_changes] { @collected == old @collected }

pub fn Draft.new(text: Str) -> Draft {
  claim result.text == text and result.history == History { start: text.bytes, changes: [] }

  Draft {
    text,
    word_count: count_words(text.bytes),
    history: proof_only(History { start: text.bytes, changes: [] }),
  }
}

// Returns the changes that have been made since the last call.
pub fn Draft.collect_changes(edit self) -> List<Change> {
  claim old @collected + result == @history.changes and @collected == @history.changes
  claim @text == old @text and @history == old @history

  @collected = proof_only(@history.changes)
  replace(edit @uncollected, [])
}

fn count_words(text: [u8]) -> Size { text.words().count() }

// Counts the words that touch this range, or come within a byte of it.
fn words_around(text: Str, start: Size, end: Size) -> Size {
  count_words(text.bytes[max(start - 1, 0)..min(end + 1, text.size)])
}

// Makes the change, leaves the cursor after it, and returns its inverse.
fn Draft.apply(edit self, take change: Change) -> Change {
  words_before = words_around(@text, change.at, change.at + change.removed)
  inverse = change.apply_to(edit @text)
  @cursor = change.at + change.inserted.size
  @anchor = @cursor
  @word_count += words_around(@text, change.at, @cursor) - words_before
  @change_count += 1
  @history = proof_only(@history.followed_by([change]))
  @uncollected.push(change)
  @is_in_word = false
  inverse
}

// Replaces a range of the text, as one step for undo.
pub fn Draft.replace_range(edit self, start: Size, end: Size, inserted: Str) {
  require start <= end <= @text.size

  if start == end and inserted.is_empty() { return }
  inverse = @apply(Change { at: start, removed: end - start, inserted })
  @undos.push(Reversal { change: inverse, number: @change_count })
  @redos.clear()
}

// This is one change, so a crash leaves all of it or none, and one undo takes it back.
pub fn Draft.replace_each(edit self, spans: [Span], inserted: Str) {
  claim each_replaced((old @text).bytes, spans, inserted.bytes) == @text.bytes
  claim @change_count <= old @change_count + 1

  if spans.is_empty() { return }
  whole = replacing_each(@text, spans, inserted)
  @replace_range(whole.at, whole.at + whole.removed, whole.inserted)
}

// With nothing selected, this is an empty span at the cursor.
pub fn Draft.selection(self) -> Span {
  Span { start: min(@anchor, @cursor), end: max(@anchor, @cursor) }
}

pub fn Draft.has_selection(self) -> Bool { @anchor != @cursor }

pub fn Draft.selected_text(self) -> Str { @text[@selection().start..@selection().end] }

// Puts the text at the cursor, in the place of any selection.
pub fn Draft.insert(edit self, text: Str) {
  selection = @selection()
  @replace_range(selection.start, selection.end, text)
}

// A word that's typed in one go is undone in one go, along with the space after it.
pub fn Draft.type_char(edit self, c: Char) {
  continues_word = @is_in_word
  @insert("{c}")
  if continues_word {
    _ = @undos.pop()
    @undos[@undos.size - 1].change.removed += c.utf8_size()
  }

  @is_in_word = not c.is_space()
}

// Deletes the selection, or else the text between the cursor and `at`, on either side of it.
pub fn Draft.delete_to(edit self, at: Size) {
  if not @has_selection() { @anchor = at }
  @insert("")
}

// The number of the change that would be undone, or redone.
pub fn Draft.next_undo(self) -> Size? { @undos.last()?.number }
pub fn Draft.next_redo(self) -> Size? { @redos.last()?.number }

pub fn Draft.undo(edit self) {
  @end_selection()
  step = @undos.pop() else return
  inverse = @apply(step.change)
  @redos.push(Reversal { change: inverse, number: step.number })
}

pub fn Draft.redo(edit self) {
  @end_selection()
  step = @redos.pop() else return
  inverse = @apply(step.change)
  @undos.push(Reversal { change: inverse, number: step.number })
}

pub fn Draft.end_selection(edit self) { @anchor = @cursor }

pub fn Draft.move_to(edit self, at: Size) {
  @select_to(at)
  @end_selection()
}

// Moves the cursor, and leaves the other end of the selection where it is.
pub fn Draft.select_to(edit self, at: Size) {
  require at <= @text.size, @text.is_boundary(at)

  @cursor = at
  @is_in_word = false
}

// Widens the selection, or the cursor, to whole paragraphs and the empty lines after them.
pub fn Draft.select_paragraphs(edit self) {
  claim @text == old @text and @history == old @history
  claim @selection() == paragraphs_around(@text.bytes, old @selection())

  whole = paragraphs_around(@text.bytes, @selection())
  @move_to(whole.start)
  @select_to(whole.end)
}

pub spec fn starts_paragraph(text: [u8], at: Int) -> Bool { at == 0 or text.get(at - 1) == '\n' }

// Whether no paragraph is partly before this position and partly after it.
pub spec fn is_paragraph_edge(text: [u8], at: Int) -> Bool {
  starts_paragraph(text, at) or at == text.size
}

fn paragraphs_around(text: [u8], span: Span) -> Span {
  require span.end <= text.size

  claim result.start <= span.start and span.end <= result.end <= text.size
  claim starts_paragraph(text, result.start) and is_paragraph_edge(text, result.end)

  // It has the cursor's paragraph, and leaves no empty line after it.
  claim result.end == text.size or (result.end > span.start and text[result.end] != '\n')

  // It reaches no earlier paragraph, and no later one that isn't empty.
  claim every at in result.start..span.start { text[at] != '\n' }
  claim every at in max(span.start + 1, span.end)..result.end {
    if text[at - 1] == '\n' { text[at] == '\n' }
  }

  // A span that ends just after a line break has none of the next paragraph.
  last = max(span.start, span.end - 1)
  start = if text[..span.start].find_last('\n') is some(line_break) { line_break + 1 } else { 0 }
  Span { start, end: text.skip(last + text[last..].find_or_end('\n'), "\n") }
}

// A character is what a reader sees as one, such as a letter with its accents.
pub fn Draft.previous_character(self) -> Size {
  if @cursor == 0 { 0 } else { unicode.grapheme_start(@text, @cursor - 1) }
}

pub fn Draft.next_character(self) -> Size {
  @cursor + unicode.first_graphemes(@text[@cursor..], 1).size
}

pub fn Draft.previous_word(self) -> Size {
  last_space = @text[..@cursor].trim_end().bytes.find_last_where(byte => byte.is_space())
  if last_space is some(at) { at + 1 } else { 0 }
}

pub fn Draft.next_word(self) -> Size {
  word_size = @text.bytes[@cursor..].find_where(byte => byte.is_space()) else return @text.size
  @text.size - @text[@cursor + word_size..].trim_start().size
}

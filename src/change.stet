// The one way in which a text changes. The editor makes changes, and the journal records them.

// Replaces `removed` bytes, starting at byte `at`, with `inserted`.
pub data Change { at: Size, removed: Size, inserted: Text }

// The bytes of a text from `start` up to `end`.
pub data Span { start: Size, end: Size } where start <= end

// Returns `text` after a replacement, or none if that doesn't lie inside it.
pub spec fn spliced(text: [u8], at: Int, removed: Int, inserted: [u8]) -> [u8]? {
  if at < 0 or removed < 0 or at + removed > text.size { return none }
  text[..at] + inserted + text[at + removed..]
}

// Returns `text` after each of the changes in turn, or none if one of them doesn't fit.
pub spec fn after_all(text: [u8], changes: [Change]) -> [u8]? {
  last = changes.last() else return text
  before = try after_all(text, changes[..changes.size - 1])
  spliced(before, last.at, last.removed, last.inserted.bytes)
}

// The text that a run of the editor began with, and each change since. The editor and the keeper
// both have one, for proofs, and a count of changes means the same to both.
pub spec data History { start: List<u8>, changes: List<Change> }

pub spec fn History.followed_by(self, changes: [Change]) -> History {
  History { start: @start, changes: @changes + changes }
}

// The draft as it was after `count` changes.
pub spec fn History.draft_at(self, count: Int) -> [u8]? {
  if 0 <= count <= @changes.size { after_all(@start, @changes[..count]) } else { none }
}

// Whether `text` is a draft that once existed, with at least the first `count` changes.
pub spec fn History.had_since(self, count: Int, text: [u8]?) -> Bool {
  text is not none and any n in count..=@changes.size { text == @draft_at(n) }
}

// Makes the change, and returns the one that undoes it.
pub fn Change.apply_to(self, edit text: Text) -> Change {
  require @at + @removed <= text.size
  require text.is_boundary(@at), text.is_boundary(@at + @removed)

  claim spliced((old text).bytes, @at, @removed, @inserted.bytes) == text.bytes
  claim spliced(text.bytes, result.at, result.removed, result.inserted.bytes) == (old text).bytes

  inverse = Change { at: @at, removed: @inserted.size, inserted: text[@at..@at + @removed] }
  text.replace_range(@at, @at + @removed, @inserted)
  inverse
}

// Whether the spans are in order, don't overlap, and lie inside a text of this size.
pub spec fn are_in_order(spans: [Span], size: Int) -> Bool {
  (every span in spans { span.start < span.end <= size })
    and (every i in 1..spans.size { spans[i - 1].end <= spans[i].start })
}

// Returns `text` with `inserted` in the place of each span, and all the rest as it was.
pub spec fn each_replaced(text: [u8], spans: [Span], inserted: [u8]) -> [u8]? {
  last = spans.last() else return text
  if last.end > text.size { return none }
  before = try each_replaced(text[..last.start], spans[..spans.size - 1], inserted)
  before + inserted + text[last.end..]
}

// Returns the one change that puts `inserted` in the place of each span.
pub fn replacing_each(text: Str, spans: [Span], inserted: Str) -> Change {
  require spans.size > 0

  claim spliced(text.bytes, result.at, result.removed, result.inserted.bytes)
    == each_replaced(text.bytes, spans, inserted.bytes)

  var joined: Text = inserted
  for i in 1..spans.size {
    invariant spans[0].start <= spans[i - 1].start

    // `joined` is what the text has become from the first span to the last one so far.
    invariant every end in spans[i - 1].end..=text.size {
      each_replaced(text.bytes[..end], spans[..i], inserted.bytes)
        == text.bytes[..spans[0].start] + joined.bytes + text.bytes[spans[i - 1].end..end]
    }

    joined.add(text[spans[i - 1].end..spans[i].start])
    joined.add(inserted)
  }

  Change {
    at: spans[0].start,
    removed: spans[spans.size - 1].end - spans[0].start,
    inserted: joined,
  }
}

test "a change replaces part of a text, and its inverse puts that back" {
  var text: Text = "a red hat"
  inverse = Change { at: 2, removed: 3, inserted: "blue" }.apply_to(edit text)
  expect text == "a blue hat"
  _ = inverse.apply_to(edit text)
  expect text == "a red hat"
}

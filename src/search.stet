// Where a phrase matches in a text.
import unicode
import ./change { Span, are_in_order }

pub data Query { phrase: Text = "", is_whole_words: Bool = false }

// Returns the matches, counted from the top.
pub fn Query.matches_in(self, text: Str) -> List<Span> {
  claim are_in_order(result, text.size)

  var matches = List<Span>()
  ignores_case = not @phrase.char_list().any(c => is_capital(c))
  wanted = @phrase.char_list().map(c => comparable(c, ignores_case))
  if wanted.is_empty() { return matches }

  var start: Size = 0
  while start < text.size {
    if end_of(wanted, text, start, ignores_case) is some(end) and @allows(text, start, end) {
      matches.push(Span { start, end })
      start = end
    } else {
      start += 1
    }
  }

  matches
}

fn is_capital(c: Char) -> Bool {
  unicode.is_upper(c) or unicode.category(c) is :titlecase_letter
}

fn comparable(c: Char, ignores_case: Bool) -> Char {
  if not ignores_case { c } else if Int(c) < 128 { c.lower_ascii() } else { unicode.fold_char(c) }
}

// Returns where the wanted characters end, if the text has them at `start`. That can't be told from
// the phrase's size, since a letter's two cases may have different sizes.
fn end_of(wanted: [Char], text: Str, start: Size, ignores_case: Bool) -> Size? {
  claim if result is some(end) {
    start + wanted.size <= end and (wanted.is_empty() or end <= text.size)
  }

  var end = start
  for expected in wanted {
    (c, size) = try text.bytes.decode_char(end)
    if comparable(c, ignores_case) != expected { return none }
    end += size
  }

  end
}

// Whether the phrase counts as a match here, given what's next to it.
fn Query.allows(self, text: Str, start: Size, end: Size) -> Bool {
  is_between_characters(text, start)
    and is_between_characters(text, end)
    and not (@is_whole_words and (is_in_word(text, start - 1) or is_in_word(text, end)))
}

// A character is what a reader sees as one, such as a letter with its accents.
fn is_between_characters(text: Str, at: Size) -> Bool { unicode.grapheme_start(text, at) == at }

// Whether this byte belongs to a letter or a digit, or to the accents of one.
fn is_in_word(text: Str, at: Int) -> Bool {
  if at < 0 { return false }
  (c, _) = text.bytes.decode_char(unicode.grapheme_start(text, at)) else return false
  unicode.is_letter(c) or unicode.is_digit(c)
}

// Returns the text with its matches in brackets.
fn marked(text: Str, phrase: Str, is_whole_words: Bool = false) -> Text {
  var out: Text = text
  matches = Query { phrase, is_whole_words }.matches_in(text)
  for span in reverse matches {
    out.insert(span.end, "]")
    out.insert(span.start, "[")
  }

  out
}

test "a phrase is literal, and its matches don't overlap" {
  expect marked("aaaaa cat", "aa") == "[aa][aa]a cat"
  expect marked("cat c.t", "c.t") == "cat [c.t]" and marked("cat", "") == "cat"
}

test "case is ignored unless the phrase has a capital" {
  expect marked("Ann ANN planned", "ann") == "[Ann] [ANN] pl[ann]ed"
  expect marked("Ann ANN planned", "Ann") == "[Ann] ANN planned"
  expect marked("CAFÉ café", "café") == "[CAFÉ] [café]" and marked("É é", "É") == "[É] é"
  expect marked("GROẞ groß gross", "groß") == "[GROẞ] [groß] gross"
  expect marked("ΟΔΟΣ", "οδος") == "[ΟΔΟΣ]"
}

test "a whole word has no letter or digit next to it" {
  expect marked("Ann Anna Ann's 2Ann _Ann", "Ann", true) == "[Ann] Anna [Ann]'s 2Ann _[Ann]"
  expect marked("CAFÉ café", "caf", true) == "CAFÉ café"
  expect marked("e\u{301}s s", "s", true) == "e\u{301}s [s]"
  expect marked("ba a a", "a a", true) == "ba [a a]"
}

test "a match never parts a letter from its accents" {
  expect marked("cafe\u{301}", each("cafe", "\u{301}")) == "cafe\u{301}"
  expect marked("cafe\u{301}", "e\u{301}") == "caf[e\u{301}]"
}

table Piece | text: Str {
  small_k   | "k"
  big_k     | "K"
  kelvin    | "\u{212a}"
  accent    | "\u{301}"
  digit     | "1"
  space     | " "
}

type Phrase = List<Piece> where 1 <= it.size <= 3

// The ticket's rules, a character at a time.
fn plainly_marked(text: Str, phrase: Str, is_whole_words: Bool) -> Text {
  characters = unicode.graphemes(text).list()
  length = unicode.grapheme_count(phrase)
  var out: Text = "", at = 0
  while at < characters.size {
    here = characters[at..].first_items(length).join("")
    is_same = here == phrase or (phrase == unicode.lower(phrase) and unicode.lower(here) == phrase)
    is_apart = [at - 1, at + length].all(next => {
      (characters.get(next) else " ").first_chars(1) is " " | "\u{301}"
    })

    is_match = is_same and (is_apart or not is_whole_words)
    out += if is_match { "[{here}]" } else { "{characters[at]}" }
    at += if is_match { length } else { 1 }
  }

  out
}

test "the matches are those of the plain rules" (pieces: List<Piece>, wanted: Phrase) {
  phrase = wanted.map(piece => piece.text).join("")
  around = pieces.map(piece => piece.text).join("")
  (text, is_whole_words) = ("{around}{phrase}{around}", each(true, false))
  expect marked(text, phrase, is_whole_words) == plainly_marked(text, phrase, is_whole_words)
}

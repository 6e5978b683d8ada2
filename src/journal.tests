import codec

const base: Fingerprint = [7; 32]

// A change that's fitted to whatever text it meets.
data Rewrite { kept: u8, removed: u8, inserted: Text }

// A journal, with each text that the draft has had and where its record ends.
data History { journal: List<u8>, states: List<(Text, Size)> }

fn history_of(snapshot: Str, rewrites: [Rewrite]) -> History {
  (bytes, started) = start(base, snapshot)
  var journal = bytes, writer = copy started, text: Text = snapshot
  var states: List<(Text, Size)> = [(text, journal.size)]
  for rewrite in rewrites {
    at = text.first_chars(rewrite.kept).size
    removed = text[at..].first_chars(rewrite.removed).size
    change = Change { at, removed, inserted: rewrite.inserted }
    _ = change.apply_to(edit text)
    journal.append(writer.add(change))
    states.push((text, writer.size))
  }

  History { journal, states }
}

// Returns the newest text whose record lies wholly within the first `size` bytes.
fn History.text_within(self, size: Size) -> Text? {
  @states.last_where(state => state.1 <= size).map(state => state.0)
}

fn sample() -> History {
  history_of("a red hat", [
    Rewrite { kept: 2, removed: 3, inserted: "bleu ciel" },
    Rewrite { kept: 0, removed: 1, inserted: "é" },
    Rewrite { kept: 6, removed: 5, inserted: "" },
  ])
}

test "a whole journal gives the last draft" {
  expect recover(sample().journal)
    == Recovered { base, text: "é bleu hat", change_count: 3, ignored_size: 0 }
}

test "a journal that's cut anywhere gives the draft of its last whole record" (
  snapshot: Text,
  rewrites: List<Rewrite>,
  lost: u16,
) {
  history = history_of(snapshot, rewrites)
  size = history.journal.size - lost % history.journal.size
  expect recover(history.journal[..size])?.text == history.text_within(size)
}

test "a damaged byte loses only its record and the later ones" {
  history = sample()
  for at in 0..history.journal.size {
    for bit in 0..8 {
      var damaged = copy history.journal
      damaged[at] ^= u8(1 << bit)
      expect recover(damaged)?.text == history.text_within(at)
    }
  }
}

test "zeros or junk after the last record are ignored" (junk: List<u8>, zero_count: u8) {
  tail = List.filled(zero_count, u8(0)) + junk
  expect recover(sample().journal + tail)
    == Recovered { base, text: "é bleu hat", change_count: 3, ignored_size: tail.size }
}

test "a record of another journal isn't replayed" {
  other = history_of("a big hat", [Rewrite { kept: 0, removed: 1, inserted: "the" }])
  (journal, _) = start(base, "a red hat")
  expect recover(journal + other.journal[journal.size..])?.text == "a red hat"
}

// These bytes were made by hand, from the description of the format.
test "the format stays as it is, so that an upgrade can recover an older crash" {
  journal = history_of("hi", [Rewrite { kept: 1, removed: 1, inserted: "o" }]).journal
  expect codec.hex(journal[header_size..])
    == "000000000000000000000000000000000200000000000000686942b3fadc"
      + "0100000000000000010000000000000001000000000000006febf19597"
}

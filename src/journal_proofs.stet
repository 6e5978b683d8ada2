// What a journal's bytes mean, and the proof that a crash can't make them mean anything else.
part of journal

// Writing

spec fn bytes_of_32(n: u32) -> [u8] {
  claim result.size == 4 and result.load_le32(0) == n

  [u8.wrap(n), u8.wrap(n >> 8), u8.wrap(n >> 16), u8.wrap(n >> 24)]
}

spec fn bytes_of_64(n: u64) -> [u8] {
  claim result.size == 8 and result.load_le64(0) == n

  [
    u8.wrap(n),
    u8.wrap(n >> 8),
    u8.wrap(n >> 16),
    u8.wrap(n >> 24),
    u8.wrap(n >> 32),
    u8.wrap(n >> 40),
    u8.wrap(n >> 48),
    u8.wrap(n >> 56),
  ]
}

spec fn body_of(change: Change) -> [u8] {
  bytes_of_64(u64(change.at))
    + bytes_of_64(u64(change.removed))
    + bytes_of_64(u64(change.inserted.size))
    + change.inserted.bytes
}

spec fn record_of(previous: u32, change: Change) -> [u8] {
  body_of(change) + bytes_of_32(crc.crc32_of(previous, body_of(change)))
}

pub spec fn last_checksum(base: Fingerprint, history: [Change]) -> u32 {
  last = history.last() else return crc.crc32_of(0, signature.bytes + base)
  crc.crc32_of(last_checksum(base, history[..history.size - 1]), body_of(last))
}

spec fn records_of(base: Fingerprint, history: [Change]) -> [u8] {
  last = history.last() else return []
  earlier = history[..history.size - 1]
  records_of(base, earlier) + record_of(last_checksum(base, earlier), last)
}

// The whole journal for these changes, the first of which is the snapshot.
pub spec fn journal_of(base: Fingerprint, history: [Change]) -> [u8] {
  signature.bytes + base + records_of(base, history)
}

// Reading

spec fn body_size_in(bytes: [u8]) -> Int {
  require bytes.size >= numbers_size

  numbers_size + Int(bytes.load_le64(16))
}

spec fn starts_with_record(bytes: [u8], previous: u32, text_size: Int) -> Bool {
  bytes.size >= numbers_size
    and body_size_in(bytes) + checksum_size <= bytes.size
    and bytes.load_le32(body_size_in(bytes)) == crc.crc32_of(previous, bytes[..body_size_in(bytes)])
    and Int(bytes.load_le64(0)) + Int(bytes.load_le64(8)) <= text_size
}

spec fn replayed(text: [u8], previous: u32, bytes: [u8]) -> [u8] {
  decreases bytes.size

  if not starts_with_record(bytes, previous, text.size) { return text }
  (at, removed, end) = (Int(bytes.load_le64(0)), Int(bytes.load_le64(8)), body_size_in(bytes))
  next = text[..at] + bytes[numbers_size..end] + text[at + removed..]
  replayed(next, bytes.load_le32(end), bytes[end + checksum_size..])
}

// The text that's recovered from these bytes.
pub spec fn text_in(journal: [u8]) -> [u8]? {
  if journal.size < header_size or journal[..signature.size] != signature.bytes { return none }
  checksum = crc.crc32_of(0, journal[..header_size])
  if not starts_with_record(journal[header_size..], checksum, 0) { return none }
  replayed([], checksum, journal[header_size..])
}

// The promise

// A journal that ends anywhere short of the end of its next record gives exactly the text that its
// whole records lead to. With `written` 0, that's a journal that wasn't cut at all.
pub proof fn half_a_record_is_ignored(
  base: Fingerprint,
  history: [Change],
  next: Change,
  written: Int,
) {
  require history.size >= 1, after_all([], history) is not none
  require journal_of(base, history).size <= written < journal_of(base, history + [next]).size

  claim text_in(journal_of(base, history + [next])[..written]) == after_all([], history)

  previous = last_checksum(base, history)
  torn = record_of(previous, next)[..written - journal_of(base, history).size]
  prove journal_of(base, history + [next])[..written] == journal_of(base, history) + torn
  whole_records_are_kept(base, history, torn)
  prove every text_size: Int { not starts_with_record(torn, previous, text_size) }
}

// Whatever follows the whole records, such as a disk's junk, all of them are replayed first.
pub proof fn whole_records_are_kept(base: Fingerprint, history: [Change], rest: [u8]) {
  require history.size >= 1, after_all([], history) is not none

  claim after_all([], history) is some(text)
    and text_in(journal_of(base, history) + rest)
      == replayed(text, last_checksum(base, history), rest)

  (earlier, last) = (history[..history.size - 1], history[history.size - 1])
  previous = last_checksum(base, earlier)
  tail = record_of(previous, last) + rest
  prove journal_of(base, history) + rest == journal_of(base, earlier) + tail
  if after_all([], earlier) is some(text) { one_record(text, previous, last, rest) }
  if earlier.size > 0 { whole_records_are_kept(base, earlier, tail) }
}

proof fn one_record(text: [u8], previous: u32, change: Change, rest: [u8]) {
  require change.at + change.removed <= text.size

  claim starts_with_record(record_of(previous, change) + rest, previous, text.size)
  claim spliced(text, change.at, change.removed, change.inserted.bytes) is some(next)
    and replayed(text, previous, record_of(previous, change) + rest)
      == replayed(next, crc.crc32_of(previous, body_of(change)), rest)
}

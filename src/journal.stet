// The journal's format: how changes become bytes, and how what survived a crash becomes a text.
//
//     journal = signature, the fingerprint of the file that the draft began from, records
//     record  = at, removed and the size of inserted (8 bytes each), inserted, checksum (4 bytes)
//
// Numbers are little-endian. The first record is the snapshot, which inserts the whole draft into
// an empty text. Each CRC-32 continues from the one before, so a record is only valid in its own
// place. That matters after a power cut, when blocks of an older journal can show up in this one.
part journal_proofs

import crc
import ./change { Change, after_all, spliced }
import ./manuscript { Fingerprint }

const signature = "drafts journal 1"
const header_size = 48
const numbers_size = 24
const checksum_size = 4

// Produces the bytes of one journal. `size` is how many it has produced, and `history` is the
// changes that they record, starting with the snapshot.
pub type Writer {
  checksum: u32,
  pub readonly size: Size,
  pub readonly base: ProofOnly<Fingerprint>,
  pub readonly history: ProofOnly<List<Change>>,
}
  claim @checksum == last_checksum(@base, @history)
  claim @size == journal_of(@base, @history).size

// Returns a journal that holds only a snapshot of `text`, and the Writer that continues it.
pub fn start(base: Fingerprint, text: Str) -> (List<u8>, Writer) {
  claim result.0 == journal_of(base, result.1.history) and result.1.base == base
  claim result.1.history.size == 1 and after_all([], result.1.history) == text.bytes

  var out = copy signature.bytes
  out.extend(base)
  snapshot = Change { at: 0, removed: 0, inserted: text }
  checksum = put_record(edit out, crc.crc32(0, out), snapshot)
  writer = Writer {
    checksum,
    size: out.size,
    base: proof_only(base),
    history: proof_only([snapshot]),
  }

  (out, writer)
}

// Returns the bytes to append to the journal.
pub fn Writer.add(edit self, change: Change) -> List<u8> {
  claim @base == old @base and @history == old @history + [change]
  claim journal_of(@base, @history) == journal_of(@base, old @history) + result

  var out = List<u8>()
  @checksum = put_record(edit out, @checksum, change)
  @history = proof_only(@history + [change])
  @size += out.size
  out
}

// Returns the record's checksum.
fn put_record(edit out: List<u8>, previous: u32, change: Change) -> u32 {
  claim out == old out + record_of(previous, change)
  claim result == crc.crc32_of(previous, body_of(change))

  var body = List<u8>()
  body.put_le64(u64(change.at))
  body.put_le64(u64(change.removed))
  body.put_le64(u64(change.inserted.size))
  body.extend(change.inserted)
  checksum = crc.crc32(previous, body)
  out.append(body)
  out.put_le32(checksum)
  checksum
}

// `change_count` is the number of records after the snapshot, and `ignored_size` is the number of
// bytes after the last whole one.
pub data Recovered { base: Fingerprint, text: Text, change_count: Size, ignored_size: Size }

// Replays the records up to the first that isn't whole. Returns none if this isn't a journal or its
// snapshot is damaged, which no crash can cause.
pub fn recover(journal: [u8]) -> Recovered? {
  claim if result is some(found) {
    text_in(journal) == found.text.bytes and found.base == journal[signature.size..header_size]
  }

  claim if text_in(journal) is some(bytes) and bytes.utf8() is not none { result is not none }

  if journal.size < header_size or not journal.starts_with(signature) { return none }
  var text = List<u8>(), checksum = crc.crc32(0, journal[..header_size])
  var at: Size = header_size, record_count: Size = 0
  while read_record(journal[at..], checksum, text.size) is some(record) {
    invariant replayed(text, checksum, journal[at..])
      == replayed([], crc.crc32_of(0, journal[..header_size]), journal[header_size..])
    invariant if record_count == 0 {
      at == header_size and text == [] and checksum == crc.crc32_of(0, journal[..header_size])
    } else {
      starts_with_record(journal[header_size..], crc.crc32_of(0, journal[..header_size]), 0)
    }

    text.replace_range(record.at, record.at + record.removed, copy record.inserted)
    checksum = record.checksum
    at += numbers_size + record.inserted.size + checksum_size
    record_count += 1
  }

  if record_count == 0 { return none }
  var base: Fingerprint = [0; 32]
  for i in 0..base.size { base[i] = journal[signature.size + i] }
  Recovered {
    base,
    text: try text.into_text(),
    change_count: record_count - 1,
    ignored_size: journal.size - at,
  }
}

data Record { at: Size, removed: Size, inserted: [u8], checksum: u32 }

// Returns the record at the start of `bytes`, if it's whole and fits a text of `text_size` bytes.
fn read_record(bytes: [u8], previous: u32, text_size: Size) -> Record? {
  claim (result is not none) == starts_with_record(bytes, previous, text_size)
  claim if result is some(record) {
    record.at == bytes.load_le64(0)
      and record.removed == bytes.load_le64(8)
      and record.inserted == bytes[numbers_size..body_size_in(bytes)]
      and record.checksum == bytes.load_le32(body_size_in(bytes))
  }

  at = try Size.of(try bytes.le64(0))
  removed = try Size.of(try bytes.le64(8))
  body_size = numbers_size + (try Size.of(try bytes.le64(16)))
  checksum = try bytes.le32(body_size)
  if checksum != crc.crc32(previous, bytes[..body_size]) or at + removed > text_size { return none }
  Record { at, removed, inserted: bytes[numbers_size..body_size], checksum }
}

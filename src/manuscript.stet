// The writer's own file. The editor works on plain text with LF line breaks, so a byte-order mark
// and the CRs of line breaks are taken off here. A save puts back the mark, and writes every line
// break in the file's commoner kind.
//
// A draft can start with a mark of its own, so a save only adds one where there's none. It follows
// that a doubled one can't be taken off, since a save wouldn't put it back.
part manuscript_proofs

import file_changes
import io
import sha256

const byte_order_mark = "\u{feff}"

// Tells one version of the file from another, by its contents alone.
pub type Fingerprint = [u8; 32]

// What the file held when it was read.
pub type Manuscript { snapshot: file_changes.Snapshot }

// `bytes` is none for a file that doesn't exist.
pub fn Manuscript.new(take bytes: List<u8>?) -> Manuscript {
  Manuscript { snapshot: file_changes.Snapshot { bytes } }
}

// Fails with :not_file unless `path` is an ordinary file, a link to one, or missing. This comes
// before anything opens it, since opening a named pipe waits for its other end.
pub fn check_ordinary(path: Path) {
  if io.stat(path) is some(stat) and stat.kind is not :file { fail io.error(path, :not_file) }
}

pub fn read(path: Path) -> Manuscript {
  check_ordinary(path)
  Manuscript { snapshot: file_changes.snapshot(path) }
}

pub spec fn Manuscript.contents(self) -> [u8] { @snapshot.bytes else [] }

pub fn Manuscript.fingerprint(self) -> Fingerprint {
  claim result == fingerprint_of(@snapshot)

  fingerprint_of(@snapshot)
}

fn fingerprint_of(snapshot: file_changes.Snapshot) -> Fingerprint {
  claim if snapshot.bytes is some(bytes) { result == sha256.sha256(bytes) }

  if snapshot.bytes is some(bytes) { sha256.sha256(bytes) } else { [0; 32] }
}

pub fn Manuscript.is_utf8(self) -> Bool {
  if @snapshot.bytes is some(bytes) { bytes.utf8() is not none } else { true }
}

// A missing file is an empty text. Bytes that aren't UTF-8 become replacement characters, so that a
// file that was damaged can still be compared with its journal.
pub fn Manuscript.text(self) -> Text {
  claim result == decoded(@contents()).utf8_lossy()

  some(bytes) = @snapshot.bytes else return ""
  is_single_mark = has_mark(bytes) and not has_mark(bytes[byte_order_mark.size..])
  body = if is_single_mark { bytes[byte_order_mark.size..] } else { bytes[..] }
  remove_crs(body).utf8_lossy()
}

// Returns a draft as it's compared with a file. It can have CRs of its own before a line break, as
// when she deletes what was between the two, and those are no difference.
pub fn with_plain_breaks(draft: Str) -> Text {
  claim result == without_crs(draft.bytes).utf8_lossy()

  remove_crs(draft.bytes).utf8_lossy()
}

// Returns the bytes to save for `text`, with this file's byte-order mark and line breaks.
fn Manuscript.encode(self, text: Str) -> List<u8> {
  claim result == encoded(@contents(), text.bytes)

  plain = remove_crs(text.bytes)
  some(bytes) = @snapshot.bytes else return plain
  body = if uses_crlf(bytes) { add_crs(plain) } else { plain }
  if has_mark(bytes) and not has_mark(body) { concat([byte_order_mark, body]) } else { body }
}

// Whether a save of `text` would have nothing to add.
pub fn Manuscript.has_text(self, text: Str) -> Bool {
  claim result == spells(@contents(), text.bytes)

  @text() == with_plain_breaks(text) or @snapshot.bytes == @encode(text)
}

fn has_mark(bytes: [u8]) -> Bool {
  claim result == is_marked(bytes)

  bytes.starts_with(byte_order_mark)
}

// Whether more than half of the line breaks have a CR.
fn uses_crlf(bytes: [u8]) -> Bool {
  claim result == is_crlf(bytes)

  if not bytes.has('\r') { return false }

  // The breaks that have a CR, less those that don't.
  var lead = 0
  for at, byte in bytes {
    invariant lead == 2 * crlf_count(bytes[..at]) - bytes[..at].count(each => each == '\n')

    if byte == '\n' {
      lead += if bytes.get(at - 1) == '\r' { 1 } else { -1 }
    }
  }

  lead > 0
}

// Puts a CR before each LF.
fn add_crs(text: [u8]) -> List<u8> {
  claim result == with_crs(text)

  var out = List<u8>()
  out.reserve(text.size)
  for byte in text {
    if byte == '\n' { out.push('\r') }
    out.push(byte)
  }

  out
}

// Takes out all the CRs that are directly before an LF.
fn remove_crs(bytes: [u8]) -> List<u8> {
  claim result == without_crs(bytes)

  if not bytes.has('\r') { return copy bytes }
  var out = List<u8>()
  out.reserve(bytes.size)
  for at, byte in bytes {
    invariant out == without_crs(bytes[..at])

    while byte == '\n' and out.last() == '\r' {
      invariant without_last_crs(out) == without_last_crs(without_crs(bytes[..at]))

      _ = out.pop()
    }

    out.push(byte)
  }

  out
}

// Each case has what the file holds now.
pub type Outcome = saved(Manuscript) | changed_elsewhere(Manuscript)

// Saves `text`, unless the file is no longer the version `expected`.
pub fn save(path: Path, expected: Fingerprint, text: Str) -> Outcome {
  claim never uses files except [files.read, file_changes.Snapshot.replace_if_unchanged]
  claim before file_changes.Snapshot.replace_if_unchanged(seen, _, bytes) {
    fingerprint_of(seen) == expected or seen.bytes == bytes
  }

  // It writes nothing but the text, and only says that it's saved once that has succeeded.
  claim before file_changes.Snapshot.replace_if_unchanged(seen, to, bytes) {
    to == path and bytes == encoded(seen.bytes else [], text.bytes)
  }

  claim if succeeds and result is :saved(file) {
    any file_changes.Snapshot.replace_if_unchanged(_, _, bytes) returned _ {
      bytes == file.contents()
    }
  }

  current = read(path)
  bytes = current.encode(text)

  // A file that already has these bytes loses nothing. A save that failed late leaves it so.
  if current.fingerprint() != expected and current.snapshot.bytes != bytes {
    return :changed_elsewhere(current)
  }

  current.snapshot.replace_if_unchanged(path, bytes) catch io.Error { reason: :changed, .. } {
    return :changed_elsewhere(read(path))
  }

  :saved(Manuscript.new(bytes))
}

// Returns whether the file has `text` now. One that can't be read doesn't.
pub fn holds(path: Path, text: Str) -> Bool {
  claim if result {
    any file_changes.snapshot(from) returned seen {
      from == path and spells(seen.bytes else [], text.bytes)
    }
  }

  read(path).has_text(text) catch _ { false }
}

// Makes what the file holds durable, since whoever wrote it may not have.
pub fn sync(path: Path) {
  claim never uses files except [files.read, io.sync, io.sync_parent]
  claim if succeeds { io.sync(path) returned _ and io.sync_parent(path) returned _ }

  check_ordinary(path)
  io.sync(path)  // This does nothing if the file is missing.
  io.sync_parent(path)
}

// The writer's own file. The editor works on plain text with LF line breaks, so a byte-order mark
// and CR LF line breaks are taken off here, and put back when the file is saved.
import file_changes
import sha256

const byte_order_mark = "\u{feff}"

// Tells one version of the file from another, by its contents alone.
pub type Fingerprint = [u8; 32]

// What the file held when it was read.
pub type Manuscript { snapshot: file_changes.Snapshot }

// `bytes` is none for a file that doesn't exist.
pub fn Manuscript.new(take bytes: List<u8>?) -> Manuscript {
  Manuscript { snapshot: file_changes.Snapshot { bytes } }
}

pub fn read(path: Path) -> Manuscript { Manuscript { snapshot: file_changes.snapshot(path) } }

pub fn Manuscript.fingerprint(self) -> Fingerprint {
  if @snapshot.bytes is some(bytes) { sha256.sha256(bytes) } else { [0; 32] }
}

// Returns none if the file isn't UTF-8. A missing file is an empty text.
pub fn Manuscript.text(self) -> Text? {
  some(bytes) = @snapshot.bytes else return ""
  text = (try bytes.utf8()).trim_prefix(byte_order_mark)
  if uses_crlf(bytes) { text.replace("\r\n", "\n") } else { text }
}

// A file that mixes the two kinds of line break doesn't count, so that each stays as it is.
fn uses_crlf(bytes: [u8]) -> Bool {
  bytes.has('\n')
    and (every i in 0..bytes.size { bytes[i] != '\n' or (i > 0 and bytes[i - 1] == '\r') })
}

expect Manuscript.new(none).text() == ""
expect Manuscript.new(copy "\u{feff}a\r\nb\r\n".bytes).text() == "a\nb\n"
expect Manuscript.new(copy "a\r\nb\n".bytes).text() == "a\r\nb\n"
expect Manuscript.new([0xff]).text() is none
expect Manuscript.new(none).fingerprint() != Manuscript.new(some([])).fingerprint()

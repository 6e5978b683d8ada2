// What a file's bytes mean, and the proof that saving and opening undo each other.
part of manuscript

// The bytes that are saved for `text` over a file that holds `file`.
pub spec fn encoded(file: [u8], text: [u8]) -> [u8] {
  body = if is_crlf(file) { with_crs(text) } else { text }
  if is_marked(file) and not is_marked(body) { byte_order_mark.bytes + body } else { body }
}

// The text of a file that holds `file`.
pub spec fn decoded(file: [u8]) -> [u8] {
  if is_crlf(file) { without_crs(without_mark(file)) } else { without_mark(file) }
}

// Whether the file reads as `text`, or is just what a save of that would write.
pub spec fn spells(file: [u8], text: [u8]) -> Bool {
  decoded(file).utf8_lossy().bytes == text or encoded(file, text) == file
}

pub spec fn is_marked(bytes: [u8]) -> Bool {
  bytes.size >= 3 and bytes[0] == 0xef and bytes[1] == 0xbb and bytes[2] == 0xbf
}

spec fn without_mark(file: [u8]) -> [u8] {
  if is_marked(file) and not is_marked(file[3..]) { file[3..] } else { file }
}

spec fn has_no_plain_lf(bytes: [u8]) -> Bool {
  every i in 0..bytes.size { bytes[i] != '\n' or (i > 0 and bytes[i - 1] == '\r') }
}

pub spec fn has_no_crlf(bytes: [u8]) -> Bool {
  every i in 1..bytes.size { bytes[i] != '\n' or bytes[i - 1] != '\r' }
}

spec fn is_crlf(bytes: [u8]) -> Bool { bytes.has('\n') and has_no_plain_lf(bytes) }

spec fn with_crs(text: [u8]) -> [u8] {
  claim result.size >= text.size and result.last() == text.last()
  claim has_no_plain_lf(result) and result.has('\n') == text.has('\n')
  claim if has_no_plain_lf(text) { result == text }

  last = text.last() else return []
  earlier = text[..text.size - 1]
  with_crs(earlier) + if last == '\n' and earlier.last() != '\r' { ['\r', '\n'] } else { [last] }
}

spec fn without_crs(bytes: [u8]) -> [u8] {
  decreases bytes.size
  claim result.last() == bytes.last()

  last = bytes.last() else return []
  at = bytes.size - 1
  has_one_cr = last == '\n' and bytes.get(at - 1) == '\r' and bytes.get(at - 2) != '\r'
  without_crs(bytes[..if has_one_cr { at - 1 } else { at }]) + [last]
}

// The promises

pub proof fn saving_twice_writes_the_same(file: [u8], text: [u8]) {
  claim encoded(encoded(file, text), text) == encoded(file, text)
}

// A draft's own CR before an LF, or its own mark, may be taken for the file's (see NOTES.md).
pub proof fn what_is_saved_reads_back(file: [u8], text: [u8]) {
  require has_no_crlf(text), not is_marked(text)

  claim decoded(encoded(file, text)) == text

  mark_leaves_line_breaks(text)
  mark_leaves_line_breaks(with_crs(text))
  added_crs_come_off(text)
}

pub proof fn an_unedited_file_keeps_its_bytes(file: [u8]) {
  claim encoded(file, decoded(file)) == file

  if is_crlf(file) { removed_crs_go_back(without_mark(file)) }
}

proof fn mark_leaves_line_breaks(body: [u8]) {
  claim is_crlf(byte_order_mark.bytes + body) == is_crlf(body)
}

proof fn added_crs_come_off(text: [u8]) {
  require has_no_crlf(text)

  claim without_crs(with_crs(text)) == text

  if text.size > 0 { added_crs_come_off(text[..text.size - 1]) }
}

proof fn removed_crs_go_back(bytes: [u8]) {
  require has_no_plain_lf(bytes)
  decreases bytes.size

  claim with_crs(without_crs(bytes)) == bytes

  if bytes.size > 0 { removed_crs_go_back(bytes[..bytes.size - 1]) }
  if bytes.size > 1 { removed_crs_go_back(bytes[..bytes.size - 2]) }
}

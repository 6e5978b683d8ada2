// What a file's bytes mean, and the proof that saving and opening undo each other.
part of manuscript

// The bytes that are saved for `text` over a file that holds `file`.
pub spec fn encoded(file: [u8], text: [u8]) -> [u8] {
  body = if is_crlf(file) { with_crs(without_crs(text)) } else { without_crs(text) }
  if is_marked(file) and not is_marked(body) { byte_order_mark.bytes + body } else { body }
}

// The text of a file that holds `file`.
pub spec fn decoded(file: [u8]) -> [u8] { without_crs(without_mark(file)) }

// Whether the file reads as `text` but for CRs before line breaks, or is just what a save of that
// would write.
pub spec fn spells(file: [u8], text: [u8]) -> Bool {
  decoded(file).utf8_lossy() == without_crs(text).utf8_lossy() or encoded(file, text) == file
}

pub spec fn is_marked(bytes: [u8]) -> Bool {
  bytes.size >= 3 and bytes[0] == 0xef and bytes[1] == 0xbb and bytes[2] == 0xbf
}

spec fn without_mark(file: [u8]) -> [u8] {
  if is_marked(file) and not is_marked(file[3..]) { file[3..] } else { file }
}

// Whether every line break is an LF alone.
pub spec fn is_all_lf(bytes: [u8]) -> Bool {
  every i in 1..bytes.size { bytes[i] != '\n' or bytes[i - 1] != '\r' }
}

// Whether every line break is an LF with just one CR.
pub spec fn is_all_crlf(bytes: [u8]) -> Bool {
  every i in 0..bytes.size {
    bytes[i] != '\n' or (bytes.get(i - 1) == '\r' and bytes.get(i - 2) != '\r')
  }
}

spec fn is_crlf(bytes: [u8]) -> Bool { 2 * crlf_count(bytes) > bytes.count(byte => byte == '\n') }

// How many of the line breaks have a CR.
spec fn crlf_count(bytes: [u8]) -> Int {
  claim if is_all_lf(bytes) { result == 0 }
  claim if is_all_crlf(bytes) { result == bytes.count(byte => byte == '\n') }

  last = bytes.last() else return 0
  earlier = bytes[..bytes.size - 1]
  crlf_count(earlier) + if last == '\n' and earlier.last() == '\r' { 1 } else { 0 }
}

pub spec fn but_for_crs(bytes: [u8]) -> [u8] { bytes.filter(byte => byte != '\r') }

spec fn with_crs(text: [u8]) -> [u8] {
  claim but_for_crs(result) == but_for_crs(text)
  claim result.size >= text.size and result.last() == text.last()
  claim result.has('\n') == text.has('\n')
  claim if is_all_lf(text) { is_all_crlf(result) }
  claim if not text.has('\n') { result == text }

  last = text.last() else return []
  with_crs(text[..text.size - 1]) + if last == '\n' { ['\r', '\n'] } else { [last] }
}

// The bytes with none of the CRs that are directly before an LF.
pub spec fn without_crs(bytes: [u8]) -> [u8] {
  claim result.last() == bytes.last() and is_all_lf(result)
  claim if is_all_lf(bytes) { result == bytes }
  claim but_for_crs(result) == but_for_crs(bytes)

  last = bytes.last() else return []
  earlier = without_crs(bytes[..bytes.size - 1])
  (if last == '\n' { without_last_crs(earlier) } else { earlier }) + [last]
}

spec fn without_last_crs(bytes: [u8]) -> [u8] {
  claim result.is_prefix_of(bytes) and result.last() != '\r'
  claim but_for_crs(result) == but_for_crs(bytes)

  if bytes.last() == '\r' { without_last_crs(bytes[..bytes.size - 1]) } else { bytes }
}

// The promises

pub proof fn saving_twice_writes_the_same(file: [u8], text: [u8]) {
  claim encoded(encoded(file, text), text) == encoded(file, text)

  mark_leaves_line_breaks(without_crs(text))
  mark_leaves_line_breaks(with_crs(without_crs(text)))
}

// A draft's own mark may be taken for the file's.
pub proof fn what_is_saved_reads_back(file: [u8], text: [u8]) {
  require not is_marked(text)

  claim decoded(encoded(file, text)) == without_crs(text)

  line_breaks_make_no_mark(text)
  line_breaks_make_no_mark(without_crs(text))
  added_crs_come_off(without_crs(text))
}

// Whatever the line breaks are, a save loses nothing else, and adds at most the file's mark.
pub proof fn a_save_changes_only_crs(file: [u8], text: [u8]) {
  claim but_for_crs(encoded(file, text)) == but_for_crs(text)
    or (is_marked(file)
      and but_for_crs(encoded(file, text)) == byte_order_mark.bytes + but_for_crs(text))
}

pub proof fn a_file_with_one_kind_of_break_keeps_its_bytes(file: [u8]) {
  require is_all_lf(file) or is_all_crlf(file)

  claim encoded(file, decoded(file)) == file

  if is_all_crlf(file) { removed_crs_go_back(without_mark(file)) }
}

proof fn mark_leaves_line_breaks(body: [u8]) {
  claim is_all_lf(byte_order_mark.bytes + body) == is_all_lf(body)
  claim is_all_crlf(byte_order_mark.bytes + body) == is_all_crlf(body)
}

proof fn line_breaks_make_no_mark(text: [u8]) {
  claim every n in 0..=3 {
    start = byte_order_mark.bytes[..n]
    if start.is_prefix_of(with_crs(text)) or start.is_prefix_of(without_crs(text)) {
      start.is_prefix_of(text)
    }
  }

  if text.size > 0 { line_breaks_make_no_mark(text[..text.size - 1]) }
}

proof fn added_crs_come_off(text: [u8]) {
  require is_all_lf(text)

  claim without_crs(with_crs(text)) == text

  if text.size > 0 { added_crs_come_off(text[..text.size - 1]) }
}

proof fn removed_crs_go_back(bytes: [u8]) {
  require is_all_crlf(bytes)
  decreases bytes.size

  claim with_crs(without_crs(bytes)) == bytes

  if bytes.size > 0 { removed_crs_go_back(bytes[..bytes.size - 1]) }
  if bytes.size > 1 { removed_crs_go_back(bytes[..bytes.size - 2]) }
}

// Shows the end of a stream as lines that are safe to print, whatever bytes it holds.
import ./tail { Tail }

const message_lines = 10
const data_lines = 5
const whole_line_bytes = 2000  // With longer lines, there may be fewer.
const sample_bytes = 400       // This much of the end of the data decides whether it's binary.
const dump_rows = 4
const row_bytes = 16

pub fn last_messages(stream: Tail) -> List<Text> {
  last_lines(stream.last.trim_end(), message_lines, stream.is_partial())
}

pub fn last_data(stream: Tail) -> List<Text> {
  bytes = stream.last
  if looks_binary(bytes.last_items(sample_bytes)) { return hex_dump(stream) }

  var lines = last_lines(bytes, data_lines, stream.is_partial())
  if not bytes.is_empty() and not bytes.ends_with("\n") { lines.push("(no newline at the end)") }
  lines
}

// Writes control characters, and bytes that aren't UTF-8, as \xNN.
pub fn escape(bytes: [u8]) -> Text {
  var shown = "", at = 0
  while at < bytes.size {
    if bytes.decode_char(at) is some((char, size))
        and (char == '\t' or not char.is_unsafe_to_print()) {
      shown.push_char(char)
      at += size
    } else {
      shown.add("\\x{Int(bytes[at]).hex(2)}")
      at += 1
    }
  }

  shown
}

// `is_partial` says that the first line may have begun before `bytes`.
fn last_lines(bytes: [u8], limit: Size, is_partial: Bool) -> List<Text> {
  if bytes.is_empty() { return [] }

  // Each line has room for the newline before it, which shows that it's whole.
  text = bytes.strip_suffix("\n") else bytes
  shown = text.last_items(limit * (whole_line_bytes + 1))
  lacks_start = is_partial or shown.size < text.size
  var lines = List<Text>()
  for line in shown.split('\n') {
    gap = if lacks_start and lines.is_empty() { "..." } else { "" }
    lines.push("| {gap}{escape(line)}")
  }

  copy lines.last_items(limit)
}

// Text in any encoding has few control characters, where an eighth of compressed data is.
fn looks_binary(bytes: [u8]) -> Bool {
  bytes.has(0)
    or bytes.count(byte => byte < 0x20 and not byte.is_space() and byte != 0x1b) * 32 > bytes.size
}

// Each row begins with its position in the stream.
fn hex_dump(stream: Tail) -> List<Text> {
  bytes = stream.last.last_items(dump_rows * row_bytes)
  var rows = List<Text>(), position = stream.total - bytes.size
  for row in bytes.chunks(row_bytes) {
    hex = row.map(byte => Int(byte).hex(2)).join(" ")
    var letters = ""
    for byte in row {
      letters.push_char(if byte is ' '..='~' { Char(byte) } else { '.' })
    }

    rows.push("{position.hex(8)}  {hex.pad_end(3 * row_bytes - 1)}  {letters}")
    position += row.size
  }

  rows
}

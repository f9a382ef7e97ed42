fn tail_of(bytes: [u8]) -> Tail {
  var stream = Tail.new()
  stream.add(bytes)
  stream
}

expect last_data(tail_of("")) == []
expect last_data(tail_of("\n")) == ["| "]
expect last_data(tail_of("1\n2\n3\n4\n5\n6\n")) == ["| 2", "| 3", "| 4", "| 5", "| 6"]
expect last_data(tail_of("a,b\nc,")) == ["| a,b", "| c,", "(no newline at the end)"]
expect last_data(tail_of("x".repeat(20_000) + "\n")) == ["| ..." + "x".repeat(10_005)]
expect last_data(tail_of("café\r\n")) == ["| café\\x0d"]
expect last_data(tail_of(['c', 'a', 'f', 0xe9, '\n'])) == ["| caf\\xe9"]
expect last_messages(tail_of("oops\n\n")) == ["| oops"]
expect last_messages(tail_of("oops\n".repeat(2000))).size == 10

test "binary data is dumped with its position in the stream" {
  rows = last_data(tail_of(concat([List.filled(5000, u8(0)), "end"])))
  expect rows.size == 4
  expect rows[3] == "0000137b  00 00 00 00 00 00 00 00 00 00 00 00 00 65 6e 64  .............end"
}

test "nothing that a stage writes can control the terminal" (bytes: List<u8>) {
  for line in last_data(tail_of(bytes)) + last_messages(tail_of(bytes)) {
    expect line.char_list().all(char => char == '\t' or not char.is_unsafe_to_print())
  }
}

// A line's size is this much under the limit, so that the smallest numbers make the longest lines.
type Shortfall = Int where 0 <= it <= 2000
type Shortfalls = List<Shortfall> where it.size <= 14

fn check_whole_lines(before: Size, shortfalls: [Shortfall], ending: Str) {
  lines = List.filled_by(shortfalls.size, at => "{at % 10}".repeat(2000 - shortfalls[at]))
  all_lines = ["y".repeat(before)] + lines + ["last".pad_end(2000, 'z')]
  stream = tail_of(all_lines.join("\n") + ending)
  shown = all_lines.map(line => "| {line}")
  if before <= 2000 or all_lines.size > 10 { expect last_messages(stream) == shown.last_items(10) }
  if before <= 2000 or all_lines.size > 5 {
    remark: List<Text> = if ending.is_empty() { ["(no newline at the end)"] } else { [] }
    expect last_data(stream) == shown.last_items(5) + remark
  }
}

test "lines of up to 2,000 bytes are shown whole, whatever came before" (
  before: u16,
  shortfalls: Shortfalls,
) {
  check_whole_lines(before, shortfalls, each("", "\n"))
}

test "that holds when every line is at the limit" {
  check_whole_lines(each(0, 2000, 60_000), List.filled(each(0..12), 0), each("", "\n"))
}

test "blank lines after the last message don't crowd out the others" {
  line = "x".repeat(2000)
  stream = tail_of("{line}\n".repeat(30) + "\n".repeat(4000))
  expect last_messages(stream) == List.filled(10, "| {line}")
}

test "a line that has lost its start is marked, and no other is" (size: u16) {
  line = "<" + "x".repeat(size)
  for lines in [last_data(tail_of("{line}\nend\n")), last_messages(tail_of("{line}\nend\n"))] {
    expect lines.size == 2 and lines[1] == "| end"
    expect lines[0] == "| {line}" or lines[0].starts_with("| ...x")
  }
}

test "only the last 400 bytes decide whether data is shown in hex" {
  text = "a row\n".repeat(2000)
  expect last_data(tail_of(concat([text, [0, 0], "x".repeat(399)]))).size == 4
  expect last_data(tail_of(concat([text, List.filled(14, u8(1)), "x".repeat(386)]))).size == 4
  expect last_data(tail_of(concat([List.filled(9000, u8(0)), "a row\n".repeat(67)])))
    == List.filled(5, "| a row")
}

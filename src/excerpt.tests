fn tail_of(bytes: [u8]) -> Tail {
  var stream = Tail.new()
  stream.add(bytes)
  stream
}

expect last_data(tail_of("")) == []
expect last_data(tail_of("\n")) == ["| "]
expect last_data(tail_of("1\n2\n3\n4\n5\n6\n")) == ["| 2", "| 3", "| 4", "| 5", "| 6"]
expect last_data(tail_of("a,b\nc,")) == ["| a,b", "| c,", "(no newline at the end)"]
expect last_data(tail_of("x".repeat(999) + "\n")) == ["| ..." + "x".repeat(399)]
expect last_data(tail_of("café\r\n")) == ["| café\\x0d"]
expect last_data(tail_of(['c', 'a', 'f', 0xe9, '\n'])) == ["| caf\\xe9"]
expect last_messages(tail_of("oops\n\n")) == ["| oops"]
expect last_messages(tail_of("oops\n".repeat(2000))).size == 10

test "binary data is dumped with its position in the stream" {
  rows = last_data(tail_of(concat([List.filled(5000, u8(0)), "end"])))
  expect rows.size == 4
  expect rows[3] == "0000137b  00 00 00 00 00 00 00 00 00 00 00 00 00 65 6e 64  .............end"
}

test "nothing that a stage writes can control the terminal" (bytes: List<u8>) {
  for line in last_data(tail_of(bytes)) + last_messages(tail_of(bytes)) {
    expect line.char_list().all(char => char == '\t' or not char.is_unsafe_to_print())
  }
}

// Keeps the size and the end of a stream that's too long to keep whole.

// This has room for the longest excerpt in a report, and for 4 KB of blank lines after it.
pub const kept_bytes = 24 << 10

pub type Tail { pub readonly total: Int = 0, pub readonly last: List<u8> = [] }
  claim @last.size == min(@total, kept_bytes)

pub fn Tail.new() -> Tail { Tail {} }

pub fn Tail.add(edit self, bytes: [u8]) {
  claim @total == old @total + bytes.size
  claim (old @last + bytes).ends_with(@last)

  @total += bytes.size
  fresh = bytes.last_items(kept_bytes)
  @last = concat([@last.last_items(kept_bytes - fresh.size), fresh])
}

// Whether the stream began before `last` does.
pub fn Tail.is_partial(self) -> Bool { @total > @last.size }

test "a tail is the end of all that was added" (sizes: List<u16>) {
  var tail = Tail.new(), whole = List<u8>()
  for size in sizes.first_items(8) {
    chunk = List.filled_by(Int(size) % (2 * kept_bytes), at => u8((whole.size + at) % 251))
    tail.add(chunk)
    whole.extend(chunk)
  }

  expect tail.total == whole.size
  expect tail.last == whole.last_items(kept_bytes)
  expect tail.is_partial() == (whole.size > kept_bytes)
}

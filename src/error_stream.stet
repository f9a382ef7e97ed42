// Watches what a stage writes to its standard error.
import net { ConnId, Net }
import tasks
import ./journal { Journal, record }
import ./link { pipe_bytes }
import ./tail { Tail }

// How C, Python, Ruby, Rust, Go, Java and Node word a write to a closed pipe.
const broken_pipe_phrases: List<Text> = ["Broken pipe", "broken pipe", " EPIPE"]

// By default, Linux lets a stage enlarge a pipe up to this size.
const largest_pipe_bytes = 1 << 20

// `echo` is where the messages are passed on to, if anywhere. Only the last stage has an
// `outside_output`.
pub data ErrorStream { stage: Int, source: ConnId, echo: ConnId?, outside_output: ConnId? }

// Returns the stage's last messages, once it has closed the stream or the run is over.
pub fn ErrorStream.watch(self) -> Tail {
  var heard = Tail.new(), chunk = List<u8>()
  while Journal.phase() is not :over {
    chunk.clear()
    match tasks.cancel_on_wake(journal.changed, () => Net.read(@source, edit chunk, pipe_bytes)) {
      :ok(_) => @hear(edit heard, chunk)
      :closed => return heard
      :canceled | :timed_out => {}
      :malformed => panic("a pipe that's open can be read")
    }
  }

  // A daemon that the stage started may hold the stream forever, so take only what's there now.
  chunk.clear()
  chunk.reserve(largest_pipe_bytes)
  while Net.read_some(@source, edit chunk, largest_pipe_bytes - chunk.size) is :ok(count)
    and count > 0 {}
  @hear(edit heard, chunk)
  heard
}

fn ErrorStream.hear(self, edit heard: Tail, chunk: [u8]) {
  if mentions_broken_pipe(heard.last, chunk) and not Journal.has_complained(@stage) {
    link.notice_outside_cut(@stage, @outside_output)
    if Journal.is_cut(@stage) { record(@stage, :said_broken_pipe) }
  }

  heard.add(chunk)

  // The pipeline matters more than its messages, so it carries on if nobody is reading them.
  if @echo is some(echo) { _ = Net.write(echo, chunk) }
}

// Whether a phrase ends in `chunk`. It may begin in the bytes that came `before`.
fn mentions_broken_pipe(before: [u8], chunk: [u8]) -> Bool {
  broken_pipe_phrases.any(
    phrase => concat([before.last_items(phrase.size - 1), chunk]).contains(phrase)
  )
}

expect mentions_broken_pipe("", "Error: write EPIPE\n")
expect not mentions_broken_pipe("", "CODEPIPELINE failed\n")
expect not mentions_broken_pipe("Error: write EPIPE", "\n")

test "a phrase is found wherever the reads divide it" {
  message = "Broken pipe"
  at = each(0..message.size)
  expect mentions_broken_pipe(message[..at], message[at..])
}

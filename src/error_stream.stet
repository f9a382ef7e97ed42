// Watches what a stage writes to its standard error.
import net { ConnId, Net }
import tasks
import ./backlog { Backlog }
import ./departures { Departures }
import ./journal { Journal, record }
import ./link { largest_pipe_bytes, pipe_bytes }
import ./tail { Tail }

// How programs word a write to a closed pipe. README.md lists these for the user.
const broken_pipe_phrases: List<Text> = [
  "Broken pipe",             // C, Python, Ruby, Rust and Java
  "broken pipe",             // Go
  " EPIPE",                  // Node
  "signal 13",               // xargs and find, of a command that they ran
  "SIGPIPE",                 // Python, of a command that it ran
  "status 141",              // tar, of its compressor
  "Failure writing output",  // curl
]

const longest_phrase_bytes = broken_pipe_phrases.map(phrase => phrase.size).max() else 0

// This leaves time to report, since `docker stop` waits ten seconds.
const cleanup_time = 5s

const read_ahead_bytes = 1 << 20
const read_ahead_poll = 10ms

// `echo` is where the messages are passed on to, if anywhere. Only the last stage has an
// `outside_output`.
pub data ErrorStream { stage: Int, source: ConnId, echo: ConnId?, outside_output: ConnId? }

// `at_stall` is none if the run didn't stall, or the stage had failed or closed the stream by then.
pub data Messages { in_all: Tail, at_stall: Tail? = none }

// Returns the stage's last messages, once it has closed the stream or the run is over.
pub fn ErrorStream.watch(self) -> Messages {
  var heard = Tail.new(), since_cut = Tail.new(), chunk = List<u8>()
  var at_stall: Tail? = none
  while Journal.phase() is not :over {
    if @catch_up(edit heard, edit at_stall) { continue }  // The run may have ended meanwhile.

    chunk.clear()
    match tasks.cancel_on_wake(journal.changed, () => Net.read(@source, edit chunk, pipe_bytes)) {
      :ok(_) => @hear(edit heard, edit since_cut, chunk)
      :closed => break
      :canceled | :timed_out => {}
      :malformed => panic("a pipe that's open can be read")
    }
  }

  while @catch_up(edit heard, edit at_stall) {}

  if Journal.was_terminated(@stage) and not Departures.is_cleanup_over() {
    @hear_cleanup(edit heard, edit since_cut)
  }

  // A daemon that the stage started may hold the stream forever, so take only what's there now.
  rest = read_waiting(@source)
  @judge(edit since_cut, concat([rest, "\n"]))  // The stream's end also ends a number.
  @pass_on(edit heard, rest)
  Messages { in_all: heard, at_stall }
}

// Passes on the oldest messages that were taken from the pipe for it. Returns false if there are
// none.
fn ErrorStream.catch_up(self, edit heard: Tail, edit at_stall: Tail?) -> Bool {
  if Backlog.take_before_stall(@stage) is some(unheard) {
    @pass_on(edit heard, unheard)
    at_stall = copy heard
  } else {
    @pass_on(edit heard, Backlog.take_set_aside(@stage) else return false)
  }

  true
}

// Call this at a stall, since the watcher may be held up by the runner's own standard error.
pub fn mark_stall(stage: Int, source: ConnId) { Backlog.mark_stall(stage, read_waiting(source)) }

// A signal to the whole group kills a stage's shell at once, while its command may be cleaning up.
// Closing the stream would kill that command at its next message.
fn ErrorStream.hear_cleanup(self, edit heard: Tail, edit since_cut: Tail) {
  deadline = Clock.monotonic() + cleanup_time
  loop {
    var chunk = List<u8>()
    time_left = deadline - Clock.monotonic()
    outcome = tasks.limit_waits(time_left, () => Net.read(@source, edit chunk, pipe_bytes))
    if outcome is not :ok(_) { return }
    @hear(edit heard, edit since_cut, chunk)
  }
}

// Call this just before cutting the stage's output. Messages that its watcher hasn't yet read from
// `source` can't be about that cut, so they're set aside, to be passed on but not taken as
// evidence.
pub fn set_aside_unread(stage: Int, source: ConnId) {
  if Net.peek(source) is :quiet { return }

  // A watcher that's waiting to read has first right to the bytes, so give it a turn. One that's
  // held up by the runner's own standard error can't be waited for.
  _ = tasks.sleep(1ms)
  unread = read_waiting(source)
  if not unread.is_empty() { Backlog.set_aside(stage, unread) }
}

// Returns what's in the pipe now, without waiting for more.
fn read_waiting(source: ConnId) -> List<u8> {
  var bytes = List<u8>()
  bytes.reserve(largest_pipe_bytes)
  while Net.read_some(source, edit bytes, largest_pipe_bytes - bytes.size) is :ok(count)
    and count > 0 {}
  bytes
}

fn ErrorStream.hear(self, edit heard: Tail, edit since_cut: Tail, chunk: [u8]) {
  @judge(edit since_cut, chunk)
  @pass_on(edit heard, chunk)
}

// Records a complaint, if `chunk` completes one. Only what's been said `since_cut` counts.
fn ErrorStream.judge(self, edit since_cut: Tail, chunk: [u8]) {
  link.notice_outside_cut(@stage, @outside_output)
  if not Journal.is_cut(@stage) or Journal.has_complained(@stage) { return }
  if mentions_broken_pipe(since_cut.last, chunk) { record(@stage, :said_broken_pipe) }
  since_cut.add(chunk)
}

fn ErrorStream.pass_on(self, edit heard: Tail, chunk: [u8]) {
  heard.add(chunk)

  // The pipeline matters more than its messages, so it carries on if nobody is reading them.
  echo = @echo else return
  _ = tasks.cancel_when(
    () => net.write_counted(echo, chunk, forever),
    () => {
      @read_ahead()
      _ = tasks.sleep(forever)  // Returning would cancel the write.
    },
  )
}

// No link sets aside the last stage's messages before its cut. So while the watcher is held up,
// this sets aside those that come while the runner's own reader is still there.
fn ErrorStream.read_ahead(self) {
  output = @outside_output else return
  var total = 0
  while total < read_ahead_bytes and tasks.sleep(read_ahead_poll) is :woke {
    if Net.peek(output) is :broken or Journal.phase() is :over { break }
    early = read_waiting(@source)
    total += early.size
    if not early.is_empty() { Backlog.set_aside(@stage, early) }
  }
}

// A phrase may begin in the bytes that came `before`.
fn mentions_broken_pipe(before: [u8], chunk: [u8]) -> Bool {
  text = concat([before.last_items(longest_phrase_bytes), chunk])
  broken_pipe_phrases.any(phrase => has_phrase(text, phrase))
}

// A phrase that ends in a number needs the byte after it too, since "signal 137" is no broken pipe.
fn has_phrase(text: [u8], phrase: [u8]) -> Bool {
  var rest = text
  while rest.cut_bytes(phrase) is (_, some(after)) {
    if phrase.last() is not some('0'..='9') { return true }
    if after.first() is some(next) and not next.is_digit() { return true }
    rest = after
  }

  false
}

expect mentions_broken_pipe("", "Error: write EPIPE\n")
expect not mentions_broken_pipe("", "CODEPIPELINE failed\n")
expect not mentions_broken_pipe("", "killed by signal 13")
expect not mentions_broken_pipe("", "killed by signal 137\n")
expect mentions_broken_pipe("", "killed by signal 137\nkilled by signal 13\n")
expect mentions_broken_pipe("", "Broken pipe50% done")

test "a phrase is found wherever the reads divide it" {
  message = "{each(broken_pipe_phrases)}\n"
  at = each(0..message.size)
  expect mentions_broken_pipe(message[..at], message[at..])
}

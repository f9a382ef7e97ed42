// Carries one stage's output to the next stage's input, through a pipe on each side.
//
// Neither stage learns that the other has gone until the runner closes a pipe. It passes that news
// in one direction at most, and records it first. So the timeline has causes before their effects,
// however the kernel schedules the stages.
import net { ConnId, Net }
import tasks
import ./journal { Journal, record }
import ./tail { Tail }
import ./timeline { Written }

// This is what a pipe holds, unless a stage enlarges it.
pub const pipe_bytes = 64 << 10

// `writer` is the index of the stage that writes to `source`. The next stage reads from `sink`.
pub data Link { writer: Int, source: ConnId, sink: ConnId }

type Ending = end_of_output | reader_gone(had_more: Bool)

// Passes data along until either stage closes its side. Returns what the reader's pipe accepted.
pub fn Link.relay(self) -> Tail {
  var sent = Tail.new()

  // An idle writer has to lose its reader too, since one such as `tail -f` is watching for that.
  ending = tasks.cancel_when(() => @pump(edit sent), () => { _ = Net.wait_for_close(@sink) })
  match ending {
    :end_of_output => @pass_on_end()
    :reader_gone(had_more) => @cut_writer(sent, had_more)
  }

  Net.close(@source)
  Net.close(@sink)
  sent
}

fn Link.pump(self, edit sent: Tail) -> Ending {
  var chunk = List<u8>()
  chunk.reserve(pipe_bytes)
  loop {
    chunk.clear()
    match Net.read(@source, edit chunk, pipe_bytes) {
      :ok(_) => {}
      :closed => return :end_of_output
      :canceled | :timed_out => return :reader_gone(false)
      :malformed => panic("a pipe that's open can be read")
    }

    // The reader may go partway through a write, so only what was accepted is counted.
    (_, accepted) = net.write_counted(@sink, chunk, forever)
    sent.add(chunk[..accepted])
    if accepted < chunk.size { return :reader_gone(true) }
  }
}

fn Link.pass_on_end(self) {
  record(@writer, :closed_output)

  // Let a forwarded signal reach the reader first, or it could commit half of its input.
  if Journal.interruption() is not none { _ = tasks.sleep(250ms) }

  is_reader_there = Net.peek(@sink) is :quiet
  record(@writer + 1, if is_reader_there { :given_end_of_input } else { :closed_input })
}

fn Link.cut_writer(self, sent: Tail, had_more: Bool) {
  record(@writer + 1, :closed_input)

  // A writer that has already closed its side can't be hurt by the cut. That only shows behind the
  // data in its pipe, so one read empties the pipe and another looks for the end.
  var discarded = List<u8>()
  discarded.reserve(2 * pipe_bytes)
  for _ in 0..2 {
    if Net.read_some(@source, edit discarded, pipe_bytes) is :closed {
      record(@writer, :closed_output)
      return
    }
  }

  written: Written = if had_more or not discarded.is_empty() {
    :some_undelivered
  } else if sent.total > 0 {
    :all_delivered
  } else {
    :nothing
  }

  record(@writer, :output_cut(written))
}

// The last stage writes straight to the runner's own `output`, so no link sees that reader go. Call
// this before recording anything that such a loss could explain.
pub fn notice_outside_cut(stage: Int, output: ConnId?) {
  conn = output else return
  is_closed = tasks.limit_waits(10ms, () => Net.wait_for_close(conn)) is :closed
  if is_closed and not Journal.is_cut(stage) { record(stage, :output_cut(:nothing)) }
}

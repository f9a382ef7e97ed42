// Carries one stage's output to the next stage's input, through a pipe on each side.
//
// Neither stage learns that the other has gone until the runner closes a pipe. It passes that news
// in one direction at most, and records it first. So the timeline has causes before their effects,
// however the kernel schedules the stages.
import net { ConnId, Net }
import tasks
import ./abandonment
import ./census { Census }
import ./daemons
import ./departures
import ./error_stream
import ./journal { Journal, record }
import ./orphans
import ./tail { Tail }
import ./timeline { Written, signal_lag }
import ./traffic { Traffic }

// This is what a pipe holds, unless a stage enlarges it.
pub const pipe_bytes = 64 << 10

// By default, Linux lets a stage enlarge a pipe up to this size.
pub const largest_pipe_bytes = 1 << 20

// `writer` is the index of the stage that writes to `source`, and sends its error messages to
// `errors`. The next stage reads from `sink`.
pub data Link { writer: Int, source: ConnId, errors: ConnId, sink: ConnId } where source != errors

type Ending = end_of_output | reader_gone(had_more: Bool)

spec fn accepted_bytes() -> Int {
  Net.write_some.calls.sum(call => if call.result is some(:sent(count)) { count } else { 0 })
}

spec fn noted_bytes() -> Int { Traffic.note_write.calls.sum(call => call.args.accepted) }

spec fn output_end_is_recorded(writer: Int) -> Bool {
  any record(stage, event) returned _ {
    stage == writer and event is :closed_output | :output_cut(_) | :link_abandoned
  }
}

spec fn input_end_is_recorded(reader: Int) -> Bool {
  any record(stage, event) returned _ {
    (stage == reader and event is :closed_input | :given_end_of_input)
      or (stage == reader - 1 and event is :link_abandoned)
  }
}

// Passes data along until either stage closes its side. Returns what the reader's pipe accepted.
pub fn Link.relay(self) -> Tail {
  claim result.total == accepted_bytes()
  claim Link.pump.calls.size == 1
  claim never uses Net.write except [Link.pump]

  // A reader's input is only said to have ended if the writer's output did. A writer is only said
  // to have been cut off if it didn't.
  claim before record(stage, event) {
    (if event == :given_end_of_input { stage == @writer + 1 and Net.read returned :closed })
      and (if event is :output_cut(_) { stage == @writer and Net.read never returned :closed })
  }

  // Messages from before a cut are set aside first, or they could pass for complaints about it.
  claim before record(_, event) {
    if event is :output_cut(_) { error_stream.set_aside_unread(@writer, @errors) returned _ }
  }

  // Both pipes are closed, and neither until what that tells its stage has been recorded.
  claim Net.close(@source) called and Net.close(@sink) called
  claim before Net.close(_) {
    output_end_is_recorded(@writer) and input_end_is_recorded(@writer + 1)
  }

  var sent = Tail.new()

  // An idle writer has to lose its reader too, since one such as `tail -f` is watching for that.
  (ending, is_abandoned) = tasks.race(
    () => tasks.cancel_when(() => @pump(edit sent), () => @watch_ends()),
    () => abandonment.await_abandonment(@writer),
  )

  Traffic.note_flow(@writer, :closing)
  match ending {
    :end_of_output => @pass_on_end()
    :reader_gone(_) if is_abandoned => @abandon()
    :reader_gone(had_more) => @cut_writer(sent, had_more)
  }

  Net.close(@source)
  Net.close(@sink)
  Traffic.note_flow(@writer, if ending is :end_of_output { :ended } else { :cut })
  sent
}

// Returns when the reader has gone. Meanwhile it notes if the writer does, which `pump` can't see
// while the link is backed up.
fn Link.watch_ends(self) {
  _ = tasks.cancel_when(
    () => Net.wait_for_close(@sink),
    () => {
      if Net.wait_for_close(@source) is :closed { Traffic.note_writer_gone(@writer) }
      _ = tasks.sleep(forever)  // Returning would cancel the watch on the reader.
    },
  )
}

fn Link.pump(self, edit sent: Tail) -> Ending {
  claim sent.total == old sent.total + accepted_bytes()
  claim before Tail.add(_, kept) {
    last Link.send(_, bytes) returned accepted and kept == bytes.first_items(accepted)
  }

  // Reads and writes take turns, and each write is just what the read before it gave.
  claim before Link.send(link, bytes) {
    link == self
      and Net.read.calls.size == Link.send.calls.size + 1
      and last Net.read(_, chunk, _) returned :ok(_)
      and bytes == chunk
  }

  // Nothing more is read until all that came before has been accepted, so the data has no gaps.
  claim before Net.read(from, _, _) {
    from == @source
      and Net.read.calls.size == Link.send.calls.size
      and every Link.send(_, bytes) returned accepted { accepted == bytes.size }
  }

  claim never uses Net.write except [Link.send]
  claim match result {
    :end_of_output => last Net.read returned :closed
    :reader_gone(false) => last Net.read returned :canceled | :timed_out
    :reader_gone(true) => last Link.send(_, bytes) returned accepted and accepted < bytes.size
  }

  var chunk = List<u8>()
  chunk.reserve(pipe_bytes)
  loop {
    chunk.clear()
    match Net.read(@source, edit chunk, pipe_bytes) {
      :ok(_) => {}
      :closed => return :end_of_output
      :canceled | :timed_out => return :reader_gone(false)
      :malformed => panic("a pipe that's open can be read")
    }

    // The reader may go partway through a write, so only what was accepted is counted.
    accepted = @send(chunk)
    sent.add(chunk[..accepted])
    if accepted < chunk.size { return :reader_gone(true) }
  }
}

// Returns how many of the `bytes` were accepted, which is all of them unless the reader goes. Each
// piece is noted as it passes, since a slow reader may take minutes over the whole.
fn Link.send(self, bytes: [u8]) -> Int {
  claim 0 <= result <= bytes.size and result == accepted_bytes()
  claim before Net.write_some(to, rest) { to == @sink and rest == bytes[accepted_bytes()..] }
  claim never uses Net.write except [Net.write_some]

  // Every byte is noted before the link waits for more room, or it could be missed at a stall.
  claim noted_bytes() == result
  claim before Net.wait_for_any(_, _) { noted_bytes() == accepted_bytes() }

  var accepted = 0
  loop {
    invariant accepted == accepted_bytes() == noted_bytes()

    // Otherwise a run could be stopped as stalled just after a byte had passed.
    if Journal.phase() is :stalled { journal.await_phase(:stopping) }

    rest = bytes[accepted..]
    :sent(count) = Net.write_some(@sink, rest) else return accepted
    Traffic.note_write(@writer, rest.size, count)
    accepted += count
    if count == rest.size or Net.wait_for_any([], [@sink]) is not :ready(_) { return accepted }
  }
}

fn Link.pass_on_end(self) {
  record(@writer, :closed_output)

  // A signal to the runner's group may have killed the writer and missed the reader, and the
  // runner may not have noticed it yet.
  if Census.may_miss_signal(@writer + 1) { journal.await_interruption(signal_lag) }

  // Let a forwarded signal reach the reader first, or it could commit half of its input.
  if Journal.must_stop() {
    journal.await_phase(:stopping)
    _ = tasks.sleep(orphans.time_to_be_told)
    daemons.await_decisions()
  }

  is_reader_there = Net.peek(@sink) is :quiet
  record(@writer + 1, if is_reader_there { :given_end_of_input } else { :closed_input })
}

// A writer that's still cleaning up has its output discarded, since a broken pipe would cut that
// short. The limit is for one that ignores the signal and would write forever.
fn Link.abandon(self) {
  var discarded = List<u8>()
  tasks.cancel_when(
    () => {
      while discarded.size <= 2 * largest_pipe_bytes
        and Net.read(@source, edit discarded, pipe_bytes) is :ok(_) {}
    },
    () => { _ = departures.await_any([@writer]) },
  )

  daemons.await_decisions()
  record(@writer, :link_abandoned)
}

fn Link.cut_writer(self, sent: Tail, had_more: Bool) {
  // It's said to have written nothing just if no byte of its output has been seen.
  claim before record(_, event) {
    if event is :output_cut(written) {
      (written == :nothing)
        == (sent.total == 0
          and not had_more
          and not any Net.read_some(from, seen, _) returned _ { from == @source and seen.size > 0 })
    }
  }

  // A cut is never passed off as the writer's own close, or its broken pipe would fail the run.
  claim before record(_, event) {
    if event == :closed_output {
      last Net.read_some(from, _, _) returned :closed and from == @source
    }
  }

  record(@writer + 1, :closed_input)
  error_stream.set_aside_unread(@writer, @errors)

  // A writer that has already closed its side can't be hurt by the cut. That only shows behind the
  // data in its pipe, so the pipe is emptied.
  var discarded = List<u8>()
  discarded.reserve(2 * pipe_bytes)
  while discarded.size <= largest_pipe_bytes {
    match Net.read_some(@source, edit discarded, pipe_bytes) {
      :closed => return record(@writer, :closed_output)
      :ok(0) | :broken => break
      :ok(_) => {}
    }
  }

  written: Written = if had_more or not discarded.is_empty() {
    :some_undelivered
  } else if sent.total > 0 {
    :all_delivered
  } else {
    :nothing
  }

  record(@writer, :output_cut(written))
}

// The last stage writes straight to the runner's own `output`, so no link sees that reader go. Call
// this before recording anything that such a loss could explain.
pub fn notice_outside_cut(stage: Int, output: ConnId?) {
  // A socket's end of stream is no sign of that, since one that's half closed can still be written.
  if output is some(conn) and Net.peek(conn) is :broken and not Journal.is_cut(stage) {
    record(stage, :output_cut(:nothing))
  }
}

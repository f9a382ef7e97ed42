// What the runner saw happen, in order, and what each stage could have noticed of it.
import unix { SignalKind }
import ./diagnosis { Observed }
import ./stall { Stall }
import ./status { SignalNumber, Status }

// `at` counts from the start of the run.
pub data Entry { at: Duration, event: Event }

pub type Event = stage(Int, StageEvent) | interrupted(SignalKind) | stalled(Stall)

pub type StageEvent =
  | started(pid: Int)
  | given_socket  // as its output
  | closed_output
  | given_end_of_input  // The runner closed its input, having passed on all that there was.
  | closed_input
  | output_cut(Written)  // The runner closed its output, since its reader had gone.
  | link_abandoned       // After a stall, the runner closed its output and the next stage's input.
  | said_broken_pipe
  | stopped(SignalNumber)
  | ended(Status)

// What the runner had seen of a stage's output when it was cut. It sees none of the last stage's.
pub type Written = nothing | all_delivered | some_undelivered

// A signal to the whole process group can end a stage just before the runner notices its own copy.
pub const signal_lag = 100ms

// Returns the signal that asked the runner to stop, if one did.
pub fn interruption(entries: [Entry]) -> SignalKind? {
  claim (result is not none) == any entry in entries { entry.event is :interrupted(_) }
  claim if result is some(signal) {
    any entry in entries { entry.event == :interrupted(signal) }
  }

  for entry in entries {
    if entry.event is :interrupted(signal) { return signal }
  }

  none
}

pub fn find_stall(entries: [Entry]) -> Stall? {
  for entry in entries {
    if entry.event is :stalled(found) { return found }
  }

  none
}

// Returns what happened to the stage `index` in the entry `at`, if that entry is about it.
spec fn event_at(entries: [Entry], index: Int, at: Int) -> StageEvent? {
  if not 0 <= at < entries.size { return none }
  if entries[at].event is :stage(subject, event) and subject == index { event } else { none }
}

spec fn has_ended_before(entries: [Entry], index: Int, at: Int) -> Bool {
  any earlier in 0..at { event_at(entries, index, earlier) is some(:ended(_)) }
}

spec fn has_stalled_before(entries: [Entry], at: Int) -> Bool {
  any earlier in 0..min(at, entries.size) { entries[earlier].event is :stalled(_) }
}

// Returns how the stage had ended by the entry `limit`, if it had.
spec fn ending_before(entries: [Entry], index: Int, limit: Int) -> Status? {
  if limit <= 0 { return none }
  if event_at(entries, index, limit - 1) is some(:ended(status)) { return status }
  ending_before(entries, index, limit - 1)
}

// Like `event_at`, but only for what came in time for the stage to notice it, and before any stall.
spec fn event_in_time(entries: [Entry], index: Int, at: Int) -> StageEvent? {
  is_late = has_ended_before(entries, index, at) or has_stalled_before(entries, at)
  if is_late { none } else { event_at(entries, index, at) }
}

spec fn stalled_while_cut(entries: [Entry], index: Int, at: Int) -> Bool {
  0 <= at < entries.size
    and entries[at].event is :stalled(found)
    and found.stance(index, ending_before(entries, index, at), entries[at].at) is :stalled(_)
    and found.links.get(index)?.flow is some(:cut)
}

// The next four look only at the entries before `limit`.
spec fn got_socket(entries: [Entry], index: Int, limit: Int) -> Bool {
  any at in 0..limit { event_at(entries, index, at) is some(:given_socket) }
}

spec fn got_end_of_input(entries: [Entry], index: Int, limit: Int) -> Bool {
  any at in 0..limit {
    event_in_time(entries, index, at) is some(:given_end_of_input)
  }
}

spec fn was_cut(entries: [Entry], index: Int, limit: Int) -> Bool {
  any at in 0..limit {
    event_in_time(entries, index, at) is some(:output_cut(_))
      or stalled_while_cut(entries, index, at)
  }
}

spec fn complained_after_cut(entries: [Entry], index: Int, limit: Int) -> Bool {
  any at in 0..limit {
    event_at(entries, index, at) is some(:said_broken_pipe) and was_cut(entries, index, at)
  }
}

// Sums up the entries about one stage, or returns none if it hasn't ended.
pub fn observe(entries: [Entry], index: Int) -> Observed? {
  claim (result is not none) == has_ended_before(entries, index, entries.size)

  // The status and its time are the recorded ones.
  claim if result is some(stage) {
    any at in 0..entries.size {
      event_at(entries, index, at) == StageEvent.ended(stage.status)
        and entries[at].at == stage.ended_at
    }
  }

  // Each of these counts if it came in time, and only then.
  claim if result is some(stage) {
    stage.was_given_end_of_input == got_end_of_input(entries, index, entries.size)
      and (stage.output != :never_cut) == was_cut(entries, index, entries.size)
      and stage.said_broken_pipe == complained_after_cut(entries, index, entries.size)
  }

  // Whether it had written is what was recorded with the cut.
  claim if result is some(stage) and stage.output != :never_cut {
    any at in 0..entries.size {
      stalled_while_cut(entries, index, at)
        or (event_in_time(entries, index, at) is some(:output_cut(written))
          and (written == :nothing) == (stage.output == :cut_before_writing))
    }
  }

  claim if result is some(stage) {
    stage.was_interrupted
      == (not has_stalled_before(entries, entries.size) and any entry in entries {
        entry.event is :interrupted(_) and entry.at <= stage.ended_at + 100ms
      })
  }

  // It's judged by how things stood at the stall.
  claim if result is some(stage) {
    if has_stalled_before(entries, entries.size) {
      any at, entry in entries {
        entry.event is :stalled(found)
          and stage.stance == found.stance(index, ending_before(entries, index, at), entry.at)
      }
    } else {
      stage.stance == :finished
    }
  }

  claim if result is some(stage) {
    stage.writes_to_socket == got_socket(entries, index, entries.size)
  }

  var seen = Observed { status: :exited(0) }, has_ended = false, has_stalled = false
  for done, entry in entries {
    // What has been seen so far is what the claims ask for, of the entries that are done.
    invariant has_ended == has_ended_before(entries, index, done)
    invariant has_stalled == has_stalled_before(entries, done)
    invariant ending_before(entries, index, done) == if has_ended { seen.status } else { none }

    // An end of input or a cut has only been counted if it came in time.
    invariant seen.was_given_end_of_input == got_end_of_input(entries, index, done)
    invariant (seen.output != :never_cut) == was_cut(entries, index, done)

    // A complaint has only been counted if it came after such a cut.
    invariant seen.said_broken_pipe == complained_after_cut(entries, index, done)

    if entry.event is :stalled(found) {
      has_stalled = true
      seen.stance = found.stance(index, if has_ended { seen.status } else { none }, entry.at)

      // A stage that still counts as running can have been cut after its exit.
      if seen.stance is :stalled(_) and found.links.get(index) is some(link) and link.flow is :cut {
        seen.output = if link.passed == 0 { :cut_before_writing } else { :cut_after_writing }
      }
    }

    :stage(subject, event) = entry.event else continue
    if subject != index { continue }
    is_in_time = not has_ended and not has_stalled
    match event {
      :given_socket => seen.writes_to_socket = true

      // What's done to a stage's pipes after it has ended or stalled can't be why it did.
      :given_end_of_input => if is_in_time { seen.was_given_end_of_input = true }
      :output_cut(written) => if is_in_time {
        seen.output = if written is :nothing { :cut_before_writing } else { :cut_after_writing }
      }

      // A stage's last words may only be read after its exit has been seen.
      :said_broken_pipe => if seen.output is not :never_cut { seen.said_broken_pipe = true }
      :ended(status) => {
        has_ended = true
        seen.status = status
        seen.ended_at = entry.at
      }
      :started(_) | :closed_output | :closed_input | :link_abandoned | :stopped(_) => {}
    }
  }

  seen.was_interrupted = not has_stalled
    and entries.any(
      entry => entry.event is :interrupted(_) and entry.at <= seen.ended_at + signal_lag
    )
  if has_ended { seen } else { none }
}

// What the runner saw happen, in order, and what each stage could have noticed of it.
import unix { SignalKind }
import ./diagnosis { Observed }
import ./status { SignalNumber, Status }

// `at` counts from the start of the run.
pub data Entry { at: Duration, event: Event }

pub type Event = stage(Int, StageEvent) | interrupted(SignalKind)

pub type StageEvent =
  | started(pid: Int)
  | closed_output
  | given_end_of_input  // The runner closed its input, having passed on all that there was.
  | closed_input
  | output_cut(Written)  // The runner closed its output, since its reader had gone.
  | said_broken_pipe
  | stopped(SignalNumber)
  | ended(Status)

// What the runner had seen of a stage's output when it was cut. It sees none of the last stage's.
pub type Written = nothing | all_delivered | some_undelivered

// A signal to the whole process group can end a stage just before the runner notices its own copy.
const signal_lag = 100ms

// Returns the signal that asked the runner to stop, if one did.
pub fn interruption(entries: [Entry]) -> SignalKind? {
  for entry in entries {
    if entry.event is :interrupted(signal) { return signal }
  }

  none
}

// Sums up the entries about one stage, or returns none if it hasn't ended.
pub fn observe(entries: [Entry], index: Int) -> Observed? {
  claim if result is some(stage) {
    (not stage.was_given_end_of_input
        or entries.any(entry => entry.event == :stage(index, :given_end_of_input)))
      and (stage.output == :never_cut
        or entries.any(entry => entry.event is :stage(cut, :output_cut(_)) and cut == index))
  }

  var seen = Observed { status: :exited(0) }, has_ended = false
  for entry in entries {
    :stage(subject, event) = entry.event else continue
    if subject != index { continue }
    match event {
      // What's done to a stage's pipes after it has ended can't be why it ended.
      :given_end_of_input => if not has_ended { seen.was_given_end_of_input = true }
      :output_cut(written) => if not has_ended {
        seen.output = if written is :nothing { :cut_before_writing } else { :cut_after_writing }
      }

      // A stage's last words may only be read after its exit has been seen.
      :said_broken_pipe => if seen.output is not :never_cut { seen.said_broken_pipe = true }
      :ended(status) => {
        has_ended = true
        seen.status = status
        seen.ended_at = entry.at
      }
      :started(_) | :closed_output | :closed_input | :stopped(_) => {}
    }
  }

  seen.was_interrupted =
    entries.any(entry => entry.event is :interrupted(_) and entry.at <= seen.ended_at + signal_lag)
  if has_ended { seen } else { none }
}

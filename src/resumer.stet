// Resumes the processes that were told to stop, whenever one is found paused.
//
// A parent such as `su` pauses itself when it sees that a sweep has paused its child. It may not
// get to that until the sweep is over, and then nothing else would resume it.
import tasks
import ./journal
import ./processes { Processes }
import ./told { Told }

// Linux only gives notice of a pause to the process's parent, so they have to be looked for.
const poll = 20ms

// Runs until it's canceled.
pub fn keep_resuming() {
  journal.await_reason_to_stop()
  while tasks.sleep(poll) is :woke {
    for id in Told.still_running() {
      match processes.state_of(id) {
        :stopped => _ = Processes.signal(id, :cont)
        :ended => Told.note_ended(id)
        :running | :waiting => {}
      }
    }
  }
}

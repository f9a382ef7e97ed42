// Decides when a stalled run gives up on a link, because only a daemon is keeping it open.
//
// This can't be left until every stage has ended, since a stage that outlives the signal may itself
// be waiting on that link.
import tasks
import ./departures { Departures }
import ./journal
import ./link { largest_pipe_bytes, pipe_bytes }
import ./traffic { Traffic }

// A daemon that's still reading gets this long to make room for what a live stage writes.
const time_to_make_room = 250ms

// Returns true when the link after the stage `writer` should be closed, or false if it's canceled.
pub fn await_abandonment(writer: Int) -> Bool {
  reader = writer + 1
  journal.await_phase(:stopping)
  if not departures.await_any([writer, reader]) { return false }

  var passed_since_writer_left = 0
  loop {
    (writer_left, reader_left) = (Departures.has_left(writer), Departures.has_left(reader))
    passed_before = Traffic.gauge(writer).passed
    if tasks.sleep(time_to_make_room) is not :woke { return false }

    now = Traffic.gauge(writer)
    is_stuck = now.flow is :backed_up and now.passed == passed_before
    if reader_left and (writer_left or is_stuck) { return true }

    // The reader still gets all that the stage itself wrote, which its pipe had room for.
    if writer_left and now.has_writer {
      passed_since_writer_left += now.passed - passed_before
      if now.flow is :open or passed_since_writer_left > largest_pipe_bytes + pipe_bytes {
        return true
      }
    }
  }
}

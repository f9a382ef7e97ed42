// Decides whether a command that cleanup left behind is a daemon, such as a service that it has
// restarted, or is still running in the pipeline.
import tasks
import ./processes { Snapshot, OpenFile }

// Many a service only closes its streams after it has left its parent. With the time that it takes
// to notice an orphan and to look at it again, this has to be from 100 to 250 ms.
pub const time_to_let_go = 150ms

pub type Fate =
  | daemon        // It's neither signaled nor waited for.
  | undecided     // It holds one of the run's pipes, but still has time to let go.
  | left_running  // It's stopped like the rest of its stage.

// `pipes` are the run's links and its stages' standard errors. Orphans go by their process IDs,
// which aren't reused, since the runner never reaps them.
pub type Judge { pipes: Set<OpenFile>, holding_since: Map<Int, MonotonicTime> = Map() }

pub fn Judge.new(take pipes: Set<OpenFile>) -> Judge { Judge { pipes } }

// Call this for a command that passed for cleanup and has lost its parent, until it's decided.
// Those that are judged as of the same `now` run out of time together, as a writer and its reader
// must.
pub fn Judge.decide(edit self, orphan: Snapshot, now: MonotonicTime) -> Fate {
  // One look can miss a pipe that's being moved to another descriptor, or handed to a new child.
  if not @is_holding(orphan) and not @is_holding(orphan) { return :daemon }

  since = @holding_since.get_or_insert(orphan.id.pid, now)
  if now - since < time_to_let_go { :undecided } else { :left_running }
}

fn Judge.is_holding(self, top: Snapshot) -> Bool {
  processes.with_descendants(top)
    .any(process => processes.open_files(process.id.pid).has_any(@pipes))
}

// The orphans that are now being given time to let go. A link mustn't close under one of them.
pub shared port Undecided = Pending { set, pids }

// Woken when they change.
const changed = tasks.Notify.new()

pub type Pending { orphans: Set<Int> = Set() }

pub fn Pending.new() -> Pending { Pending {} }

pub fn Pending.set(edit self, take pids: Set<Int>) {
  if pids != @orphans { changed.wake_all() }
  @orphans = pids
}

pub fn Pending.pids(self) -> Set<Int> { @orphans }

// Waits until each orphan that's undecided now has been told to stop, or needn't be.
pub fn await_decisions() {
  pids = Undecided.pids()
  _ = changed.wait_until(forever, () => not Undecided.pids().has_any(pids))
}

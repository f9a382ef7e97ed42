// Keeps track of which stages of a stalled run have left. A stage has left once it has ended, along
// with all that it ran apart from daemons.
import exec { ChildId, Exec }
import tasks
import ./processes { Id }

pub shared port Departures = Board { note_left, has_left, note_cleanup_over, is_cleanup_over }

// Woken when a stage leaves.
const changed = tasks.Notify.new()

pub type Board { stages_that_left: Set<Int> = Set(), has_cleanup_ended: Bool = false }

pub fn Board.new() -> Board { Board {} }

pub fn Board.note_left(edit self, stage: Int) {
  if @stages_that_left.add(stage) { changed.wake_all() }
}

pub fn Board.has_left(self, stage: Int) -> Bool { @stages_that_left.has(stage) }

// Notes that nothing can still be cleaning up, even where the runner hasn't looked.
pub fn Board.note_cleanup_over(edit self) { @has_cleanup_ended = true }

pub fn Board.is_cleanup_over(self) -> Bool { @has_cleanup_ended }

// Returns true once one of the `stages` has left, or false if the task is canceled.
pub fn await_any(stages: [Int]) -> Bool {
  changed.wait_until(forever, () => stages.any(stage => Departures.has_left(stage)))
}

// An orphan doesn't show where it came from, so this has the stage that each process was seen
// under.
pub type Origins { stage_of: Map<Id, Int> = Map() }

pub fn Origins.new() -> Origins { Origins {} }

// Notes what's under each stage now.
pub fn Origins.trace(edit self, stages: [ChildId]) {
  for index, stage in stages { @note_tree(Exec.pid(stage), index) }
}

// Notes that each stage which has ended has left, unless one of the `orphans` may be its own.
pub fn Origins.note_departures(edit self, have_ended: [Bool], orphans: [Int]) {
  var with_orphans = Set<Int>(), are_all_known = true
  for pid in orphans {
    if processes.own_child(pid) is some(orphan) and @stage_of.get(orphan.id) is some(stage) {
      with_orphans.add(stage)
      @note_tree(pid, stage)
    } else {
      are_all_known = false
    }
  }

  for stage, has_ended in have_ended {
    if has_ended and are_all_known and not with_orphans.has(stage) { Departures.note_left(stage) }
  }
}

fn Origins.note_tree(edit self, child: Int, stage: Int) {
  top = processes.own_child(child) else return
  for process in processes.with_descendants(top) { @stage_of[process.id] = stage }
}

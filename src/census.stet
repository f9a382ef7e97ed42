// Keeps track of the processes that are running under the stages.
//
// A signal to the runner's group misses a command that has left it, as `timeout` does, and may kill
// its parent before the runner has noticed. By then nothing would tell that command from a daemon.
import exec { ChildId, Exec }
import tasks
import unix { Process, SignalKind }
import ./processes { Snapshot }

const shortest_pause = 50ms

// This keeps the cost to a few percent of a core, however large the stages are.
const pause_per_thread = 1ms

pub shared port Census = Findings { note_may_miss_signal, may_miss_signal }

// These stages have been seen with a process that a signal to the runner's group could miss.
pub type Findings { stages: Set<Int> = Set() }

pub fn Findings.new() -> Findings { Findings {} }

pub fn Findings.note_may_miss_signal(edit self, stage: Int) { @stages.add(stage) }

pub fn Findings.may_miss_signal(self, stage: Int) -> Bool { @stages.has(stage) }

// Runs until it's canceled, and returns those that were under the stages shortly before.
pub fn keep(stages: [ChildId]) -> List<Snapshot> {
  // The latest count may have come between a signal and the cancel.
  var earlier = List<Snapshot>(), latest = List<Snapshot>(), pause = shortest_pause
  while tasks.sleep(pause) is :woke {
    earlier = replace(edit latest, count(stages))
    pause = max(shortest_pause, pause_per_thread * latest.sum(process => process.threads))
  }

  earlier
}

fn count(stages: [ChildId]) -> List<Snapshot> {
  runner_group = Process.identity().process_group
  heeded = heeded_interrupts()
  var found = List<Snapshot>()
  for index, stage in stages {
    shell = processes.own_child(Exec.pid(stage)) else continue
    tree = processes.with_descendants(shell)
    has_left_group = tree.any(process => process.group != runner_group)
    is_ignoring = tree.any(process => heeded.any(kind => process.ignores(kind)))
    if has_left_group or is_ignoring { Census.note_may_miss_signal(index) }
    found.append(tree)
  }

  found
}

// A process that ignores one of these still has to be told, by SIGTERM. One that the runner was
// started to ignore, as with `&`, can't stop the run.
fn heeded_interrupts() -> List<SignalKind> {
  kinds: List<SignalKind> = [:int, :quit]
  runner = processes.look_up(Process.pid()) else return kinds
  kinds.filter(kind => not runner.ignores(kind))
}

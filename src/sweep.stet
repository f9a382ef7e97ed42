// Sends a signal to whole trees of processes, as if to all of them at one instant.
//
// Signaled one by one, a writer could die before its reader had been told, and a shell could start
// a command that was missed. So they're all paused first, then signaled, and only then resumed.
import tasks
import unix { SignalKind }
import ./arrival { Arrival }
import ./processes { Snapshot, Id, Processes, State }

// A process that's stuck in the kernel, or always busy, mustn't keep the others paused. This can be
// spent twice, and after 200 ms a second SIGINT could end the runner before it had resumed them.
const patience = 80ms

// A command that began at `recent_since` or later may be a trap's cleanup, since a signal to the
// whole group can reach a shell before the runner has noticed its own copy.
pub data Request { signal: SignalKind, arrival: Arrival, runner_group: Int, recent_since: Int }
  where signal is :term | :hup

// `is_paused` is false if the system refused.
data Target { process: Snapshot, is_paused: Bool }

spec fn step(kind: SignalKind) -> Int {
  match kind {
    :stop => 0
    :cont => 2
    else => 1
  }
}

spec fn was_resumed(paused: Id) -> Bool {
  any Processes.signal(id, kind) returned _ { id == paused and kind == :cont }
}

// Signals the `roots`, and all that runs under them apart from what may be cleanup. Returns those
// that have had the signal.
pub fn Request.send(self, roots: Set<Id>) -> List<Id> {
  // All pausing is done before any process is told, and all telling before any is resumed.
  claim before Processes.signal(_, kind) {
    every Processes.signal(_, earlier) returned _ { step(earlier) <= step(kind) }
  }

  // Nothing is left paused.
  claim every Processes.signal(id, kind) returned _ {
    if kind == :stop { was_resumed(id) }
  }

  targets = @pause(roots)
  var told = List<Id>()
  for target in targets {
    // Many programs take a second signal as "skip cleanup".
    id = target.process.id
    if @has_reached(target.process) or Processes.signal(id, @signal) { told.push(id) }
  }

  @resume(targets)
  told
}

// Returns the targets with parents before their children.
fn Request.pause(self, roots: Set<Id>) -> List<Target> {
  claim every Processes.signal(id, _) returned _ {
    any target in result { target.process.id == id }
  }

  deadline = Clock.monotonic() + patience
  var targets = List<Target>()
  loop {
    listed = processes.list()
    var next = @next_generation(listed, roots, targets)

    // All were paused before this listing, so none can have a child that isn't in it.
    if next.is_empty() { return targets }

    while not next.is_empty() {
      first = targets.size
      for process in next {
        targets.push(Target { process, is_paused: Processes.signal(process.id, :stop) })
      }

      // A parent that saw its child stop might give up on it, as a shell with job control does.
      for target in targets[first..] {
        target.await_state(deadline, state => state is :stopped | :ended)
      }

      next = @next_generation(listed, roots, targets)
    }
  }
}

// Returns the processes that are to be signaled, but aren't yet among the `targets`.
fn Request.next_generation(
  self,
  listed: [Snapshot],
  roots: Set<Id>,
  targets: [Target],
) -> List<Snapshot> {
  // It never strays from the trees under the roots.
  claim every process in result {
    roots.has(process.id) or any target in targets { target.process.id.pid == process.parent }
  }

  // It misses no child that's too old to be cleanup.
  claim every process in listed {
    if process.id.started < @recent_since
        and any target in targets { target.process.id.pid == process.parent } {
      result.has(process) or any target in targets { target.process.id.pid == process.id.pid }
    }
  }

  by_pid = Map.of(targets, target => (Int(target.process.id.pid), target))
  root_pids = Set.of(listed.filter(process => roots.has(process.id)).map(root => Int(root.id.pid)))
  listed.filter(process => {
    if by_pid.has(process.id.pid) { return false }
    if by_pid.get(process.parent) is some(parent) { return not @may_be_cleanup(process, parent) }

    // A root that's under another one waits for its turn.
    roots.has(process.id) and not root_pids.has(process.parent)
  })
}

// A parent that's about to die of the signal has run no trap, and won't wait for its command.
fn Request.may_be_cleanup(self, process: Snapshot, parent: Target) -> Bool {
  parent_lives =
    parent.process.withstands(@signal) or @has_reached(parent.process) or not parent.is_paused
  @is_recent(process.id) and parent_lives
}

// Whether the process had the signal along with the runner.
fn Request.has_reached(self, process: Snapshot) -> Bool {
  if process.group != @runner_group { return false }

  // A recent process may have begun after its group was signaled.
  match @arrival {
    :runner_alone => false
    :whole_group => not @is_recent(process.id)
    :interrupted_group(interrupt) =>
      not @is_recent(process.id) and not interrupt.was_ignored_by(process)
    :keyboard => true  // The group is left to the terminal, and none of it is sent this signal.
  }
}

pub fn Request.is_recent(self, id: Id) -> Bool { id.started >= @recent_since }

// This also wakes those that were already stopped, which couldn't act on the signal.
fn Request.resume(self, targets: [Target]) {
  claim every target in targets { was_resumed(target.process.id) }
  claim every Processes.signal(_, kind) returned _ { kind == :cont }

  deadline = Clock.monotonic() + patience
  parents = Set.of(targets.map(target => target.process.parent))

  // Inner groups go first, so that a shell with job control never sees its job stopped. Linux would
  // also send SIGHUP to a group that was orphaned with a member still stopped.
  groups = targets.group_by(target => target.process.group).values()
  prove every target in targets {
    any members in groups { members.has(target) }
  }

  for at, members in reverse groups {
    invariant every done in at..groups.size {
      every member in groups[done] { was_resumed(member.process.id) }
    }

    // A parent such as `timeout` passes the signal on. If it does so while its children are paused,
    // they get the two as one, and have no cleanup yet for it to hit.
    for member in members {
      if parents.has(member.process.id.pid) and member.process.withstands(@signal) {
        _ = Processes.signal(member.process.id, :cont)
        member.await_state(deadline, state => state is not :running)
      }
    }

    // Those parents get this again, since one such as `su` stops when it sees that its child has.
    for member in reverse members { _ = Processes.signal(member.process.id, :cont) }
  }
}

fn Target.await_state(self, deadline: MonotonicTime, is_wanted: fn(State) -> Bool) {
  while @is_paused
      and Clock.monotonic() < deadline
      and processes.look_up(@process.id.pid) is some(now)
      and not is_wanted(now.state) {
    _ = tasks.sleep(100us)
  }
}

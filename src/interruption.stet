// Stops the pipeline when the runner is told to stop, so that it can still report.
import exec { ChildId, Exec }
import sockets
import tasks
import unix { Process, SignalKind, Terminal }
import ./journal { Journal }
import ./processes { Id }
import ./sweep { Request }
import ./timeline { signal_lag }
import ./witness { Witness }

// Linux gives no notice of a new orphan, so they have to be looked for.
const orphan_poll = 20ms

// `timeout` signals the runner first and then the group, which would hit any cleanup begun between.
const group_lag = 20ms

// Records the first request to stop, if one comes before the run is over. Only main's task may
// call this. A later request has its usual effect.
pub fn listen() {
  (_, received) = sockets.until_signal([:int, :term, :hup, :quit], forever, () => {
    Journal.enter(:running)
    journal.await_phase(:over)
  })

  if received is some(signal) { Journal.add(Clock.monotonic(), :interrupted(signal)) }
}

// Waits for a request to stop, and passes it on to the stages and the commands that they run.
pub fn forward_to(stages: [ChildId]) {
  witness = Witness.start()
  tasks.cancel_when(
    () => {
      _ = journal.changed.wait_until(forever, () => Journal.interruption() is not none)
    },
    () => {
      witness.forget_early_death()
      _ = tasks.sleep(forever)  // Returning would cancel the wait.
    },
  )

  recent_since = processes.ticks_ago(signal_lag)
  _ = tasks.sleep(group_lag)
  sent_to_group = witness.dismiss()
  received = Journal.interruption() else return
  if came_from_keyboard(received) { return Journal.enter(:stopping) }

  // A shell that gets SIGINT assumes that its command did too, and goes on waiting for it.
  signal: SignalKind = if received is :hup { :hup } else { :term }
  told_group = if sent_to_group == signal { Process.identity().process_group } else { none }

  // The links may all close before the last orphan has finished cleaning up.
  tasks.uncanceled(forever, () => stop_stages(stages, Request { signal, recent_since, told_group }))
}

fn stop_stages(stages: [ChildId], request: Request) {
  // A shell may die and leave its command running, so that is adopted and waited for.
  _ = Exec.adopt_orphans()

  // The runner may have begun with children of its own, such as the logger in `2> >(logger)`.
  bystanders = other_children()
  told = request.send(stages.filter_map(stage => child_id(Exec.pid(stage))))

  // If the system won't let processes be looked up, the stages themselves are still stopped.
  for stage in reverse stages {
    if told.any(id => id.pid == Exec.pid(stage)) { continue }
    _ = Exec.signal(stage, request.signal, false)
    _ = Exec.signal(stage, :cont, false)  // A stopped stage can't act on the signal.
  }

  Journal.enter(:stopping)
  if bystanders is some(spared) { signal_orphans(stages, spared, request, told) }
}

// A terminal has sent these to the stages too, and many programs take a second as "skip cleanup".
fn came_from_keyboard(signal: SignalKind) -> Bool {
  signal is :int | :quit and unix.Stream.all.any(stream => Terminal.is_terminal(stream))
}

// Returns the process IDs of the children that aren't stages, if the system can list them.
fn other_children() -> List<Int>? {
  if Exec.adopted() is :ok(pids) { pids } else { none }
}

// The parent is checked, since /proc may have been mounted for another PID namespace.
fn child_id(pid: Int) -> Id? {
  process = try processes.look_up(pid)
  if process.parent == Process.pid() { process.id } else { none }
}

// Waits for the orphans, and signals those that weren't `told` while their parents lived.
fn signal_orphans(stages: [ChildId], spared: [Int], request: Request, told: [Id]) {
  var signaled = Set.of(told)
  while tasks.sleep(orphan_poll) is :woke {
    // This is asked first, so that the list has the orphans of every stage that counts as ended.
    have_ended = stages.all(stage => Exec.has_ended(stage))
    children = other_children() else return
    orphans = children.filter(pid => not spared.has(pid))
    if have_ended and orphans.is_empty() { return }

    untold = orphans.filter_map(child_id).filter(id => not signaled.has(id))
    if untold.is_empty() { continue }
    signaled.extend(request.send(untold))
    signaled.extend(untold)  // One that was refused isn't tried again.
  }
}

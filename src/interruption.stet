// Stops the pipeline when the runner is told to stop or the run stalls, so that it can still
// report.
import exec { ChildId, Exec }
import sockets
import tasks
import unix { Process, SignalKind, Terminal }
import ./census
import ./journal { Journal }
import ./orphans { Orphans }
import ./processes { Snapshot, OpenFile }
import ./sweep { Request }
import ./timeline { signal_lag }
import ./witness { Witness }

// `timeout` signals the runner first and then the group, which would hit any cleanup begun between.
const group_lag = 20ms

// So the runner gets two copies. The runtime drops the second, unless it's SIGQUIT, and for SIGINT
// it does so for this long.
const copy_time = 200ms

// Records the first request to stop, if one comes before the run is over. Only main's task may
// call this. A later request has its usual effect.
pub fn listen() {
  // The inner level still gets the first SIGQUIT, and there's no moment at which neither is there.
  sockets.ignore_signals([:quit], () => {
    signal = await_request() else return
    Journal.add(Clock.monotonic(), :interrupted(signal))
    if signal is :quit { _ = tasks.sleep(copy_time) }
  })
}

fn await_request() -> SignalKind? {
  (_, received) = sockets.until_signal([:int, :term, :hup, :quit], forever, () => {
    Journal.enter(:running)

    // A stalled run is owed its report, even if it's interrupted while its last messages are read.
    _ = journal.changed.wait_until(forever, () => {
      Journal.phase() is :drained or (Journal.phase() is :over and not Journal.has_stalled())
    })
  })

  received
}

// Waits for a request to stop, and passes it on to the stages and the commands that they run. A
// stall counts as a SIGTERM, and no later request is passed on. `pipes` are the links and the
// stages' standard errors.
pub fn forward_to(stages: [ChildId], pipes: Set<OpenFile>) {
  witness = Witness.start()
  (counted, _) = tasks.cancel_when(
    () => tasks.all(() => census.keep(stages), () => witness.forget_early_death()),
    () => journal.await_reason_to_stop(),
  )

  // The links may all close before the last orphan has finished cleaning up.
  tasks.uncanceled(forever, () => {
    // A signal to the whole group can end every stage before the runner has noticed it.
    if not Journal.must_stop() and witness.dismiss() is not none {
      journal.await_interruption(signal_lag)
    }

    received: SignalKind = if Journal.has_stalled() {
      :term
    } else {
      Journal.interruption() else return
    }

    stop_stages(stages, pipes, received, witness, counted)
  })
}

fn stop_stages(
  stages: [ChildId],
  pipes: Set<OpenFile>,
  received: SignalKind,
  witness: Witness,
  counted: [Snapshot],
) {
  // A shell that gets SIGINT assumes that its command did too, and goes on waiting for it.
  signal: SignalKind = if received is :hup { :hup } else { :term }
  is_from_keyboard = came_from_keyboard(received)
  var recent_since = processes.ticks_ago(signal_lag)
  var orphans = Orphans.adopt(stages, pipes)
  _ = tasks.sleep(group_lag)
  witnessed = witness.dismiss()
  other_signal = if witnessed is some(:int | :quit) { witnessed } else { none }
  is_group_told = witnessed == signal or other_signal is not none or is_from_keyboard
  told_group = if is_group_told { Process.identity().process_group } else { none }

  // After a stall with no signal, no trap has run, so nothing is cleanup yet.
  if Journal.interruption() is none and not is_group_told { recent_since = processes.ticks_ago(0s) }

  ignoring = counted.filter(process => other_signal is some(other) and process.ignores(other))
  were_ignoring = Set.of(ignoring.map(process => process.id))
  request = Request {
    signal,
    recent_since,
    told_group,
    other_signal,
    were_ignoring,
    is_from_keyboard,
  }

  shells = stages.filter_map(stage => processes.own_child(Exec.pid(stage))?.id)
  var parentless = orphans.survey().filter_map(pid => processes.own_child(pid)?.id)

  // These may have lost their parents to the signal itself, which doesn't make them daemons.
  if told_group is not none { parentless.append(counted.map(process => process.id)) }

  // A recent one may be a service that a trap has already started.
  told = request.send(Set.of(shells + parentless.filter(id => not request.is_recent(id))))
  Journal.note_told(told)

  // If the system won't let processes be looked up, the stages themselves are still stopped.
  for stage in reverse stages {
    if is_from_keyboard or told.any(id => id.pid == Exec.pid(stage)) { continue }
    _ = Exec.signal(stage, signal, false)
    _ = Exec.signal(stage, :cont, false)  // A stopped stage can't act on the signal.
  }

  Journal.enter(:stopping)
  orphans.see_out(request, told)
}

// A terminal has sent these to the whole group, and many programs take a second as "skip cleanup".
fn came_from_keyboard(signal: SignalKind) -> Bool {
  signal is :int | :quit and unix.Stream.all.any(stream => Terminal.is_terminal(stream))
}

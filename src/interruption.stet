// Stops the pipeline when the runner is told to stop or the run stalls, so that it can still
// report.
import exec { ChildId, Exec }
import sockets
import tasks
import unix { Process, SignalKind, Terminal }
import ./arrival { Arrival }
import ./census
import ./journal { Journal }
import ./orphans { Orphans }
import ./processes { Id, Snapshot, OpenFile }
import ./sweep { Request }
import ./timeline { signal_lag }
import ./told { OwnChild }
import ./witness { Witness }

// `timeout` signals the runner first and then the group, which would hit any cleanup begun between.
const group_lag = 20ms

// So the runner gets two copies. The runtime drops the second, unless it's SIGQUIT, and for SIGINT
// it does so for this long.
const copy_time = 200ms

// Records the first request to stop, if one comes before the run is over. Only main's task may
// call this. A later request has its usual effect.
pub fn listen() {
  // The inner level still gets the first SIGQUIT, and there's no moment at which neither is there.
  sockets.ignore_signals([:quit], () => {
    signal = await_request() else return
    Journal.add(Clock.monotonic(), :interrupted(signal))
    if signal is :quit { _ = tasks.sleep(copy_time) }
  })
}

fn await_request() -> SignalKind? {
  (_, received) = sockets.until_signal([:int, :term, :hup, :quit], forever, () => {
    Journal.enter(:running)

    // A stalled run is owed its report, even if it's interrupted while its last messages are read.
    _ = journal.changed.wait_until(forever, () => {
      Journal.phase() is :drained or (Journal.phase() is :over and not Journal.has_stalled())
    })
  })

  received
}

// Waits for a request to stop, and passes it on to the stages and the commands that they run. A
// stall counts as a SIGTERM, and no later request is passed on. `pipes` are the links and the
// stages' standard errors.
pub fn forward_to(stages: [ChildId], pipes: Set<OpenFile>) {
  witness = Witness.start()
  (counted, _) = tasks.cancel_when(
    () => tasks.all(() => census.keep(stages), () => witness.forget_early_death()),
    () => journal.await_reason_to_stop(),
  )

  // The links may all close before the last orphan has finished cleaning up.
  tasks.uncanceled(forever, () => {
    // A signal to the whole group can end every stage before the runner has noticed it.
    if not Journal.must_stop() and witness.dismiss() is not none {
      journal.await_interruption(signal_lag)
    }

    received: SignalKind = if Journal.has_stalled() {
      :term
    } else {
      Journal.interruption() else return
    }

    stop_stages(stages, pipes, received, witness, counted)
  })
}

fn stop_stages(
  stages: [ChildId],
  pipes: Set<OpenFile>,
  received: SignalKind,
  witness: Witness,
  counted: [Snapshot],
) {
  recent_since = processes.ticks_ago(signal_lag)
  var orphans = Orphans.adopt(stages, pipes)
  request = make_request(received, witness, counted, recent_since)
  roots = find_roots(request, stages, orphans.survey(), counted)
  told.tell(request, roots, stages.reversed().map(stage => OwnChild.stage(stage)))
  Journal.enter(:stopping)
  orphans.see_out(request)
}

// Finds out how the signal that was `received` arrived, which takes `group_lag`.
fn make_request(
  received: SignalKind,
  witness: Witness,
  counted: [Snapshot],
  recent_since: Int,
) -> Request {
  // A shell that gets SIGINT assumes that its command did too, and goes on waiting for it.
  signal: SignalKind = if received is :hup { :hup } else { :term }
  is_from_keyboard = came_from_keyboard(received)
  _ = tasks.sleep(group_lag)
  witnessed = witness.dismiss()
  how: Arrival = if is_from_keyboard {
    :keyboard
  } else {
    arrival.from_witness(witnessed, signal, counted)
  }

  // After a stall with no signal, no trap has run, so nothing is cleanup yet.
  may_have_trapped = Journal.interruption() is not none or how is not :runner_alone
  Request {
    signal,
    arrival: how,
    runner_group: Process.identity().process_group,
    recent_since: if may_have_trapped { recent_since } else { processes.ticks_ago(0s) },
  }
}

// Returns the processes that the first sweep starts from.
fn find_roots(request: Request, stages: [ChildId], orphans: [Int], counted: [Snapshot]) -> Set<Id> {
  shells = stages.filter_map(stage => processes.own_child(Exec.pid(stage))?.id)
  var parentless = orphans.filter_map(pid => processes.own_child(pid)?.id)

  // These may have lost their parents to the signal itself, which doesn't make them daemons.
  if request.arrival is not :runner_alone { parentless.append(counted.map(process => process.id)) }

  // A recent one may be a service that a trap has already started.
  Set.of(shells + parentless.filter(id => not request.is_recent(id)))
}

// A terminal has sent these to the whole group, and many programs take a second as "skip cleanup".
fn came_from_keyboard(signal: SignalKind) -> Bool {
  signal is :int | :quit and unix.Stream.all.any(stream => Terminal.is_terminal(stream))
}

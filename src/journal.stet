// The timeline of a run in progress, which all the tasks that watch it add to, and the phase that
// the run has reached.
import tasks
import unix { SignalKind }
import ./timeline { Entry, Event, StageEvent }

pub shared port Journal = Recorder {
  add,
  entries,
  is_cut,
  has_complained,
  has_failed,
  was_terminated,
  interruption,
  has_stalled,
  must_stop,
  enter,
  phase,
}

// Woken when the run is interrupted, and when its phase changes. `Backlog` wakes it too when it has
// new messages, since a stage's watcher has to notice both those and the end of the run.
pub const changed = tasks.Notify.new()

pub type Recorder {
  began: MonotonicTime,
  recorded: List<Entry> = [],
  current_phase: Phase = :preparing,
}

// A run is `stopping` once its stages have been told to stop, after an interruption or a stall.
// It's `drained` once their last messages have been read.
pub type Phase = preparing | running | stalled | stopping | over | drained

pub fn Recorder.new() -> Recorder { Recorder { began: Clock.monotonic() } }

pub fn Recorder.add(edit self, now: MonotonicTime, event: Event) {
  // No event is dropped, changed or put out of order.
  claim @recorded == old @recorded + [Entry { at: now - @began, event }]

  @recorded.push(Entry { at: now - @began, event })
  if event is :interrupted(_) { changed.wake_all() }
}

pub fn Recorder.entries(self) -> List<Entry> { @recorded }

pub fn Recorder.is_cut(self, stage: Int) -> Bool { @has(stage, event => event is :output_cut(_)) }

pub fn Recorder.has_complained(self, stage: Int) -> Bool {
  @has(stage, event => event is :said_broken_pipe)
}

pub fn Recorder.has_failed(self, stage: Int) -> Bool {
  @has(stage, event => event is :ended(status) and not status.is_success())
}

// Whether the stage's shell died of SIGHUP, SIGINT, SIGQUIT or SIGTERM.
pub fn Recorder.was_terminated(self, stage: Int) -> Bool {
  @has(stage, event => event is :ended(:killed(1..=3 | 15)))
}

fn Recorder.has(self, stage: Int, is_wanted: fn(StageEvent) -> Bool) -> Bool {
  @recorded.any(
    entry => entry.event is :stage(subject, event) and subject == stage and is_wanted(event)
  )
}

pub fn Recorder.interruption(self) -> SignalKind? { timeline.interruption(@recorded) }

pub fn Recorder.has_stalled(self) -> Bool { timeline.find_stall(@recorded) is not none }

pub fn Recorder.must_stop(self) -> Bool { @interruption() is not none or @has_stalled() }

pub fn Recorder.enter(edit self, phase: Phase) {
  @current_phase = phase
  changed.wake_all()
}

pub fn Recorder.phase(self) -> Phase { @current_phase }

// Waits until the run is in that phase, or the task is canceled.
pub fn await_phase(phase: Phase) {
  _ = changed.wait_until(forever, () => Journal.phase() == phase)
}

// Waits until the run has been interrupted, the time is up, or the task is canceled.
pub fn await_interruption(limit: Duration) {
  _ = changed.wait_until(limit, () => Journal.interruption() is not none)
}

// Waits until the run has been interrupted or has stalled, or the task is canceled.
pub fn await_reason_to_stop() { _ = changed.wait_until(forever, () => Journal.must_stop()) }

pub fn record(stage: Int, event: StageEvent) {
  claim Journal.add.calls.size == 1
  claim before Journal.add(_, added) { added == Event.stage(stage, event) }

  Journal.add(Clock.monotonic(), :stage(stage, event))
}

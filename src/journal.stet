// The timeline of a run in progress, which all the tasks that watch it add to.
import tasks
import unix { SignalKind }
import ./timeline { Entry, Event, StageEvent }

pub shared port Journal = Recorder {
  add,
  entries,
  is_cut,
  has_complained,
  interruption,
  finish,
  is_over,
}

// Woken when the run is interrupted, and when it's over.
pub const changed = tasks.Notify.new()

pub type Recorder { began: MonotonicTime, recorded: List<Entry> = [], has_finished: Bool = false }

pub fn Recorder.new() -> Recorder { Recorder { began: Clock.monotonic() } }

pub fn Recorder.add(edit self, now: MonotonicTime, event: Event) {
  @recorded.push(Entry { at: now - @began, event })
  if event is :interrupted(_) { changed.wake_all() }
}

pub fn Recorder.entries(self) -> List<Entry> { @recorded }

pub fn Recorder.is_cut(self, stage: Int) -> Bool { @has(stage, event => event is :output_cut(_)) }

pub fn Recorder.has_complained(self, stage: Int) -> Bool {
  @has(stage, event => event is :said_broken_pipe)
}

fn Recorder.has(self, stage: Int, is_wanted: fn(StageEvent) -> Bool) -> Bool {
  @recorded.any(
    entry => entry.event is :stage(subject, event) and subject == stage and is_wanted(event)
  )
}

pub fn Recorder.interruption(self) -> SignalKind? { timeline.interruption(@recorded) }

pub fn Recorder.finish(edit self) {
  @has_finished = true
  changed.wake_all()
}

pub fn Recorder.is_over(self) -> Bool { @has_finished }

pub fn record(stage: Int, event: StageEvent) {
  Journal.add(Clock.monotonic(), :stage(stage, event))
}

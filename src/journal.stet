// The timeline of a run in progress, which all the tasks that watch it add to.
import ./timeline { Entry, Event, StageEvent }

pub shared port Journal = Recorder { add, entries }

pub type Recorder { began: MonotonicTime, recorded: List<Entry> = [] }

pub fn Recorder.new() -> Recorder { Recorder { began: Clock.monotonic() } }

pub fn Recorder.add(edit self, now: MonotonicTime, event: Event) {
  @recorded.push(Entry { at: now - @began, event })
}

pub fn Recorder.entries(self) -> List<Entry> { @recorded }

pub fn record(stage: Int, event: StageEvent) {
  Journal.add(Clock.monotonic(), :stage(stage, event))
}

// Real pipelines are stopped by the scripts in test/. These cover what a script can't arrange: a
// system that refuses, and processes that start or get stuck at the worst moment.
import sim
import unix { SignalKind }
import ./arrival { Arrival, Interrupt }
import ./processes { Snapshot, Id, Processes }

// The model's own account of each `Arrival`. For the last two, the group had SIGINT.
type Origin = runner_alone | whole_group | interrupted_group | keyboard

// Every process is in group 5, unless it leads its own.
fn request(origin: Origin) -> Request {
  arrival: Arrival = match origin {
    :runner_alone => :runner_alone
    :whole_group => :whole_group
    :interrupted_group => :interrupted_group(Interrupt { signal: :int })
    :keyboard => :keyboard
  }

  Request { signal: :term, arrival, runner_group: 5, recent_since: 100 }
}

// `parent` picks an earlier process. One that `starts_late` appears just as its parent is paused.
data Sketch {
  parent: u8,
  is_recent: Bool = false,
  traps: Bool = false,
  ignores_interrupt: Bool = false,
  leads_group: Bool = false,
  is_refused: Bool = false,
  is_stuck: Bool = false,
  starts_late: Bool = false,
}

type Sketches = List<Sketch> where it.size <= 12

// The first process is a stage's shell, and the second has nothing to do with it.
const tops: List<Sketch> = [Sketch { parent: 0 }, Sketch { parent: 0 }]

shared type FakeProcesses { sketches: List<Sketch> = [], sent: List<(Int, SignalKind)> = [] }

fn parent_of(sketches: [Sketch], index: Int) -> Int? {
  if index < tops.size { none } else { Int(sketches[index].parent) % index }
}

fn id_of(sketches: [Sketch], index: Int) -> Id {
  Id { pid: index + 10, started: if sketches[index].is_recent { 100 } else { 99 } }
}

fn FakeProcesses.exists(self, index: Int) -> Bool {
  parent = parent_of(@sketches, index) else return true
  is_held_back = @sketches[index].starts_late and not @sketches[parent].is_refused
  @exists(parent) and (not is_held_back or @sent.has((parent, :stop)))
}

FakeProcesses is Processes {
  fn pids(self) -> Processes.pids {
    :ok(range_of(@sketches).filter(index => @exists(index)).map(index => index + 10))
  }

  fn read(self, pid: Int) -> Processes.read {
    index = pid - 10
    sketch = @sketches[index]
    is_paused = @sent.has((index, :stop)) and not @sent.has((index, :cont))
    ignored: u64 = if sketch.ignores_interrupt { 1 << 1 } else { 0 }
    :ok(Snapshot {
      id: id_of(@sketches, index),
      parent: (parent_of(@sketches, index) else -9) + 10,
      group: if sketch.leads_group { pid } else { 5 },
      state: if sketch.is_stuck { :running } else if is_paused { :stopped } else { :waiting },
      threads: 1,
      withstood: if sketch.traps { ignored | (1 << 14) } else { ignored },
      ignored,
    })
  }

  fn signal(edit self, id: Id, kind: SignalKind) -> Bool {
    index = id.pid - 10
    if @sketches[index].is_refused { return false }
    @sent.push((index, kind))
    true
  }
}

with Processes = FakeProcesses {}

fn range_of(sketches: [Sketch]) -> List<Int> { List.filled_by(sketches.size, index => index) }

fn was_told(sketch: Sketch, origin: Origin) -> Bool {
  match origin {
    :runner_alone => false
    :whole_group => not sketch.leads_group and not sketch.is_recent
    :interrupted_group => not (sketch.leads_group or sketch.is_recent or sketch.ignores_interrupt)
    :keyboard => not sketch.leads_group
  }
}

// Whether the process is under the stage, with nothing that may be cleanup at or above it.
fn is_in_reach(sketches: [Sketch], index: Int, origin: Origin) -> Bool {
  above = parent_of(sketches, index) else return index == 0
  parent = sketches[above]
  parent_lives = parent.traps or parent.is_refused or was_told(parent, origin)
  is_in_reach(sketches, above, origin) and not (sketches[index].is_recent and parent_lives)
}

fn check(below: [Sketch], origin: Origin = :runner_alone) {
  sim.set_max_delay(0ms)  // Only the sweep's own waits are timed.
  sketches = tops + below
  Processes.sketches = sketches
  began = Clock.monotonic()
  told = request(origin).send(Set.of([id_of(sketches, 0)]))
  expect Clock.monotonic() - began < 200ms  // A second SIGINT could end the runner after that.

  sent = Processes.sent
  for index, sketch in sketches {
    is_due = is_in_reach(sketches, index, origin)
    had_it = was_told(sketch, origin)
    expect told.has(id_of(sketches, index)) == (is_due and (had_it or not sketch.is_refused))

    var kinds = sent.filter(call => call.0 == index).map(call => call.1)
    kinds.dedup()
    if not is_due or sketch.is_refused {
      expect kinds.is_empty()
    } else {
      expect kinds == if had_it { [:stop, :cont] } else { [:stop, :term, :cont] }
    }

    expect sent.count(call => call == (index, :term)) <= 1
  }

  // Nothing is told until all are paused, and nothing resumes until all are told.
  expect sent.map(call => [SignalKind.stop, :term, :cont].find(call.1) else -1).is_sorted()
}

test "all under a stage are told at once, and just once" (below: Sketches, origin: Origin) {
  check(below, origin)
}

test "a refusal doesn't hide the processes below it" {
  check([Sketch { parent: 0, is_refused: true }, Sketch { parent: 2 }])
  expect Processes.sent.has((3, :term))
}

test "processes that never stop or rest hold nothing up for long" {
  check(List.filled_by(10, index => {
    parent = u8(if index == 0 { 0 } else { index + 1 })
    Sketch { parent, traps: true, leads_group: true, is_stuck: true }
  }))
}

test "a root that's under another is paused after it, and resumed before it" {
  sketches = tops + [Sketch { parent: 0 }, Sketch { parent: 2 }]
  Processes.sketches = sketches
  _ = request(:whole_group).send(Set.of([id_of(sketches, 3), id_of(sketches, 2)]))
  expect Processes.sent == [(2, :stop), (3, :stop), (3, :cont), (2, :cont)]
}

test "a process that has been given a root's ID is left alone" {
  Processes.sketches = tops
  expect request(:runner_alone).send(Set.of([Id { pid: 10, started: 1 }])).is_empty()
  expect Processes.sent.is_empty()
}

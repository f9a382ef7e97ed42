// What each link of a run in progress is doing now, and how much it has passed along.

pub shared port Traffic = Meter {
  note_write,
  note_flow,
  note_writer_gone,
  note_exit,
  moves,
  gauge,
  gauges,
}

pub type Flow =
  | open       // The runner is waiting for data.
  | backed_up  // The runner has data that the reader's pipe won't accept.
  | closing    // One side has gone, and the runner is about to tell the other.
  | ended      // The reader was given the end of its input.
  | cut        // The reader closed its input.

// A writer can close its side while the link is still backed up with its data.
pub data Gauge { flow: Flow = :open, passed: Int = 0, has_writer: Bool = true }

// A link goes by the index of the stage that writes to it. `move_count` goes up whenever a byte
// passes, a link closes or a stage ends.
pub type Meter { links: List<Gauge>, move_count: Int = 0 }

pub fn Meter.new(link_count: Size) -> Meter { Meter { links: List.filled(link_count, Gauge {}) } }

pub fn Meter.note_write(edit self, link: Int, offered: Int, accepted: Int) {
  claim (@move_count > old @move_count) == (accepted > 0)

  if accepted > 0 { @move_count += 1 }
  @links[link].passed += accepted
  @links[link].flow = if accepted < offered { :backed_up } else { :open }
}

pub fn Meter.note_flow(edit self, link: Int, flow: Flow) {
  @move_count += 1
  @links[link].flow = flow
}

pub fn Meter.note_writer_gone(edit self, link: Int) { @links[link].has_writer = false }

pub fn Meter.note_exit(edit self) { @move_count += 1 }

pub fn Meter.moves(self) -> Int { @move_count }

pub fn Meter.gauge(self, link: Int) -> Gauge { @links[link] }

pub fn Meter.gauges(self) -> List<Gauge> { @links }

test "a link is backed up until all that was offered has been accepted" {
  var meter = Meter.new(2)
  meter.note_write(1, offered: 10, accepted: 4)
  expect meter.gauges() == [Gauge {}, Gauge { flow: :backed_up, passed: 4 }]
  meter.note_write(1, offered: 6, accepted: 6)
  expect meter.gauge(1) == Gauge { flow: :open, passed: 10 }
}

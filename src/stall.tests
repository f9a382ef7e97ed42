const success = Status.exited(0)

fn between(input: Flow, output: Flow, ending: Status? = none, has_writer: Bool = true) -> Stance {
  links: List<Gauge> = [Gauge { flow: input }, Gauge { flow: output, has_writer }]
  Stall { quiet: 1s, links }.stance(1, ending, 5s)
}

test "a running stage gets the first verdict that fits" {
  expect between(each(Flow.all), :backed_up) == :waiting_for_reader

  output = each(Flow.open, Flow.ended, Flow.cut)
  expect between(:open, output) == :waiting_for_input
  expect between(each(Flow.backed_up, Flow.ended, Flow.cut), output) == :stalled(5s)
}

expect Stall { quiet: 1s, links: [] }.stance(0, none, 5s) == :stalled(5s)

test "a stage that exited with 0 is running while something holds one of its links" {
  expect between(:ended, :open, success) == :stalled(5s)
  expect between(:backed_up, :ended, success) == :stalled(5s)
  expect between(:open, :ended, success) == :waiting_for_input
  expect between(:ended, :backed_up, success) == :waiting_for_reader
  expect between(:ended, :ended, success) == :finished
}

test "data that a stage left in its pipe doesn't keep it running" {
  expect between(:ended, :backed_up, success, has_writer: false) == :finished
}

test "a stage that failed isn't running, whatever it left behind" {
  expect between(:open, each(Flow.all), Status.exited(3)) == :finished
  expect between(:backed_up, :cut, Status.killed(13)) == :left_input_blocked
}

test "a stage with an allowed code stands as one that exited with 0 does" {
  (input, output, has_writer) = (each(Flow.all), each(Flow.all), each(false, true))
  expect between(input, output, Status.allowed(1), has_writer)
    == between(input, output, success, has_writer)
}

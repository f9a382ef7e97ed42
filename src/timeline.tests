import ./traffic { Gauge }

const failure = StageEvent.ended(:exited(1))

// The events are a second apart.
fn observe_alone(events: [StageEvent]) -> Observed {
  var entries = List<Entry>()
  for second, event in events {
    entries.push(Entry { at: second * 1s, event: :stage(0, event) })
  }

  observe(entries, 0) else panic("the events include an exit")
}

expect observe([Entry { at: 0s, event: :stage(0, :started(7)) }], 0) is none

expect observe_alone([:started(7), :stopped(19), failure])
  == Observed { status: :exited(1), ended_at: 2s }

test "an end of input or a cut only counts before the exit" {
  expect observe_alone([:given_end_of_input, failure]).was_given_end_of_input
  expect not observe_alone([failure, :given_end_of_input]).was_given_end_of_input
  expect observe_alone([:output_cut(:some_undelivered), failure]).output == :cut_after_writing
  expect observe_alone([:output_cut(:all_delivered), failure]).output == :cut_after_writing
  expect observe_alone([:output_cut(:nothing), failure]).output == :cut_before_writing
  expect observe_alone([failure, :output_cut(:some_undelivered)]).output == :never_cut
}

test "a complaint of a broken pipe only counts after the cut" {
  expect observe_alone([:output_cut(:nothing), :said_broken_pipe, failure]).said_broken_pipe
  expect observe_alone([:output_cut(:nothing), failure, :said_broken_pipe]).said_broken_pipe
  expect not observe_alone([:said_broken_pipe, :output_cut(:nothing), failure]).said_broken_pipe
}

test "another stage's events change nothing" (other: StageEvent) {
  exit = Entry { at: 1s, event: :stage(0, failure) }
  expect observe([Entry { at: 0s, event: :stage(1, other) }, exit], 0) == observe([exit], 0)
}

test "an interruption covers the stages that end around it or later" {
  (ended_at, expected) = each((1s, false), (1.99s, true), (9s, true))
  entries = [
    Entry { at: ended_at, event: :stage(0, failure) },
    Entry { at: 2s, event: :interrupted(:term) },
  ]

  expect observe(entries.sorted_by(entry => entry.at), 0)?.was_interrupted == expected
}

test "nothing that follows a stall changes how a stage is judged" {
  events: List<Event> = [
    :stage(2, failure),
    :stalled(Stall { quiet: 1s, links: [Gauge { flow: :backed_up }, Gauge {}] }),
    :interrupted(:term),
    :stage(1, :given_end_of_input),
    :stage(1, :output_cut(:nothing)),
    :stage(1, :said_broken_pipe),
    :stage(1, failure),
  ]

  entries = events.map(event => Entry { at: 0s, event })
  expect observe(entries, 1) == Observed { status: :exited(1), stance: :stalled(0s) }
  expect observe(entries, 2) == Observed { status: :exited(1) }
}

test "a cut after the exit counts if the stage is still running at a stall" {
  found = Stall { quiet: 1s, links: [Gauge { flow: :backed_up }, Gauge { flow: :cut }] }
  events: List<Event> = [
    :stage(1, :ended(:exited(0))),
    :stage(1, :output_cut(:nothing)),
    :stalled(found),
  ]
  expect observe(events.map(event => Entry { at: 0s, event }), 1)?.output == :cut_before_writing
}

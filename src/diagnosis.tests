const fine = Observed { status: :exited(0) }
const fine_at_end = Observed { status: :exited(0), was_given_end_of_input: true }
const failed = Observed { status: :exited(3) }
const failed_at_end = Observed { status: :exited(4), was_given_end_of_input: true }
const piped = Observed { status: :killed(13), output: :cut_after_writing }

test "a reader may leave early, however many stages that ends" {
  expect diagnose([piped, piped, fine]) == [:reader_left, :reader_left, :succeeded]
  expect exit_code([piped, piped, fine]) == 0
}

test "a failure travels both ways from the middle" {
  stages = [piped, piped, failed, fine_at_end, failed_at_end, failed_at_end]
  expect diagnose(stages)
    == [:lost_reader(2), :lost_reader(2), :blamed, :passed_on(2), :choked(2), :choked(2)]
  expect exit_code(stages) == 3
}

test "a chain of lost readers stops at a reader that left on purpose" {
  head = Observed { ..fine, output: :cut_after_writing }
  expect diagnose([piped, head, failed]) == [:reader_left, :succeeded, :blamed]
  expect diagnose([Observed { ..failed, output: :cut_after_writing }, head, failed])
    == [:blamed, :succeeded, :blamed]
}

test "failures with nothing between them are separate, and the earliest comes first" {
  stages = [Observed { ..failed, ended_at: 2s }, Observed { status: :exited(5), ended_at: 1s }]
  expect diagnose(stages) == [:blamed, :blamed]
  expect causes(stages, diagnose(stages)) == [1, 0]
  expect exit_code(stages) == 5
}

test "a writer that was cut off comes after its reader, even if it ended first" {
  writer = Observed { status: :exited(23), output: :cut_before_writing, ended_at: 1s }
  stages = [writer, Observed { status: :exited(9), ended_at: 2s }]
  expect causes(stages, diagnose(stages)) == [1, 0]
  expect exit_code(stages) == 9
}

test "uncut stages come first by time, then cut ones from the end, then those that aren't blamed" {
  cut = Observed { ..failed, output: :cut_before_writing }
  stages = [
    Observed { status: :killed(13), ended_at: 0s },
    fine,
    Observed { ..failed, ended_at: 4s },
    Observed { ..cut, ended_at: 1s },
    Observed { ..cut, ended_at: 2s },
    Observed { ..failed, ended_at: 3s },
  ]

  expect causes(stages, diagnose(stages)) == [5, 2, 4, 3, 0]
}

expect causes([failed, failed], [:blamed, :blamed]) == [0, 1]
expect diagnose([]) == []

// The input was complete, or the stage between had stopped reading.
expect diagnose([fine, failed_at_end]) == [:succeeded, :blamed]
expect diagnose([failed, fine, failed_at_end]) == [:blamed, :succeeded, :blamed]

test "no pipe explains a missing command or a kill from outside" {
  status = each(Status.exited(127), Status.killed(9), Status.exited(137))
  expect diagnose([failed, Observed { ..failed_at_end, status }]) == [:blamed, :blamed]
  expect diagnose([Observed { ..piped, status, said_broken_pipe: true }, failed])
    == [:blamed, :blamed]
}

test "cut-off input can explain a crash" {
  expect diagnose([failed, Observed { ..failed_at_end, status: :killed(11) }])
    == [:blamed, :choked(0)]
}

test "a stage that catches the broken pipe is excused only if it says so" {
  silent = Observed { status: :exited(1), output: :cut_after_writing }
  expect diagnose([Observed { ..silent, said_broken_pipe: true }, fine])[0] == :reader_left
  expect diagnose([silent, fine])[0] == :blamed
  expect diagnose([silent, piped, fine])[0] == :blamed
}

test "a silent stage is tied to its reader's failure only if it had written" {
  expect diagnose([Observed { ..failed, output: :cut_after_writing }, failed])[0] == :lost_reader(1)
  expect diagnose([Observed { ..failed, output: :cut_before_writing }, failed])[0] == :blamed
}

test "having written doesn't tie a crash or an interrupted stage to its reader's failure" {
  writer = Observed { ..failed, output: :cut_after_writing }
  expect diagnose([Observed { ..writer, status: :killed(11) }, failed])[0] == :blamed
  expect diagnose([Observed { ..writer, was_interrupted: true }, failed])[0] == :interrupted
}

test "some other broken pipe isn't blamed if the reader succeeded, but fails the run" {
  stray = Observed { status: :killed(13) }
  expect diagnose([stray, fine_at_end]) == [:stray_broken_pipe, :passed_on(0)]
  expect exit_code([stray, fine_at_end]) == 141
  expect diagnose([stray, failed_at_end]) == [:blamed, :choked(0)]
  expect exit_code([stray, fine, Observed { ..failed, ended_at: 1s }]) == 3
}

test "an interruption doesn't hide an earlier failure" {
  stopped = Observed { status: :killed(15), was_interrupted: true }
  expect diagnose([piped, stopped, failed]) == [:lost_reader(1), :interrupted, :blamed]
}

const stalled = Observed { status: :killed(15), ended_at: 9s, stance: :stalled(5s) }
const blocked = Observed { ..stalled, stance: :waiting_for_reader }
const starved = Observed { ..stalled, stance: :waiting_for_input }

test "waiting stages follow from the stalled one, however they all end" (status: Status) {
  stages = [blocked, blocked, stalled, starved, starved].map(stage => Observed { ..stage, status })
  expect diagnose(stages) == [
    :waiting_for_reader(2),
    :waiting_for_reader(2),
    :stalled,
    :waiting_for_input(2),
    :waiting_for_input(2),
  ]

  expect exit_code(stages) == 124
}

test "stalled and waiting stages count as failed for their neighbors" {
  expect diagnose([piped, stalled, fine_at_end]) == [:lost_reader(1), :stalled, :passed_on(1)]
  expect diagnose([piped, blocked, stalled, starved, failed_at_end])
    == [:lost_reader(2), :waiting_for_reader(2), :stalled, :waiting_for_input(2), :choked(2)]
}

test "a stage can wait for what a failed neighbor left behind" {
  expect diagnose([failed, failed_at_end, starved]) == [:blamed, :choked(0), :waiting_for_input(0)]
  stages = [blocked, Observed { ..failed, stance: :left_input_blocked }]
  expect diagnose(stages) == [:waiting_for_reader(1), :blamed]
  expect exit_code(stages) == 3
}

test "what an excused stage left behind fails the run, without that stage being blamed" {
  stages = [blocked, Observed { ..piped, stance: :left_input_blocked }, fine]
  expect diagnose(stages) == [:waiting_for_reader(1), :left_input_blocked, :succeeded]
  expect exit_code(stages) == 124
}

test "an earlier failure comes first, and then the stalled stages from the end" {
  stages = [stalled, Observed { ..failed, ended_at: 1s }, Observed { ..stalled, ended_at: 20s }]
  expect causes(stages, diagnose(stages)) == [1, 2, 0]
  expect exit_code(stages) == 3
}

test "a stalled stage is ranked by whether its output was cut, as a blamed one is" {
  cut = Output.cut_before_writing
  stages = [stalled, Observed { ..failed, output: cut }, Observed { ..stalled, output: cut }, fine]
  expect causes(stages, diagnose(stages)) == [0, 2, 1]
}

const no_match = Observed { status: :allowed(1), was_given_end_of_input: true }

test "a stage with an allowed code has succeeded, for its neighbors too" {
  expect diagnose([piped, no_match, fine_at_end]) == [:reader_left, :succeeded, :succeeded]
  expect exit_code([piped, no_match, fine_at_end]) == 0
  expect diagnose([fine, no_match, failed_at_end]) == [:succeeded, :succeeded, :blamed]
  expect diagnose([failed, no_match, failed_at_end]) == [:blamed, :passed_on(0), :choked(0)]
}

test "an allowed code is judged just as 0 is" (stages: List<Observed>) {
  with_zeros = stages.map(stage => {
    if stage.status is :allowed(_) { Observed { ..stage, status: :exited(0) } } else { stage }
  })

  verdicts = diagnose(stages)
  expect verdicts == diagnose(with_zeros)
  expect causes(stages, verdicts) == causes(with_zeros, verdicts)
  expect exit_code(stages) == exit_code(with_zeros)
}

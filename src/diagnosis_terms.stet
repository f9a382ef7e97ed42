// The terms in which the diagnosis's claims are stated. They restate some of its code on purpose,
// so that one slip can't change both.
part of diagnosis

// How a stage ended only counts if it wasn't running at a stall.
spec fn ended_in_time(stage: Observed) -> Bool {
  stage.stance is not :stalled(_) | :waiting_for_reader | :waiting_for_input
}

spec fn ended_well(stage: Observed) -> Bool {
  ended_in_time(stage) and stage.status is :exited(0) | :allowed(_)
}

// Whether the stage, or something that it left behind, was caught up in a stall.
pub spec fn was_stuck(stage: Observed) -> Bool {
  stage.stance != :finished and not ended_well(stage)
}

// Whether the stage `at` is waiting for a neighbor that could be keeping it waiting.
pub spec fn waits_for_neighbor(stages: [Observed], at: Int) -> Bool {
  if not 0 <= at < stages.size { return false }
  match stages[at].stance {
    :waiting_for_reader => at + 1 < stages.size and was_stuck(stages[at + 1])
    :waiting_for_input => at > 0
      and not ended_well(stages[at - 1])
      and stages[at - 1].stance != :waiting_for_reader
      and stages[at - 1].output == :never_cut
    else => false
  }
}

spec fn died_of_broken_pipe(stage: Observed) -> Bool {
  ended_in_time(stage) and stage.status is :killed(13) | :exited(141)
}

// The codes left out are those of a missing command and of the signals.
spec fn exited_with_ordinary_error(stage: Observed) -> Bool {
  ended_in_time(stage) and stage.status is :exited(1..=125 | 128 | 160..=255)
}

// SIGILL, SIGTRAP, SIGABRT, SIGBUS, SIGFPE or SIGSEGV.
spec fn crashed(stage: Observed) -> Bool {
  ended_in_time(stage) and stage.status is :killed(4..=8 | 11) | :exited(132..=136 | 139)
}

spec fn gave_up_or_crashed(stage: Observed) -> Bool {
  exited_with_ordinary_error(stage) or crashed(stage)
}

// Its command couldn't be run, or it got a signal that's neither a crash nor SIGPIPE.
spec fn was_missing_or_killed(stage: Observed) -> Bool {
  ended_in_time(stage)
    and stage.status is :exited(126 | 127 | 129..=159) | :killed(_)
    and not crashed(stage)
    and not died_of_broken_pipe(stage)
}

spec fn showed_broken_pipe(stage: Observed) -> Bool {
  stage.output != :never_cut
    and (died_of_broken_pipe(stage) or (stage.said_broken_pipe and gave_up_or_crashed(stage)))
}

spec fn gave_up_after_writing(stage: Observed) -> Bool {
  stage.output == :cut_after_writing and exited_with_ordinary_error(stage)
}

// Whether an end of input, or a wait for it, went down from `cause` to `at`, through each stage.
spec fn input_was_cut_off_by(stages: [Observed], verdicts: [Verdict], at: Int, cause: Int) -> Bool {
  0 <= cause < at < stages.size == verdicts.size
    and verdicts[cause].is_cause()
    and every later in cause + 1..at + 1 { ran_out_of_input(stages[later]) }
    and every between in cause + 1..at { follows_by_input(verdicts[between], cause) }
}

spec fn ran_out_of_input(stage: Observed) -> Bool {
  stage.was_given_end_of_input or stage.stance == :waiting_for_input
}

spec fn follows_by_input(verdict: Verdict, cause: Int) -> Bool {
  verdict is :passed_on(named) | :choked(named) | :waiting_for_input(named) and named == cause
}

// Whether a closed or backed-up pipe went up from `cause` to `at`, through each stage on the way.
spec fn reader_was_taken_by(stages: [Observed], verdicts: [Verdict], at: Int, cause: Int) -> Bool {
  0 <= at < cause < stages.size == verdicts.size
    and verdicts[cause].is_cause()
    and every earlier in at..cause {
      not ended_well(stages[earlier + 1])
        and if stages[earlier].stance == :waiting_for_reader {
          verdicts[earlier] == :waiting_for_reader(cause)
        } else {
          stages[earlier].output != :never_cut and verdicts[earlier] == :lost_reader(cause)
        }
    }
}

// Whether the observed events bear out the verdict on the stage `at`.
spec fn is_borne_out(stages: [Observed], verdicts: [Verdict], at: Int) -> Bool {
  if not (0 <= at < stages.size == verdicts.size) { return false }
  succeeded = ended_well(stages[at])
  match verdicts[at] {
    :succeeded => succeeded
    :reader_left => not succeeded
      and showed_broken_pipe(stages[at])
      and stages[at].stance == :finished
      and (at + 1 == stages.size or ended_well(stages[at + 1]) or verdicts[at + 1] == :reader_left)
    :passed_on(cause) => succeeded and input_was_cut_off_by(stages, verdicts, at, cause)
    :choked(cause) => gave_up_or_crashed(stages[at])
      and not stages[at].was_interrupted
      and input_was_cut_off_by(stages, verdicts, at, cause)
    :lost_reader(cause) => not succeeded
      and (showed_broken_pipe(stages[at])
        or (gave_up_after_writing(stages[at]) and not stages[at].was_interrupted))
      and reader_was_taken_by(stages, verdicts, at, cause)
    :blamed => not succeeded and ended_in_time(stages[at]) and not stages[at].was_interrupted
    :stray_broken_pipe => died_of_broken_pipe(stages[at])
      and (stages[at].writes_to_socket or (at + 1 < stages.size and ended_well(stages[at + 1])))
    :interrupted => not succeeded and ended_in_time(stages[at]) and stages[at].was_interrupted
    :stalled => not ended_in_time(stages[at])
    :waiting_for_reader(cause) =>
      stages[at].stance == :waiting_for_reader and reader_was_taken_by(stages, verdicts, at, cause)
    :waiting_for_input(cause) =>
      stages[at].stance == :waiting_for_input and input_was_cut_off_by(stages, verdicts, at, cause)
    :left_input_blocked =>
      stages[at].stance == :left_input_blocked and showed_broken_pipe(stages[at])
  }
}

spec fn is_spared_if_choked(stages: [Observed], verdicts: [Verdict], at: Int) -> Bool {
  if not (0 < at < stages.size == verdicts.size) { return false }
  input_was_cut_off =
    verdicts[at - 1] is not :succeeded | :reader_left | :lost_reader(_) | :waiting_for_reader(_)
  if input_was_cut_off and stages[at].stance == :waiting_for_input {
    verdicts[at] is :waiting_for_input(_)
  } else if input_was_cut_off and stages[at].was_given_end_of_input {
    verdicts[at] != :succeeded and not (gave_up_or_crashed(stages[at]) and verdicts[at] == :blamed)
  } else {
    true
  }
}

spec fn is_spared_if_reader_failed(stages: [Observed], verdicts: [Verdict], at: Int) -> Bool {
  if not (0 <= at < stages.size - 1 and stages.size == verdicts.size) { return false }
  reader_failed = not ended_well(stages[at + 1]) and verdicts[at + 1] != :reader_left
  if reader_failed and stages[at].stance == :waiting_for_reader {
    verdicts[at] is :waiting_for_reader(_)
  } else if reader_failed and gave_up_after_writing(stages[at]) and not stages[at].was_interrupted {
    verdicts[at] is :lost_reader(_)
  } else {
    true
  }
}

// Whether the stage `at` failed in a way that neither its input nor its reader can explain. This
// looks only at what was observed, and at no verdict.
spec fn failed_by_itself(stages: [Observed], at: Int) -> Bool {
  if not 0 <= at < stages.size { return false }
  stage = stages[at]
  input_was_sound = not stage.was_given_end_of_input
    or every earlier in 0..at { ended_well(stages[earlier]) }
  reader_was_sound = stage.output != :cut_after_writing
    or crashed(stage)
    or at + 1 == stages.size
    or ended_well(stages[at + 1])
  was_missing_or_killed(stage)
    or (gave_up_or_crashed(stage)
      and not showed_broken_pipe(stage)
      and input_was_sound
      and reader_was_sound)
}

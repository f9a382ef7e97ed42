// Puts the causes in order, and takes the run's exit code from the first.
part of diagnosis

// As with timeout, this exit code means that the time ran out.
const stalled_code: u8 = 124

spec fn failed_at(stage: Observed) -> Duration {
  if stage.stance is :stalled(time) { time } else { stage.ended_at }
}

// Whether the stage `first` may be listed ahead of the stage `second`, if both are causes.
spec fn may_precede(stages: [Observed], verdicts: [Verdict], first: Int, second: Int) -> Bool {
  if not (0 <= first < stages.size == verdicts.size and 0 <= second < stages.size) { return false }
  is_first_at_fault = verdicts[first] is :blamed | :stalled
  if verdicts[second] is not :blamed | :stalled {
    return is_first_at_fault or stages[first].ended_at <= stages[second].ended_at
  }

  if not is_first_at_fault { return false }
  if stages[second].output == :never_cut {
    stalled_together =
      stages[first].stance is :stalled(_) and stages[first].stance == stages[second].stance
    return stages[first].output == :never_cut
      and failed_at(stages[first]) <= failed_at(stages[second])
      and (first >= second or not stalled_together)
  }

  stages[first].output == :never_cut or first >= second
}

// Returns the stages where trouble began. The first is the likely culprit, if any stage is blamed.
pub fn causes(stages: [Observed], verdicts: [Verdict]) -> List<Int> {
  require verdicts.size == stages.size
  claim every at in result { 0 <= at < verdicts.size and verdicts[at].is_cause() }
  claim every at, verdict in verdicts {
    if verdict.is_cause() { result.count_of(at) == 1 }
  }

  claim every later in 0..result.size {
    every earlier in 0..later {
      may_precede(stages, verdicts, result[earlier], result[later])
    }
  }

  // A stage whose output was cut is never ahead of a blamed stage further down the pipeline, since
  // that one may have taken its reader away.
  claim every later in 0..result.size {
    every earlier in 0..later {
      if stages[result[earlier]].output != :never_cut and result[earlier] < result[later] {
        verdicts[result[later]] is not :blamed | :stalled
      }
    }
  }

  var found = List<Int>()
  for at, verdict in verdicts {
    if verdict.is_cause() { found.push(at) }
  }

  found.sorted_by(at => rank(stages[at], verdicts[at], at))
}

// Lower ranks are listed first. A stage whose output was cut may have failed because of that, and
// can end before its reader does, so it's ranked by its place in the pipeline and not by time.
fn rank(stage: Observed, verdict: Verdict, at: Size) -> (Int, Duration, Int) {
  if verdict is not :blamed | :stalled { return (2, stage.ended_at, 0) }
  if stage.output is not :never_cut { return (1, 0s, -at) }
  if stage.stance is :stalled(time) { (0, time, -at) } else { (0, stage.ended_at, 0) }
}

// Returns the run's exit code, which is that of the first cause.
pub fn exit_code(stages: [Observed]) -> u8 {
  claim match causes(stages, diagnose(stages)).first() {
    some(cause) if diagnose(stages)[cause] is :stalled | :left_input_blocked => result == 124
    some(cause) => result == stages[cause].status.exit_code()
    none => result == 0
  }

  // If any stage is blamed, the run fails with a blamed or stalled stage's code, whatever else went
  // wrong.
  claim if diagnose(stages).has(:blamed) {
    result != 0 and any at in 0..stages.size {
      (diagnose(stages)[at] == :blamed and result == stages[at].status.exit_code())
        or (diagnose(stages)[at] == :stalled and result == 124)
    }
  }

  // A run only looks successful if each stage did succeed, or showed that its reader had gone. So a
  // missing command or a kill fails the run, whatever the stage had said.
  claim if result == 0 {
    every stage in stages { ended_well(stage) or showed_broken_pipe(stage) }
  }

  // A stall fails the run, and always has a cause.
  claim if any stage in stages { was_stuck(stage) } {
    result != 0 and not causes(stages, diagnose(stages)).is_empty()
  }

  // Readers that leave early don't fail a run, whether their writers die or complain.
  claim if every stage in stages {
    ended_well(stage) or (showed_broken_pipe(stage) and not was_stuck(stage))
  } {
    result == 0
  }

  verdicts = diagnose(stages)
  first = causes(stages, verdicts).first() else return 0
  if verdicts[first] is :stalled | :left_input_blocked { return stalled_code }
  stages[first].status.exit_code()
}

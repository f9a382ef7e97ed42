// Decides which failures are causes, and which only follow from them. Trouble can travel in two
// ways: upstream as a closed or backed-up pipe, and downstream as an early end or a lack of input.
import ./status { Status, symptom }

// What the runner saw of one stage while it was running.
pub data Observed {
  status: Status,
  ended_at: Duration = 0s,
  was_given_end_of_input: Bool = false,
  output: Output = :never_cut,
  said_broken_pipe: Bool = false,  // in an error message, after its output was cut
  was_interrupted: Bool = false,   // It was still running when the runner was told to stop.
  writes_to_socket: Bool = false,  // Its reader can leave without the runner seeing that.
  stance: Stance = :finished,
}

// What a stage was doing when the run stalled. In a run that didn't, every stage is `finished`.
pub type Stance =
  | finished
  | left_input_blocked  // It had failed, but something that it left behind backed up its input.
  | waiting_for_reader
  | waiting_for_input
  | stalled(at: Duration)

// As with timeout, this exit code means that the time ran out.
const stalled_code: u8 = 124

// A stage's output is cut when its reader has gone, so that any further write fails.
pub type Output = never_cut | cut_before_writing | cut_after_writing

// A `cause` is the index of the stage where the trouble began.
pub type Verdict =
  | succeeded
  | reader_left              // It hit a broken pipe because its reader had all that it wanted.
  | passed_on(cause: Int)    // It succeeded, but its input was cut off.
  | choked(cause: Int)       // It failed once its cut-off input had ended.
  | lost_reader(cause: Int)  // It failed because a failure took its reader away.
  | blamed                   // No other stage explains its failure.
  | stray_broken_pipe        // It died of SIGPIPE with no cut seen, and its reader didn't fail.
  | interrupted
  | stalled
  | waiting_for_reader(cause: Int)
  | waiting_for_input(cause: Int)
  | left_input_blocked  // Its reader left on purpose, but what it left behind held up the run.

// Whether trouble began at this stage.
pub fn Verdict.is_cause(self) -> Bool {
  // The other claims use this, so it needs its own.
  claim result
    == (self is not :succeeded | :reader_left | :passed_on(_) | :choked(_) | :lost_reader(_)
      and self is not :waiting_for_reader(_) | :waiting_for_input(_))

  self is :blamed | :stray_broken_pipe | :interrupted | :stalled | :left_input_blocked
}

pub fn Verdict.cause(self) -> Int? {
  match self {
    :passed_on(cause) | :choked(cause) | :lost_reader(cause) => cause
    :waiting_for_reader(cause) | :waiting_for_input(cause) => cause
    :succeeded | :reader_left | :blamed | :stray_broken_pipe | :interrupted => none
    :stalled | :left_input_blocked => none
  }
}

// Such a stage counts as failed, however it then ended.
pub fn Observed.was_running_at_stall(self) -> Bool {
  @stance is not :finished | :left_input_blocked
}

fn Observed.has_succeeded(self) -> Bool { @status.is_success() and not @was_running_at_stall() }

fn Observed.hit_closed_output(self) -> Bool {
  if @output is :never_cut { return false }
  symptom(@status) is :broken_pipe or (@said_broken_pipe and symptom(@status) is :error | :crash)
}

// This evidence is weaker, so it can connect two failures, but never makes a run succeed.
fn Observed.may_have_hit_closed_output(self) -> Bool {
  @output is :cut_after_writing and symptom(@status) is :error
}

// `reader_trouble` is the cause of the reader's failure, or none if it didn't really fail.
fn judge_by_reader(stage: Observed, reader_succeeded: Bool, reader_trouble: Int?) -> Verdict {
  if stage.stance is :waiting_for_reader and reader_trouble is some(cause) {
    return :waiting_for_reader(cause)
  }

  // `judge_by_input` revises this for a stage that's waiting for input.
  if stage.was_running_at_stall() { return :stalled }

  if symptom(stage.status) is :success { return :succeeded }
  if stage.hit_closed_output() {
    if reader_trouble is some(cause) { return :lost_reader(cause) }
    return if stage.stance is :left_input_blocked { :left_input_blocked } else { :reader_left }
  }

  if stage.was_interrupted { return :interrupted }
  if symptom(stage.status) is :broken_pipe and (reader_succeeded or stage.writes_to_socket) {
    return :stray_broken_pipe
  }

  if stage.may_have_hit_closed_output() and reader_trouble is some(cause) {
    return :lost_reader(cause)
  }

  :blamed
}

// Revises the verdict on a stage whose input was cut off or held up by the stage `cause`.
fn judge_by_input(stage: Observed, verdict: Verdict, cause: Int) -> Verdict {
  if stage.stance is :waiting_for_input { return :waiting_for_input(cause) }
  if not stage.was_given_end_of_input { return verdict }
  if verdict is :succeeded { return :passed_on(cause) }
  if verdict is :blamed and symptom(stage.status) is :error | :crash { return :choked(cause) }
  verdict
}

// How a stage ended only counts if it wasn't running at a stall.
spec fn ended_in_time(stage: Observed) -> Bool {
  stage.stance is not :stalled(_) | :waiting_for_reader | :waiting_for_input
}

spec fn ended_well(stage: Observed) -> Bool {
  ended_in_time(stage) and stage.status is :exited(0) | :allowed(_)
}

// Whether the stage, or something that it left behind, was caught up in a stall.
pub spec fn was_stuck(stage: Observed) -> Bool {
  stage.stance != :finished and not ended_well(stage)
}

// Whether the stage `at` is waiting for a neighbor that could be keeping it waiting.
pub spec fn waits_for_neighbor(stages: [Observed], at: Int) -> Bool {
  if not 0 <= at < stages.size { return false }
  match stages[at].stance {
    :waiting_for_reader => at + 1 < stages.size and was_stuck(stages[at + 1])
    :waiting_for_input => at > 0
      and not ended_well(stages[at - 1])
      and stages[at - 1].stance != :waiting_for_reader
      and stages[at - 1].output == :never_cut
    else => false
  }
}

spec fn died_of_broken_pipe(stage: Observed) -> Bool {
  ended_in_time(stage) and stage.status is :killed(13) | :exited(141)
}

// The codes left out are those of a missing command and of the signals.
spec fn exited_with_ordinary_error(stage: Observed) -> Bool {
  ended_in_time(stage) and stage.status is :exited(1..=125 | 128 | 160..=255)
}

// SIGILL, SIGTRAP, SIGABRT, SIGBUS, SIGFPE or SIGSEGV.
spec fn crashed(stage: Observed) -> Bool {
  ended_in_time(stage) and stage.status is :killed(4..=8 | 11) | :exited(132..=136 | 139)
}

spec fn gave_up_or_crashed(stage: Observed) -> Bool {
  exited_with_ordinary_error(stage) or crashed(stage)
}

// Its command couldn't be run, or it got a signal that's neither a crash nor SIGPIPE.
spec fn was_missing_or_killed(stage: Observed) -> Bool {
  ended_in_time(stage)
    and stage.status is :exited(126 | 127 | 129..=159) | :killed(_)
    and not crashed(stage)
    and not died_of_broken_pipe(stage)
}

spec fn showed_broken_pipe(stage: Observed) -> Bool {
  stage.output != :never_cut
    and (died_of_broken_pipe(stage) or (stage.said_broken_pipe and gave_up_or_crashed(stage)))
}

spec fn gave_up_after_writing(stage: Observed) -> Bool {
  stage.output == :cut_after_writing and exited_with_ordinary_error(stage)
}

// Whether an end of input, or a wait for it, went down from `cause` to `at`, through each stage.
spec fn input_was_cut_off_by(stages: [Observed], verdicts: [Verdict], at: Int, cause: Int) -> Bool {
  0 <= cause < at < stages.size == verdicts.size
    and verdicts[cause].is_cause()
    and every later in cause + 1..at + 1 { ran_out_of_input(stages[later]) }
    and every between in cause + 1..at { follows_by_input(verdicts[between], cause) }
}

spec fn ran_out_of_input(stage: Observed) -> Bool {
  stage.was_given_end_of_input or stage.stance == :waiting_for_input
}

spec fn follows_by_input(verdict: Verdict, cause: Int) -> Bool {
  verdict is :passed_on(named) | :choked(named) | :waiting_for_input(named) and named == cause
}

// Whether a closed or backed-up pipe went up from `cause` to `at`, through each stage on the way.
spec fn reader_was_taken_by(stages: [Observed], verdicts: [Verdict], at: Int, cause: Int) -> Bool {
  0 <= at < cause < stages.size == verdicts.size
    and verdicts[cause].is_cause()
    and every earlier in at..cause {
      not ended_well(stages[earlier + 1])
        and if stages[earlier].stance == :waiting_for_reader {
          verdicts[earlier] == :waiting_for_reader(cause)
        } else {
          stages[earlier].output != :never_cut and verdicts[earlier] == :lost_reader(cause)
        }
    }
}

// Whether the observed events bear out the verdict on the stage `at`.
spec fn is_borne_out(stages: [Observed], verdicts: [Verdict], at: Int) -> Bool {
  if not (0 <= at < stages.size == verdicts.size) { return false }
  succeeded = ended_well(stages[at])
  match verdicts[at] {
    :succeeded => succeeded
    :reader_left => not succeeded
      and showed_broken_pipe(stages[at])
      and stages[at].stance == :finished
      and (at + 1 == stages.size or ended_well(stages[at + 1]) or verdicts[at + 1] == :reader_left)
    :passed_on(cause) => succeeded and input_was_cut_off_by(stages, verdicts, at, cause)
    :choked(cause) => gave_up_or_crashed(stages[at])
      and not stages[at].was_interrupted
      and input_was_cut_off_by(stages, verdicts, at, cause)
    :lost_reader(cause) => not succeeded
      and (showed_broken_pipe(stages[at])
        or (gave_up_after_writing(stages[at]) and not stages[at].was_interrupted))
      and reader_was_taken_by(stages, verdicts, at, cause)
    :blamed => not succeeded and ended_in_time(stages[at]) and not stages[at].was_interrupted
    :stray_broken_pipe => died_of_broken_pipe(stages[at])
      and (stages[at].writes_to_socket or (at + 1 < stages.size and ended_well(stages[at + 1])))
    :interrupted => not succeeded and ended_in_time(stages[at]) and stages[at].was_interrupted
    :stalled => not ended_in_time(stages[at])
    :waiting_for_reader(cause) =>
      stages[at].stance == :waiting_for_reader and reader_was_taken_by(stages, verdicts, at, cause)
    :waiting_for_input(cause) =>
      stages[at].stance == :waiting_for_input and input_was_cut_off_by(stages, verdicts, at, cause)
    :left_input_blocked =>
      stages[at].stance == :left_input_blocked and showed_broken_pipe(stages[at])
  }
}

spec fn is_spared_if_choked(stages: [Observed], verdicts: [Verdict], at: Int) -> Bool {
  if not (0 < at < stages.size == verdicts.size) { return false }
  input_was_cut_off =
    verdicts[at - 1] is not :succeeded | :reader_left | :lost_reader(_) | :waiting_for_reader(_)
  if input_was_cut_off and stages[at].stance == :waiting_for_input {
    verdicts[at] is :waiting_for_input(_)
  } else if input_was_cut_off and stages[at].was_given_end_of_input {
    verdicts[at] != :succeeded and not (gave_up_or_crashed(stages[at]) and verdicts[at] == :blamed)
  } else {
    true
  }
}

spec fn is_spared_if_reader_failed(stages: [Observed], verdicts: [Verdict], at: Int) -> Bool {
  if not (0 <= at < stages.size - 1 and stages.size == verdicts.size) { return false }
  reader_failed = not ended_well(stages[at + 1]) and verdicts[at + 1] != :reader_left
  if reader_failed and stages[at].stance == :waiting_for_reader {
    verdicts[at] is :waiting_for_reader(_)
  } else if reader_failed and gave_up_after_writing(stages[at]) and not stages[at].was_interrupted {
    verdicts[at] is :lost_reader(_)
  } else {
    true
  }
}

// Whether the stage `at` failed in a way that neither its input nor its reader can explain. This
// looks only at what was observed, and at no verdict.
spec fn failed_by_itself(stages: [Observed], at: Int) -> Bool {
  if not 0 <= at < stages.size { return false }
  stage = stages[at]
  input_was_sound = not stage.was_given_end_of_input
    or every earlier in 0..at { ended_well(stages[earlier]) }
  reader_was_sound = stage.output != :cut_after_writing
    or crashed(stage)
    or at + 1 == stages.size
    or ended_well(stages[at + 1])
  was_missing_or_killed(stage)
    or (gave_up_or_crashed(stage)
      and not showed_broken_pipe(stage)
      and input_was_sound
      and reader_was_sound)
}

fn follow_closed_pipes(stages: [Observed]) -> List<Verdict> {
  claim result.size == stages.size
  claim every at in 0..stages.size { is_borne_out(stages, result, at) }
  claim every at in 0..stages.size - 1 { is_spared_if_reader_failed(stages, result, at) }
  claim every verdict in result {
    verdict is not :passed_on(_) | :choked(_) | :waiting_for_input(_)
  }

  var verdicts = List.filled(stages.size, Verdict.succeeded)
  var trouble: Int? = none
  for at in reverse 0..stages.size {
    invariant if trouble is some(cause) {
      at <= cause < stages.size
        and not ended_well(stages[at])
        and verdicts[cause].is_cause()
        and (cause == at or reader_was_taken_by(stages, verdicts, at, cause))
    } else {
      at == stages.size or verdicts[at] is :succeeded | :reader_left
    }

    reader_succeeded = at + 1 < stages.size and stages[at + 1].has_succeeded()
    verdict = judge_by_reader(stages[at], reader_succeeded, trouble)
    verdicts[at] = verdict
    trouble = if verdict.is_cause() { at } else { verdict.cause() }
  }

  verdicts
}

// Returns a verdict for each stage.
pub fn diagnose(stages: [Observed]) -> List<Verdict> {
  claim result.size == stages.size

  // A stage killed by a broken pipe is never blamed when its reader finished successfully.
  claim every at in 0..stages.size - 1 {
    if died_of_broken_pipe(stages[at]) and ended_well(stages[at + 1]) { result[at] != :blamed }
  }

  // Nor is it when its reader may have finished unseen.
  claim every at, stage in stages {
    if died_of_broken_pipe(stage) and stage.writes_to_socket { result[at] != :blamed }
  }

  // An allowed code is no failure, unless the stage was running at a stall.
  claim every at, stage in stages {
    if stage.status is :allowed(_) and ended_in_time(stage) {
      result[at] is :succeeded | :passed_on(_)
    }
  }

  // A stage is only tied to a cause by events on every link between them.
  claim every at in 0..stages.size { is_borne_out(stages, result, at) }

  // A writer in front of a reader that left on purpose is never tied to a failure beyond that
  // reader.
  claim every at in 0..stages.size {
    if result[at] is :lost_reader(cause) {
      every later in at + 1..min(cause + 1, stages.size) { not ended_well(stages[later]) }
    }
  }

  // A failure of a stage's own is never hidden, or put down to another stage.
  claim every at in 0..stages.size {
    if failed_by_itself(stages, at) {
      result[at] == if stages[at].was_interrupted { Verdict.interrupted } else { Verdict.blamed }
    }
  }

  // A stage that died because its output was cut, or complained of that and gave up, isn't a cause.
  // Only what it left behind can be, at a stall.
  claim every at in 0..stages.size {
    if showed_broken_pipe(stages[at]) {
      result[at] is :reader_left | :lost_reader(_)
        or (result[at] == :left_input_blocked and stages[at].stance == :left_input_blocked)
    }
  }

  // Nor is a stage blamed for an ordinary error or a crash once its cut-off input had ended. If it
  // succeeded, it's marked as having passed the trouble on.
  claim every at in 1..stages.size { is_spared_if_choked(stages, result, at) }

  // A stage that had written, and gave up once a failure had cut its output, lost its reader.
  claim every at in 0..stages.size - 1 { is_spared_if_reader_failed(stages, result, at) }

  // A stalled stage is always named, and one that's waiting for its neighbor never is.
  claim every at, stage in stages {
    (if stage.stance is :stalled(_) { result[at] == :stalled })
      and (if waits_for_neighbor(stages, at) { not result[at].is_cause() })
  }

  var verdicts = follow_closed_pipes(stages)
  var trouble: Int? = none
  for at, stage in stages {
    // Revising a verdict never takes away the cause that another verdict names.
    invariant every other in 0..stages.size { is_borne_out(stages, verdicts, other) }
    invariant if trouble is some(cause) {
      0 <= cause < at
        and verdicts[cause].is_cause()
        and verdicts[at - 1] is not :lost_reader(_) | :waiting_for_reader(_)
        and every later in cause + 1..at {
          ran_out_of_input(stages[later]) and follows_by_input(verdicts[later], cause)
        }
    } else {
      at == 0
        or verdicts[at - 1] is :succeeded | :reader_left | :lost_reader(_) | :waiting_for_reader(_)
    }

    if trouble is some(cause) { verdicts[at] = judge_by_input(stage, verdicts[at], cause) }

    trouble = match verdicts[at] {
      :blamed | :stray_broken_pipe | :interrupted | :stalled | :left_input_blocked => at
      :passed_on(cause) | :choked(cause) | :waiting_for_input(cause) => cause
      :succeeded | :reader_left | :lost_reader(_) | :waiting_for_reader(_) => none
    }
  }

  verdicts
}

spec fn failed_at(stage: Observed) -> Duration {
  if stage.stance is :stalled(time) { time } else { stage.ended_at }
}

// Whether the stage `first` may be listed ahead of the stage `second`, if both are causes.
spec fn may_precede(stages: [Observed], verdicts: [Verdict], first: Int, second: Int) -> Bool {
  if not (0 <= first < stages.size == verdicts.size and 0 <= second < stages.size) { return false }
  is_first_at_fault = verdicts[first] is :blamed | :stalled
  if verdicts[second] is not :blamed | :stalled {
    return is_first_at_fault or stages[first].ended_at <= stages[second].ended_at
  }

  if not is_first_at_fault { return false }
  if stages[second].output == :never_cut {
    stalled_together =
      stages[first].stance is :stalled(_) and stages[first].stance == stages[second].stance
    return stages[first].output == :never_cut
      and failed_at(stages[first]) <= failed_at(stages[second])
      and (first >= second or not stalled_together)
  }

  stages[first].output == :never_cut or first >= second
}

// Returns the stages where trouble began. The first is the likely culprit, if any stage is blamed.
pub fn causes(stages: [Observed], verdicts: [Verdict]) -> List<Int> {
  require verdicts.size == stages.size
  claim every at in result { 0 <= at < verdicts.size and verdicts[at].is_cause() }
  claim every at, verdict in verdicts {
    if verdict.is_cause() { result.count_of(at) == 1 }
  }

  claim every later in 0..result.size {
    every earlier in 0..later {
      may_precede(stages, verdicts, result[earlier], result[later])
    }
  }

  // A stage whose output was cut is never ahead of a blamed stage further down the pipeline, since
  // that one may have taken its reader away.
  claim every later in 0..result.size {
    every earlier in 0..later {
      if stages[result[earlier]].output != :never_cut and result[earlier] < result[later] {
        verdicts[result[later]] is not :blamed | :stalled
      }
    }
  }

  var found = List<Int>()
  for at, verdict in verdicts {
    if verdict.is_cause() { found.push(at) }
  }

  found.sorted_by(at => rank(stages[at], verdicts[at], at))
}

// Lower ranks are listed first. A stage whose output was cut may have failed because of that, and
// can end before its reader does, so it's ranked by its place in the pipeline and not by time.
fn rank(stage: Observed, verdict: Verdict, at: Size) -> (Int, Duration, Int) {
  if verdict is not :blamed | :stalled { return (2, stage.ended_at, 0) }
  if stage.output is not :never_cut { return (1, 0s, -at) }
  if stage.stance is :stalled(time) { (0, time, -at) } else { (0, stage.ended_at, 0) }
}

// Returns the run's exit code, which is that of the first cause.
pub fn exit_code(stages: [Observed]) -> u8 {
  claim match causes(stages, diagnose(stages)).first() {
    some(cause) if diagnose(stages)[cause] is :stalled | :left_input_blocked => result == 124
    some(cause) => result == stages[cause].status.exit_code()
    none => result == 0
  }

  // If any stage is blamed, the run fails with a blamed or stalled stage's code, whatever else went
  // wrong.
  claim if diagnose(stages).has(:blamed) {
    result != 0 and any at in 0..stages.size {
      (diagnose(stages)[at] == :blamed and result == stages[at].status.exit_code())
        or (diagnose(stages)[at] == :stalled and result == 124)
    }
  }

  // A run only looks successful if each stage did succeed, or showed that its reader had gone.
  claim if result == 0 {
    every stage in stages { ended_well(stage) or showed_broken_pipe(stage) }
  }

  // A missing command or a kill fails the run, whatever the stage had said.
  claim if any stage in stages { was_missing_or_killed(stage) } { result != 0 }

  // So does a stall, which always has a cause.
  claim if any stage in stages { was_stuck(stage) } {
    result != 0 and not causes(stages, diagnose(stages)).is_empty()
  }

  // Readers that leave early don't fail a run, whether their writers die or complain.
  claim if every stage in stages {
    ended_well(stage) or (showed_broken_pipe(stage) and not was_stuck(stage))
  } {
    result == 0
  }

  verdicts = diagnose(stages)
  first = causes(stages, verdicts).first() else return 0
  if verdicts[first] is :stalled | :left_input_blocked { return stalled_code }
  stages[first].status.exit_code()
}

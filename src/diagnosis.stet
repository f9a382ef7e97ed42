// Decides which failures are causes, and which only follow from them. Trouble can travel in two
// ways: upstream as a closed or backed-up pipe, and downstream as an early end or a lack of input.
part diagnosis_terms, ranking

import ./status { Status, symptom }

// What the runner saw of one stage while it was running.
pub data Observed {
  status: Status,
  ended_at: Duration = 0s,
  was_given_end_of_input: Bool = false,
  output: Output = :never_cut,
  said_broken_pipe: Bool = false,  // in an error message, after its output was cut
  was_interrupted: Bool = false,   // It was still running when the runner was told to stop.
  writes_to_socket: Bool = false,  // Its reader can leave without the runner seeing that.
  stance: Stance = :finished,
}

// What a stage was doing when the run stalled. In a run that didn't, every stage is `finished`.
pub type Stance =
  | finished
  | left_input_blocked  // It had failed, but something that it left behind backed up its input.
  | waiting_for_reader
  | waiting_for_input
  | stalled(at: Duration)

// A stage's output is cut when its reader has gone, so that any further write fails.
pub type Output = never_cut | cut_before_writing | cut_after_writing

// A `cause` is the index of the stage where the trouble began.
pub type Verdict =
  | succeeded
  | reader_left              // It hit a broken pipe because its reader had all that it wanted.
  | passed_on(cause: Int)    // It succeeded, but its input was cut off.
  | choked(cause: Int)       // It failed once its cut-off input had ended.
  | lost_reader(cause: Int)  // It failed because a failure took its reader away.
  | blamed                   // No other stage explains its failure.
  | stray_broken_pipe        // It died of SIGPIPE with no cut seen, and its reader didn't fail.
  | interrupted
  | stalled
  | waiting_for_reader(cause: Int)
  | waiting_for_input(cause: Int)
  | left_input_blocked  // Its reader left on purpose, but what it left behind held up the run.

// Whether trouble began at this stage.
pub fn Verdict.is_cause(self) -> Bool {
  // The other claims use this, so it needs its own.
  claim result
    == (self is not :succeeded | :reader_left | :passed_on(_) | :choked(_) | :lost_reader(_)
      and self is not :waiting_for_reader(_) | :waiting_for_input(_))

  self is :blamed | :stray_broken_pipe | :interrupted | :stalled | :left_input_blocked
}

pub fn Verdict.cause(self) -> Int? {
  match self {
    :passed_on(cause) | :choked(cause) | :lost_reader(cause) => cause
    :waiting_for_reader(cause) | :waiting_for_input(cause) => cause
    :succeeded | :reader_left | :blamed | :stray_broken_pipe | :interrupted => none
    :stalled | :left_input_blocked => none
  }
}

// Such a stage counts as failed, however it then ended.
pub fn Observed.was_running_at_stall(self) -> Bool {
  @stance is not :finished | :left_input_blocked
}

fn Observed.has_succeeded(self) -> Bool { @status.is_success() and not @was_running_at_stall() }

fn Observed.hit_closed_output(self) -> Bool {
  if @output is :never_cut { return false }
  symptom(@status) is :broken_pipe or (@said_broken_pipe and symptom(@status) is :error | :crash)
}

// This evidence is weaker, so it can connect two failures, but never makes a run succeed.
fn Observed.may_have_hit_closed_output(self) -> Bool {
  @output is :cut_after_writing and symptom(@status) is :error
}

// Returns a verdict for each stage.
pub fn diagnose(stages: [Observed]) -> List<Verdict> {
  claim result.size == stages.size

  // A stage killed by a broken pipe is never blamed when its reader finished successfully.
  claim every at in 0..stages.size - 1 {
    if died_of_broken_pipe(stages[at]) and ended_well(stages[at + 1]) { result[at] != :blamed }
  }

  // Nor is it when its reader may have finished unseen.
  claim every at, stage in stages {
    if died_of_broken_pipe(stage) and stage.writes_to_socket { result[at] != :blamed }
  }

  // An allowed code is no failure, unless the stage was running at a stall.
  claim every at, stage in stages {
    if stage.status is :allowed(_) and ended_in_time(stage) {
      result[at] is :succeeded | :passed_on(_)
    }
  }

  // A stage is only tied to a cause by events on every link between them.
  claim every at in 0..stages.size { is_borne_out(stages, result, at) }

  // A writer in front of a reader that left on purpose is never tied to a failure beyond that
  // reader.
  claim every at in 0..stages.size {
    if result[at] is :lost_reader(cause) {
      every later in at + 1..min(cause + 1, stages.size) { not ended_well(stages[later]) }
    }
  }

  // A failure of a stage's own is never hidden, or put down to another stage.
  claim every at in 0..stages.size {
    if failed_by_itself(stages, at) {
      result[at] == if stages[at].was_interrupted { Verdict.interrupted } else { Verdict.blamed }
    }
  }

  // A stage that died because its output was cut, or complained of that and gave up, isn't a cause.
  // Only what it left behind can be, at a stall.
  claim every at in 0..stages.size {
    if showed_broken_pipe(stages[at]) {
      result[at] is :reader_left | :lost_reader(_)
        or (result[at] == :left_input_blocked and stages[at].stance == :left_input_blocked)
    }
  }

  // Nor is a stage blamed for an ordinary error or a crash once its cut-off input had ended. If it
  // succeeded, it's marked as having passed the trouble on.
  claim every at in 1..stages.size { is_spared_if_choked(stages, result, at) }

  // A stage that had written, and gave up once a failure had cut its output, lost its reader.
  claim every at in 0..stages.size - 1 { is_spared_if_reader_failed(stages, result, at) }

  // A stalled stage is always named, and one that's waiting for its neighbor never is.
  claim every at, stage in stages {
    (if stage.stance is :stalled(_) { result[at] == :stalled })
      and (if waits_for_neighbor(stages, at) { not result[at].is_cause() })
  }

  var verdicts = follow_closed_pipes(stages)
  var trouble: Int? = none
  for at, stage in stages {
    // Revising a verdict never takes away the cause that another verdict names.
    invariant every other in 0..stages.size { is_borne_out(stages, verdicts, other) }
    invariant if trouble is some(cause) {
      0 <= cause < at
        and verdicts[cause].is_cause()
        and verdicts[at - 1] is not :lost_reader(_) | :waiting_for_reader(_)
        and every later in cause + 1..at {
          ran_out_of_input(stages[later]) and follows_by_input(verdicts[later], cause)
        }
    } else {
      at == 0
        or verdicts[at - 1] is :succeeded | :reader_left | :lost_reader(_) | :waiting_for_reader(_)
    }

    if trouble is some(cause) { verdicts[at] = judge_by_input(stage, verdicts[at], cause) }

    trouble = match verdicts[at] {
      verdict if verdict.is_cause() => at
      :passed_on(cause) | :choked(cause) | :waiting_for_input(cause) => cause
      else => none
    }
  }

  verdicts
}

// Revises the verdict on a stage whose input was cut off or held up by the stage `cause`.
fn judge_by_input(stage: Observed, verdict: Verdict, cause: Int) -> Verdict {
  if stage.stance is :waiting_for_input { return :waiting_for_input(cause) }
  if not stage.was_given_end_of_input { return verdict }
  if verdict is :succeeded { return :passed_on(cause) }
  if verdict is :blamed and symptom(stage.status) is :error | :crash { return :choked(cause) }
  verdict
}

// Returns the verdicts as they stand before any trouble has been followed downstream.
fn follow_closed_pipes(stages: [Observed]) -> List<Verdict> {
  claim result.size == stages.size
  claim every at in 0..stages.size { is_borne_out(stages, result, at) }
  claim every at in 0..stages.size - 1 { is_spared_if_reader_failed(stages, result, at) }
  claim every verdict in result {
    verdict is not :passed_on(_) | :choked(_) | :waiting_for_input(_)
  }

  var verdicts = List.filled(stages.size, Verdict.succeeded)
  var trouble: Int? = none
  for at in reverse 0..stages.size {
    invariant if trouble is some(cause) {
      at <= cause < stages.size
        and not ended_well(stages[at])
        and verdicts[cause].is_cause()
        and (cause == at or reader_was_taken_by(stages, verdicts, at, cause))
    } else {
      at == stages.size or verdicts[at] is :succeeded | :reader_left
    }

    reader_succeeded = at + 1 < stages.size and stages[at + 1].has_succeeded()
    verdict = judge_by_reader(stages[at], reader_succeeded, trouble)
    verdicts[at] = verdict
    trouble = if verdict.is_cause() { at } else { verdict.cause() }
  }

  verdicts
}

// `reader_trouble` is the cause of the reader's failure, or none if it didn't really fail.
fn judge_by_reader(stage: Observed, reader_succeeded: Bool, reader_trouble: Int?) -> Verdict {
  if stage.stance is :waiting_for_reader and reader_trouble is some(cause) {
    return :waiting_for_reader(cause)
  }

  // `judge_by_input` revises this for a stage that's waiting for input.
  if stage.was_running_at_stall() { return :stalled }

  if symptom(stage.status) is :success { return :succeeded }
  if stage.hit_closed_output() {
    if reader_trouble is some(cause) { return :lost_reader(cause) }
    return if stage.stance is :left_input_blocked { :left_input_blocked } else { :reader_left }
  }

  if stage.was_interrupted { return :interrupted }
  if symptom(stage.status) is :broken_pipe and (reader_succeeded or stage.writes_to_socket) {
    return :stray_broken_pipe
  }

  if stage.may_have_hit_closed_output() and reader_trouble is some(cause) {
    return :lost_reader(cause)
  }

  :blamed
}

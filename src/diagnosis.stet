// Decides which failures are causes, and which only follow from them. Trouble can travel in two
// ways: upstream as a closed pipe, and downstream as an early end of input.
import ./status { Status, symptom }

// What the runner saw of one stage while it was running.
pub data Observed {
  status: Status,
  ended_at: Duration = 0s,
  was_given_end_of_input: Bool = false,
  output: Output = :never_cut,
  said_broken_pipe: Bool = false,  // in an error message, after its output was cut
  was_interrupted: Bool = false,   // It was still running when the runner was told to stop.
}

// A stage's output is cut when its reader has gone, so that any further write fails.
pub type Output = never_cut | cut_while_idle | cut_while_sending

// A `cause` is the index of the stage where the trouble began.
pub type Verdict =
  | succeeded
  | reader_left              // It hit a broken pipe because its reader had all that it wanted.
  | passed_on(cause: Int)    // It succeeded, but its input was cut off.
  | choked(cause: Int)       // It failed once its cut-off input had ended.
  | lost_reader(cause: Int)  // It failed because a failure took its reader away.
  | blamed                   // No other stage explains its failure.
  | stray_broken_pipe        // Some other pipe than its output broke, and its reader succeeded.
  | interrupted

// Whether trouble began at this stage.
pub fn Verdict.is_cause(self) -> Bool { self is :blamed | :stray_broken_pipe | :interrupted }

pub fn Verdict.cause(self) -> Int? {
  match self {
    :passed_on(cause) | :choked(cause) | :lost_reader(cause) => cause
    :succeeded | :reader_left | :blamed | :stray_broken_pipe | :interrupted => none
  }
}

fn Observed.hit_closed_output(self) -> Bool {
  if @output is :never_cut { return false }
  symptom(@status) is :broken_pipe or (@said_broken_pipe and symptom(@status) is :error | :crash)
}

// This evidence is weaker, so it can connect two failures, but never makes a run succeed.
fn Observed.may_have_hit_closed_output(self) -> Bool {
  @output is :cut_while_sending and symptom(@status) is :error
}

// `reader_trouble` is the cause of the reader's failure, or none if it didn't really fail.
fn judge_by_reader(stage: Observed, reader_succeeded: Bool, reader_trouble: Int?) -> Verdict {
  if symptom(stage.status) is :success { return :succeeded }
  if stage.hit_closed_output() {
    return if reader_trouble is some(cause) { :lost_reader(cause) } else { :reader_left }
  }

  if stage.was_interrupted { return :interrupted }
  if symptom(stage.status) is :broken_pipe and reader_succeeded { return :stray_broken_pipe }
  if stage.may_have_hit_closed_output() and reader_trouble is some(cause) {
    return :lost_reader(cause)
  }

  :blamed
}

// Revises the verdict on a stage whose input was cut off by the stage `cause`.
fn judge_by_cut_off_input(stage: Observed, verdict: Verdict, cause: Int) -> Verdict {
  if not stage.was_given_end_of_input { return verdict }
  if verdict is :succeeded { return :passed_on(cause) }
  if verdict is :blamed and symptom(stage.status) is :error | :crash { return :choked(cause) }
  verdict
}

fn follow_closed_pipes(stages: [Observed]) -> List<Verdict> {
  var verdicts = List.filled(stages.size, Verdict.succeeded)
  var trouble: Int? = none
  for at in reverse 0..stages.size {
    reader_succeeded = at + 1 < stages.size and stages[at + 1].status == :exited(0)
    verdict = judge_by_reader(stages[at], reader_succeeded, trouble)
    verdicts[at] = verdict
    trouble = if verdict.is_cause() { at } else { verdict.cause() }
  }

  verdicts
}

// Returns a verdict for each stage.
pub fn diagnose(stages: [Observed]) -> List<Verdict> {
  var verdicts = follow_closed_pipes(stages)
  var trouble: Int? = none
  for at, stage in stages {
    if trouble is some(cause) {
      verdicts[at] = judge_by_cut_off_input(stage, verdicts[at], cause)
    }

    trouble = match verdicts[at] {
      :blamed | :stray_broken_pipe | :interrupted => at
      :passed_on(cause) | :choked(cause) => cause
      :succeeded | :reader_left | :lost_reader(_) => none
    }
  }

  verdicts
}

// Returns the stages where trouble began: those that are blamed, and then the others, each in the
// order in which they ended. So the first is the likely culprit, if any stage is blamed.
pub fn causes(stages: [Observed], verdicts: [Verdict]) -> List<Int> {
  require verdicts.size == stages.size

  var found = List<Int>()
  for at, verdict in verdicts {
    if verdict.is_cause() { found.push(at) }
  }

  found.sorted_by(at => (verdicts[at] != :blamed, stages[at].ended_at))
}

// Returns the run's exit code, which is that of the first cause.
pub fn exit_code(stages: [Observed]) -> u8 {
  first = causes(stages, diagnose(stages)).first() else return 0
  stages[first].status.exit_code()
}

// How the links stood when a run stalled, and what that says about each stage.
import ./diagnosis { Observed, Stance }
import ./status { Status }
import ./traffic { Flow, Gauge }

// Nothing had moved for `quiet`. `links[n]` leads from stage n to stage n + 1.
pub data Stall { quiet: Duration, links: List<Gauge> }

// The first stage has no input link.
pub fn Stall.input(self, stage: Int) -> Flow? {
  if stage > 0 { @links.get(stage - 1)?.flow } else { none }
}

spec fn has_flow(stall: Stall, link: Int, flow: Flow) -> Bool {
  0 <= link < stall.links.size and stall.links[link].flow == flow
}

spec fn counts_as_running(stall: Stall, stage: Int, ending: Status?) -> Bool {
  holds_input = has_flow(stall, stage - 1, :open) or has_flow(stall, stage - 1, :backed_up)
  holds_output = has_flow(stall, stage, :open)
    or (has_flow(stall, stage, :backed_up) and stall.links[stage].has_writer)
  ending is none or (ending is some(:exited(0) | :allowed(_)) and (holds_input or holds_output))
}

// `ending` is none if the stage's shell was still there at the stall, which came `at` that time.
pub fn Stall.stance(self, stage: Int, ending: Status?, at: Duration) -> Stance {
  claim result
    == if not counts_as_running(self, stage, ending) {
      if has_flow(self, stage - 1, :backed_up) {
        Stance.left_input_blocked
      } else {
        Stance.finished
      }
    } else if has_flow(self, stage, :backed_up) {
      Stance.waiting_for_reader
    } else if has_flow(self, stage - 1, :open) {
      Stance.waiting_for_input
    } else {
      Stance.stalled(at)
    }

  input = @input(stage)
  if ending is some(status) and not status.is_success() {
    return if input is some(:backed_up) { :left_input_blocked } else { :finished }
  }

  output = @links.get(stage)
  holds_output =
    output is some(link) and (link.flow is :open or (link.flow is :backed_up and link.has_writer))
  is_running = ending is none or holds_output or input is some(:open | :backed_up)
  if not is_running { return :finished }
  if output?.flow is some(:backed_up) { return :waiting_for_reader }
  if input is some(:open) { :waiting_for_input } else { :stalled(at) }
}

// Whether each stage was judged by this stall, given how it had ended by then. A link that's still
// open can't have been cut.
spec fn were_judged(stages: [Observed], stall: Stall, endings: [Status?], time: Duration) -> Bool {
  stages.size == endings.size == stall.links.size + 1 and every at, stage in stages {
    stage.stance == stall.stance(at, endings[at], time)
      and (endings[at] is none or endings[at] == stage.status)
      and (stage.output == :never_cut or not has_flow(stall, at, :open))
  }
}

pub proof fn stall_has_cause(stages: [Observed], stall: Stall, endings: [Status?], time: Duration) {
  require were_judged(stages, stall, endings, time)

  // A waiting stage is never a cause.
  claim every at, stage in stages {
    if stage.stance is :waiting_for_reader | :waiting_for_input {
      not diagnosis.diagnose(stages)[at].is_cause()
    }
  }

  // If any stage or link was unfinished, the run fails and has a cause.
  claim if any at in 0..stages.size {
    endings[at] is none or has_flow(stall, at, :open) or has_flow(stall, at, :backed_up)
  } {
    diagnosis.exit_code(stages) != 0
      and not diagnosis.causes(stages, diagnosis.diagnose(stages)).is_empty()
  }
}

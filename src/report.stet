// Words a diagnosis for the person on call. Stages are numbered from 1 here.
import system
import unicode
import ./diagnosis { Observed, Verdict }
import ./excerpt
import ./run { Run }
import ./stall { Stall }
import ./status
import ./timeline { Event, StageEvent }
import ./traffic { Flow }

const short_command_chars = 40

type Report { run: read Run, stages: List<Observed>, verdicts: List<Verdict>, stall: Stall? }

// Returns a section for each cause, starting with the likely culprit, and then lists the stages.
pub fn render(run: Run) -> Text {
  stages = run.stages()
  verdicts = diagnosis.diagnose(stages)
  causes = diagnosis.causes(stages, verdicts)
  report = Report { run, stages, verdicts, stall: timeline.find_stall(run.entries) }

  var sections: List<Text> = [report.headline(causes.first())]
  for rank, cause in causes {
    sections.push(report.cause_section(cause, is_first: rank == 0))
  }

  sections.push(report.stage_table())
  sections.join("\n")
}

// Lists every event, in the order in which the runner saw them.
pub fn render_events(run: Run) -> Text {
  rows: List<List<Text>> =
    run.entries.map(entry => [seconds(entry.at), describe_event(entry.event)])
  "Events:\n" + unicode.format_table(rows, [:right])
}

fn describe_event(event: Event) -> Text {
  match event {
    :stage(at, happened) => "stage {at + 1} {describe_stage_event(happened)}"
    :interrupted(signal) => "the runner received {status.signal_name(signal.number)}"
    :stalled(_) => "the pipeline stalled"
  }
}

fn describe_stage_event(event: StageEvent) -> Text {
  match event {
    :started(pid) => "started as process {pid}"
    :given_socket => "was given a socket as its output"
    :closed_output => "closed its output"
    :given_end_of_input => "was given the end of its input"
    :closed_input => "closed its input"
    :output_cut(:some_undelivered) => "had its output cut, with data still to deliver"
    :output_cut(:nothing | :all_delivered) => "had its output cut"
    :link_abandoned => "had its output link closed, since a daemon was holding it open"
    :said_broken_pipe => "complained of a broken pipe"
    :stopped(signal) => "was stopped by {status.signal_name(signal)}"
    :ended(ending) => ending.describe()
  }
}

fn Report.headline(self, first_cause: Int?) -> Text {
  if @stall is none and timeline.interruption(@run.entries) is some(signal) {
    return "whichstage: the pipeline was interrupted by {status.signal_name(signal.number)}.\n"
  }

  first = first_cause else return "whichstage: the pipeline succeeded.\n"
  if @verdicts[first] is :blamed {
    return "whichstage: the pipeline failed at stage {first + 1}.\n"
  }

  if @verdicts[first] is :stalled | :left_input_blocked {
    return "whichstage: the pipeline stalled at stage {first + 1}.\n"
  }

  "whichstage: the pipeline didn't finish, but no stage is to blame.\n"
}

fn Report.cause_section(self, at: Int, is_first: Bool) -> Text {
  title = match @verdicts[at] {
    :blamed | :stalled if is_first => "Likely culprit"
    :blamed | :stalled => "Separate failure, which nothing connects to the above"
    :stray_broken_pipe => "Unexplained broken pipe"
    :interrupted => "Interrupted"
    :left_input_blocked => "Left something behind that held up the pipeline"
    else => panic("only a cause has a section")
  }

  stage = @stages[at]
  var section = "{title}: stage {at + 1} ({@command(at)})\n"
  section.add("  It {stage.status.describe()} after {seconds(stage.ended_at)}.\n")
  if @verdicts[at] is :stalled | :left_input_blocked and @stall is some(found) {
    section.add("  Nothing had moved for {seconds(found.quiet)} when the run stalled.\n")
    if found.input(at) is some(flow) { section.add("  {describe_stalled_input(flow)}\n") }
    if stage.stance is :stalled(time) and stage.ended_at < time {
      section.add("  Something that it left behind was holding one of its links open.\n")
    }
  } else if caveat(stage) is some(sentence) {
    section.add("  {sentence}\n")
  }

  section + @messages(at) + @input(at) + @consequences(at)
}

table describe_stalled_input(flow: Flow) -> Str {
  :backed_up        => "It wasn't taking its input."
  :cut              => "It wasn't taking its input, which it had closed."
  :ended            => "Its input had ended."
  :open or :closing => "Its input was still open."
}

// Points out what the diagnosis had to leave open.
fn caveat(stage: Observed) -> Str? {
  symptom = status.symptom(stage.status)
  if symptom is :broken_pipe and stage.writes_to_socket {
    "Its output is a socket, so the runner can't tell whether its reader had left."
  } else if symptom is :broken_pipe {
    "Its output hadn't been cut, so the pipe that broke was some other one."
  } else if symptom is :error and stage.output is not :never_cut {
    "Its reader had already gone, but nothing shows that this is why."
  } else {
    none
  }
}

fn Report.messages(self, at: Int) -> Text {
  lines = @last_messages(at)
  if lines.is_empty() { return "  It printed no error messages.\n" }
  block("Its last error messages:", lines)
}

// A stalled or waiting stage's cleanup is left out, since it could bury what the stage was doing.
fn Report.last_messages(self, at: Int) -> List<Text> {
  if @stages[at].was_running_at_stall() and @run.errors[at].at_stall is some(heard) {
    return excerpt.last_messages(heard)
  }

  excerpt.last_messages(@run.errors[at].in_all)
}

fn Report.input(self, at: Int) -> Text {
  if at == 0 { return "" }  // The first stage's input doesn't pass through the runner.

  sent = @run.links[at - 1]
  if sent.total == 0 { return "  It was sent no data.\n" }
  block("The last data it was sent, of {byte_count(sent.total)}:", excerpt.last_data(sent))
}

// Follows the chain outward from the cause, first downstream and then upstream.
fn Report.consequences(self, cause: Int) -> Text {
  var lines = List<Text>()
  for at in cause + 1..@stages.size { lines.append(@consequence(at, cause)) }
  for at in reverse 0..cause { lines.append(@consequence(at, cause)) }
  if lines.is_empty() { "" } else { block("What followed from it:", lines) }
}

// The stage's last message is shown too, so that a reader can check the connection.
fn Report.consequence(self, at: Int, cause: Int) -> List<Text> {
  if @verdicts[at].cause() != cause { return [] }

  ending = @stages[at].status.describe()
  effect = match @verdicts[at] {
    :passed_on(_) => "succeeded, but on cut-off input from stage {at}"
    :choked(_) => "{ending} on cut-off input from stage {at}"
    :lost_reader(_) => "{ending} after losing its reader, stage {at + 2}"
    :waiting_for_input(_) => "was waiting for input from stage {at}"
    :waiting_for_reader(_) => "was waiting for its reader, stage {at + 2}"
    else => panic("no other verdict has a cause")
  }

  var lines: List<Text> = ["Stage {at + 1} ({@short_command(at)}) {effect}."]
  if @last_messages(at).last() is some(message) { lines.push("  {message}") }
  lines
}

fn Report.stage_table(self) -> Text {
  var rows: List<List<Text>> = [["Stage", "Command", "Ending", "Verdict", "Bytes to next"]]
  for at, stage in @stages {
    passed = if @run.links.get(at) is some(link) { link.total.with_commas() } else { "-" }
    remark = if stage.status is :allowed(_) { " (allowed)" } else { "" }
    rows.push([
      "{at + 1}",
      @short_command(at),
      stage.status.describe() + remark,
      label(@verdicts[at]),
      passed,
    ])
  }

  unicode.format_table(rows, [:left, :left, :left, :left, :right])
}

table label(verdict: Verdict) -> Str {
  :succeeded             => "ok"
  :reader_left           => "ok, reader left early"
  :passed_on(_)          => "input cut off"
  :choked(_)             => "choked on cut-off input"
  :lost_reader(_)        => "lost its reader"
  :blamed                => "FAILED"
  :stray_broken_pipe     => "unexplained"
  :interrupted           => "interrupted"
  :stalled               => "STALLED"
  :waiting_for_reader(_) => "waiting for its reader"
  :waiting_for_input(_)  => "waiting for input"
  :left_input_blocked    => "left its input blocked"
}

fn Report.command(self, at: Int) -> Text {
  excerpt.escape(system.raw_name_bytes(@run.commands[at].words().list().join(" ")))
}

fn Report.short_command(self, at: Int) -> Text {
  command = @command(at)
  if command.char_count() <= short_command_chars { return command }
  "{command.first_chars(short_command_chars - 3)}..."
}

fn block(heading: Str, lines: [Text]) -> Text {
  "  {heading}\n" + lines.map(line => "    {line}\n").join("")
}

fn byte_count(count: Int) -> Text {
  if count == 1 { "1 byte" } else { "{count.with_commas()} bytes" }
}

fn seconds(time: Duration) -> Text { "{time.float_seconds().to_fixed(3)}s" }

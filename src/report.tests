import ./error_stream { Messages }
import ./tail { Tail }
import ./timeline { Entry, StageEvent }
import ./traffic { Gauge }

fn tail_of(text: Str) -> Tail {
  var stream = Tail.new()
  stream.add(text)
  stream
}

fn messages_of(text: Str) -> Messages { Messages { in_all: tail_of(text) } }

// The events are a millisecond apart.
fn run_of(commands: [Text], links: [Text], errors: [Text], events: [(Int, StageEvent)]) -> Run {
  var entries = List<Entry>()
  for at, (stage, event) in events {
    entries.push(Entry { at: at * 1ms, event: :stage(stage, event) })
  }

  Run {
    commands,
    links: links.map(text => tail_of(text)),
    errors: errors.map(text => messages_of(text)),
    entries,
  }
}

test "a report has the culprit, its chain, and each separate failure" {
  run = run_of(
    ["dump", "parse", "sort", "load", "notify"],
    ["a,1\nb,", "a\n", "a\n", ""],
    ["", "line 2: no number\n", "", "starting\ntoo few rows\n", ""],
    [
      (1, :ended(:exited(2))),
      (0, :output_cut(:some_undelivered)),
      (0, :ended(:killed(13))),
      (2, :given_end_of_input),
      (2, :ended(:exited(0))),
      (4, :ended(:killed(9))),
      (3, :given_end_of_input),
      (3, :ended(:exited(1))),
    ],
  )

  expect render(run) == """
    whichstage: the pipeline failed at stage 2.

    Likely culprit: stage 2 (parse)
      It exited with 2 after 0.000s.
      Its last error messages:
        | line 2: no number
      The last data it was sent, of 6 bytes:
        | a,1
        | b,
        (no newline at the end)
      What followed from it:
        Stage 3 (sort) succeeded, but on cut-off input from stage 2.
        Stage 4 (load) exited with 1 on cut-off input from stage 3.
          | too few rows
        Stage 1 (dump) was killed by SIGPIPE after losing its reader, stage 2.

    Separate failure, which nothing connects to the above: stage 5 (notify)
      It was killed by SIGKILL after 0.005s.
      It printed no error messages.
      It was sent no data.

    Stage  Command  Ending                 Verdict                  Bytes to next
    1      dump     was killed by SIGPIPE  lost its reader                      6
    2      parse    exited with 2          FAILED                               2
    3      sort     exited with 0          input cut off                        2
    4      load     exited with 1          choked on cut-off input              0
    5      notify   was killed by SIGKILL  FAILED                               -

    """
}

test "the events are listed in order" {
  run = run_of(
    ["a", "b"],
    [""],
    ["", ""],
    [(1, :closed_input), (0, :output_cut(:some_undelivered)), (0, :ended(:killed(13)))],
  )
  expect render_events(run) == """
    Events:
    0.000s  stage 2 closed its input
    0.001s  stage 1 had its output cut, with data still to deliver
    0.002s  stage 1 was killed by SIGPIPE

    """
}

test "a stray broken pipe is reported without a culprit" {
  report = render(
    run_of(["dump", "gzip"], [""], ["", ""], [(0, :ended(:killed(13))), (1, :ended(:exited(0)))])
  )
  expect report.contains("no stage is to blame")
  expect report.contains("Unexplained broken pipe: stage 1 (dump)")
  expect not report.contains("culprit")
}

test "a long command of several lines is shortened to fit the table" {
  report = render(run_of(["one\n  " + "x".repeat(99)], [], [""], [(0, :ended(:exited(0)))]))
  expect report.contains("1      one {"x".repeat(33)}...  exited with 0  ok")
}

test "any run can be reported" (first: Observed, second: Observed, third: Observed, text: Text) {
  var events = List<(Int, StageEvent)>()
  for at, stage in [first, second, third] {
    if stage.was_given_end_of_input { events.push((at, :given_end_of_input)) }
    match stage.output {
      :never_cut => {}
      :cut_before_writing => events.push((at, :output_cut(:nothing)))
      :cut_after_writing => events.push((at, :output_cut(:some_undelivered)))
    }

    if stage.said_broken_pipe { events.push((at, :said_broken_pipe)) }
    events.push((at, :ended(stage.status)))
  }

  run = run_of([text, text, text], [text, text], [text, text, text], events)
  expect render(run).starts_with("whichstage: the pipeline succeeded")
    == (diagnosis.exit_code(run.stages()) == 0)
}

// Between them, and with an interruption, these lead to every verdict of a run that didn't stall.
const histories: List<List<StageEvent>> = [
  [:ended(:exited(0))],
  [:given_end_of_input, :ended(:exited(0))],
  [:ended(:exited(3))],
  [:given_end_of_input, :ended(:exited(4))],
  [:output_cut(:nothing), :ended(:exited(5))],
  [:output_cut(:some_undelivered), :ended(:killed(13))],
  [:ended(:killed(13))],
]

// The stages end from last to first, so that the order of the causes isn't that of the pipeline.
// An interruption comes just before the first stage ends.
fn run_with(chosen: [List<StageEvent>], is_interrupted: Bool) -> Run {
  var entries = List<Entry>()
  for stage, events in reverse chosen {
    at = (3 - stage) * 1s
    if is_interrupted and stage == 0 { entries.push(Entry { at, event: :interrupted(:term) }) }
    for event in events { entries.push(Entry { at, event: :stage(stage, event) }) }
  }

  Run {
    commands: ["c1", "c2", "c3"],
    links: [tail_of("to 2\n"), tail_of("for 3\n")],
    errors: [messages_of("from 1\n"), messages_of("from 2\n"), messages_of("from 3\n")],
    entries,
  }
}

test "the histories lead to each of those verdicts" {
  var labels = Set<Text>()
  for first in histories {
    for second in histories {
      for is_interrupted in [false, true] {
        stages = run_with([first, second, histories[0]], is_interrupted).stages()
        for verdict in diagnosis.diagnose(stages) { labels.add(label(verdict)) }
      }
    }
  }

  expect labels.keys().sorted() == [
    "FAILED",
    "choked on cut-off input",
    "input cut off",
    "interrupted",
    "lost its reader",
    "ok",
    "ok, reader left early",
    "unexplained",
  ]
}

test "each cause has its own section, in order, with just its own evidence and consequences" {
  run = run_with([each(histories), each(histories), each(histories)], each(false, true))
  verdicts = diagnosis.diagnose(run.stages())
  causes = diagnosis.causes(run.stages(), verdicts)
  sections = render(run).split_text("\n\n").list()
  expect sections.size == causes.size + 2

  for rank, cause in causes {
    title = match verdicts[cause] {
      :blamed => if rank == 0 { "Likely culprit" } else { "Separate failure" }
      :interrupted => "Interrupted"
      else => "Unexplained broken pipe"
    }

    section = sections[rank + 1]
    expect section.starts_with(title)
    expect section.lines()[0].ends_with(": stage {cause + 1} (c{cause + 1})")
    expect section.contains("Its last error messages:\n    | from {cause + 1}")
    expect section.contains("of 5 bytes:\n    | to 2") == (cause == 1)
    expect section.contains("of 6 bytes:\n    | for 3") == (cause == 2)
    for at, verdict in verdicts {
      follows =
        verdict is :passed_on(origin) | :choked(origin) | :lost_reader(origin) and origin == cause
      expect section.count("Stage {at + 1} (c{at + 1})") == if follows { 1 } else { 0 }
    }
  }
}

test "the headline and the table agree with the diagnosis and the links" {
  is_interrupted = each(false, true)
  run = run_with([each(histories), each(histories), each(histories)], is_interrupted)
  verdicts = diagnosis.diagnose(run.stages())
  lines = render(run).lines()

  news = match diagnosis.causes(run.stages(), verdicts).first() {
    _ if is_interrupted => "was interrupted by SIGTERM"
    none => "succeeded"
    some(cause) if verdicts.has(:blamed) => "failed at stage {cause + 1}"
    some(_) => "didn't finish, but no stage is to blame"
  }

  expect lines[0] == "whichstage: the pipeline {news}."
  for at, row in lines.last_items(3) {
    expect row.starts_with("{at + 1} ") and row.ends_with([" 5", " 6", " -"][at])
    expect row.contains("FAILED") == (verdicts[at] == :blamed)
    expect row.contains(" ok") == (verdicts[at] is :succeeded | :reader_left)
  }
}

// Each stage is running at the stall, and then has one of the `endings`.
fn stalled_run(flows: [Flow], endings: [status.Status]) -> Run {
  found = Stall { quiet: 1.5s, links: flows.map(flow => Gauge { flow }) }
  var entries: List<Entry> = [Entry { at: 2s, event: :stalled(found) }]
  for stage, ending in endings {
    entries.push(Entry { at: 3s, event: :stage(stage, :ended(ending)) })
  }

  Run {
    commands: List.filled_by(endings.size, stage => "c{stage + 1}"),
    links: flows.map(_ => tail_of("row\n")),
    errors: List.filled_by(endings.size, stage => messages_of("from {stage + 1}\n")),
    entries,
  }
}

test "a stall is reported beside the real endings, even if an interruption follows" {
  var run = stalled_run([:backed_up, :open], [:killed(15), :killed(13), :exited(0)])
  if each(false, true) {
    run.entries.insert(1, Entry { at: 2s, event: :interrupted(:term) })
  }

  expect render_events(run).contains("2.000s  the pipeline stalled\n")
  expect render(run) == """
    whichstage: the pipeline stalled at stage 2.

    Likely culprit: stage 2 (c2)
      It was killed by SIGPIPE after 3.000s.
      Nothing had moved for 1.500s when the run stalled.
      It wasn't taking its input.
      Its last error messages:
        | from 2
      The last data it was sent, of 4 bytes:
        | row
      What followed from it:
        Stage 3 (c3) was waiting for input from stage 2.
          | from 3
        Stage 1 (c1) was waiting for its reader, stage 2.
          | from 1

    Stage  Command  Ending                 Verdict                 Bytes to next
    1      c1       was killed by SIGTERM  waiting for its reader              4
    2      c2       was killed by SIGPIPE  STALLED                             4
    3      c3       exited with 0          waiting for input                   -

    """
}

test "a stalled stage's section says what had become of its input" {
  (flow, sentence) = each((Flow.ended, "Its input had ended."), (Flow.cut, "which it had closed."))
  sections = render(stalled_run([flow], [:exited(0), :exited(0)])).split_text("\n\n").list()
  expect sections[1].starts_with("Likely culprit: stage 2") and sections[1].contains(sentence)
  expect sections[2].starts_with("Separate failure") and not sections[2].contains("input")
}

test "an allowed code is marked in the table, but not among the events" {
  events: List<(Int, StageEvent)> = [(0, :ended(:allowed(1))), (1, :ended(:exited(0)))]
  run = run_of(["grep", "wc"], [""], ["", ""], events)
  expect render_events(run).contains("stage 1 exited with 1\n")
  expect render(run) == """
    whichstage: the pipeline succeeded.

    Stage  Command  Ending                   Verdict  Bytes to next
    1      grep     exited with 1 (allowed)  ok                   0
    2      wc       exited with 0            ok                   -

    """
}

test "an allowed code doesn't undo a stall" {
  report = render(stalled_run([:open], [:allowed(1), :allowed(2)]))
  expect report.starts_with("whichstage: the pipeline stalled at stage 1.")
  expect report.contains("It exited with 1 after 3.000s.")
  expect report.contains("exited with 1 (allowed)  STALLED")
  expect report.contains("exited with 2 (allowed)  waiting for input")
}

// Starts a pipeline's stages, and watches them until they have all ended.
import exec { Child, Exec, Start }
import net { ConnId }
import sockets { Sockets }
import system
import tasks
import unix { Process }
import ./allowance { Allowance }
import ./backlog { Backlog }
import ./census { Census }
import ./daemons { Undecided }
import ./departures { Departures }
import ./error_stream { ErrorStream, Messages }
import ./interruption
import ./journal { Journal, Recorder, record }
import ./link { Link }
import ./processes { OpenFile }
import ./resumer
import ./run { Run }
import ./stall { Stall }
import ./status { Status }
import ./tail { Tail }
import ./told { Told }
import ./traffic { Meter, Traffic }
import ./watchdog { Limit }

pub type NotStarted { pub stage: Int, pub reason: system.FsError }

// Only the last stage has an `outside_output`, which is the runner's own.
type Stage { index: Int, child: Child, outside_output: ConnId? }

// Each of `commands` is a shell line. If one can't be started, those before it are killed. Unless
// `is_quiet`, the stages' error messages are passed on as they come. Without a `stall_limit`, no
// run stalls.
pub fn run_pipeline(
  commands: [Text],
  is_quiet: Bool,
  stall_limit: Limit?,
  allowances: [Allowance],
) -> Run {
  // A code is recorded as allowed for the stage that it was given for, and for no other.
  claim before record(stage, event) {
    match event {
      :ended(:allowed(code)) => allowance.was_given(allowances, stage, code)
      :ended(:exited(code)) => not allowance.was_given(allowances, stage, code)
      else => true
    }
  }

  with Journal = Recorder.new(),
      Traffic = Meter.new(commands.size - 1),
      Backlog = backlog.Unheard.new(),
      Census = census.Findings.new(),
      Told = told.Register.new(),
      Undecided = daemons.Pending.new(),
      Departures = departures.Board.new() {
    // `listen` comes first, so that it runs in main's task.
    (_, (links, errors)) =
      tasks.all(interruption.listen, () => run_stages(commands, is_quiet, stall_limit, allowances))
    Run { commands, links, errors, entries: Journal.entries() }
  }
}

// Returns what each link carried, and what each stage wrote to its standard error.
fn run_stages(
  commands: [Text],
  is_quiet: Bool,
  stall_limit: Limit?,
  allowances: [Allowance],
) -> (List<Tail>, List<Messages>) {
  journal.await_phase(:running)  // No stage starts until signals are being caught.

  echo = if is_quiet { none } else { own_stream(:error) }
  inherited = processes.open_files(Process.pid())
  var stages = List<Stage>()
  for index, command in commands { stages.push(start_stage(index, commands.size, command)) }

  // The runner has one end of each link's pipes and of each standard error, and has closed none
  // yet.
  pipes = processes.open_files(Process.pid()).difference(inherited)

  streams = tasks.cancel_when(
    () => tasks.all(
      () => see_through(stages, pipes, stall_limit, allowances),
      () => watch_errors(stages, echo),
    ),
    resumer.keep_resuming,
  )

  Journal.enter(:drained)
  streams
}

// The pipeline's two ends are the runner's own streams, so a file or a terminal stays one.
fn start_stage(index: Int, stage_count: Int, command: Str) -> Stage {
  is_last = index == stage_count - 1
  outside_output = if is_last { own_stream(:output) } else { none }
  options = Start {
    input: if index == 0 { :inherit } else { :pipe },
    output: if is_last { :inherit } else { :pipe },
    error: :pipe,
    group: :inherit,
    passes_inherited_fds: true,
  }

  child = match exec.start(exec.any_program("/bin/sh", ["-c", "--", command]), options) {
    :started(started) => started
    :not_runnable => fail NotStarted { stage: index, reason: :invalid }
    :failed(reason) => fail NotStarted { stage: index, reason }
  }

  // Reaping would close the stage's input, which a process that it left behind may be reading.
  Exec.defer_reaping(child, true)
  record(index, :started(Exec.pid(child)))
  if outside_output is some(conn) and is_socket(conn) { record(index, :given_socket) }
  Stage { index, child, outside_output }
}

// Returns none if the stream is closed, or can't be written.
fn own_stream(stream: exec.Stream) -> ConnId? {
  if Exec.standard_stream(stream) is :ok(conn) { conn } else { none }
}

fn is_socket(conn: ConnId) -> Bool { Sockets.get_option(conn, :send_buffer) is :ok(_) }

fn Stage.pipe(self, stream: exec.Stream) -> ConnId {
  Exec.stream(@child, stream) else panic("the stage was started with this pipe")
}

// Returns what each link carried, once every stage has ended and every link has closed.
fn see_through(
  stages: [Stage],
  pipes: Set<OpenFile>,
  stall_limit: Limit?,
  allowances: [Allowance],
) -> List<Tail> {
  (links, _) = tasks.cancel_when(
    () => tasks.all(() => relay_links(stages), () => await_exits(stages, allowances)),
    () => {
      _ = tasks.all(
        () => interruption.forward_to(stages.map(stage => stage.child.id()), pipes),
        () => if stall_limit is some(limit) { watch_for_stall(stages, limit) },
      )
      _ = tasks.sleep(forever)  // Returning would cancel the watch on the stages.
    },
  )

  Journal.enter(:over)
  links
}

fn watch_for_stall(stages: [Stage], limit: Limit) {
  if not watchdog.await_stall(limit) { return }

  // Nothing here waits, so it's all as of one moment.
  for stage in stages {
    // A stage that has failed may have an unread complaint, which its watcher still has to judge.
    if Journal.has_failed(stage.index) { continue }
    link.notice_outside_cut(stage.index, stage.outside_output)
    error_stream.mark_stall(stage.index, stage.pipe(:error))
  }

  Journal.add(Clock.monotonic(), :stalled(Stall { quiet: limit.time, links: Traffic.gauges() }))
  Journal.enter(:stalled)
}

fn watch_errors(stages: [Stage], echo: ConnId?) -> List<Messages> {
  tasks.map_index(stages.size, index => stages[index].error_stream(echo).watch())
}

fn Stage.error_stream(self, echo: ConnId?) -> ErrorStream {
  ErrorStream { stage: @index, source: @pipe(:error), echo, outside_output: @outside_output }
}

fn relay_links(stages: [Stage]) -> List<Tail> {
  tasks.map_index(stages.size - 1, writer => {
    Link {
      writer,
      source: stages[writer].pipe(:output),
      errors: stages[writer].pipe(:error),
      sink: stages[writer + 1].pipe(:input),
    }.relay()
  })
}

fn await_exits(stages: [Stage], allowances: [Allowance]) {
  tasks.each_index(stages.size, index => stages[index].await_exit(allowances))
}

fn Stage.await_exit(self, allowances: [Allowance]) {
  // The stage's exit is recorded, with the status that the system gave.
  claim any record(stage, event) returned _ { stage == @index and event is :ended(_) }
  claim before record(stage, event) {
    stage == @index and match event {
      :ended(:exited(code)) => last Exec.wait returned :exited(given) and given == code
      :ended(:allowed(code)) => last Exec.wait returned :exited(given) and given == code
      :ended(:killed(signal)) => last Exec.wait returned :killed(given) and given == signal
      else => true
    }
  }

  // Failures are ranked by when they're recorded, so nothing may hold that up.
  claim never uses Net except [Net.peek]
  claim never uses tasks except [record]

  loop {
    match Exec.wait(@child) {
      :exited(code) => return @record_end(allowance.exit_status(allowances, @index, u8(code)))
      :killed(signal) => return @record_end(:killed(signal))
      :stopped(19) if Journal.must_stop() => {}  // The runner paused it.
      :stopped(signal) => record(@index, :stopped(signal))
      :closed | :timed_out | :canceled | :malformed =>
        panic("nothing else waits for a stage, or cancels this wait")
    }
  }
}

fn Stage.record_end(self, status: Status) {
  // This goes for an allowed code too, so that `--ok` takes nothing out of the events.
  if status != :exited(0) { link.notice_outside_cut(@index, @outside_output) }
  record(@index, :ended(status))
  Traffic.note_exit()
}

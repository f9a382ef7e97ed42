// Starts a pipeline's stages, and watches them until they have all ended.
import exec { Child, Exec, Start }
import net { ConnId }
import system
import tasks
import ./error_stream { ErrorStream }
import ./journal { Journal, Recorder, record }
import ./link { Link }
import ./run { Run }
import ./tail { Tail }

pub type NotStarted { pub stage: Int, pub reason: system.FsError }

// Each of `commands` is a shell line. If one can't be started, those before it are killed. The
// stages' error messages are passed on to `echo`.
pub fn run_pipeline(commands: [Text], echo: ConnId?) -> Run {
  with Journal = Recorder.new() {
    var children = List<Child>()
    for index, command in commands { children.push(start_stage(index, commands.size, command)) }

    (links, errors) = tasks.all(() => see_through(children), () => watch_errors(children, echo))
    Run { commands, links, errors, entries: Journal.entries() }
  }
}

// The pipeline's two ends are the runner's own streams, so a file or a terminal stays one.
fn start_stage(index: Int, stage_count: Int, command: Str) -> Child {
  options = Start {
    input: if index == 0 { :inherit } else { :pipe },
    output: if index == stage_count - 1 { :inherit } else { :pipe },
    error: :pipe,
    group: :inherit,
    passes_inherited_fds: true,
  }

  child = match exec.start(exec.any_program("/bin/sh", ["-c", "--", command]), options) {
    :started(started) => started
    :not_runnable => fail NotStarted { stage: index, reason: :invalid }
    :failed(reason) => fail NotStarted { stage: index, reason }
  }

  // Reaping would close the stage's input, which a process that it left behind may be reading.
  Exec.defer_reaping(child, true)
  record(index, :started(Exec.pid(child)))
  child
}

fn pipe_of(child: Child, stream: exec.Stream) -> ConnId {
  Exec.stream(child, stream) else panic("the stage was started with this pipe")
}

// Returns what each link carried, once every stage has ended and every link has closed.
fn see_through(children: [Child]) -> List<Tail> {
  (links, _) = tasks.all(() => relay_links(children), () => await_exits(children))
  Journal.finish()
  links
}

fn watch_errors(children: [Child], echo: ConnId?) -> List<Tail> {
  tasks.map_index(children.size, stage => {
    ErrorStream { stage, source: pipe_of(children[stage], :error), echo }.watch()
  })
}

fn relay_links(children: [Child]) -> List<Tail> {
  tasks.map_index(children.size - 1, writer => {
    source = pipe_of(children[writer], :output)
    sink = pipe_of(children[writer + 1], :input)
    Link { writer, source, sink }.relay()
  })
}

fn await_exits(children: [Child]) {
  tasks.each_index(children.size, index => await_exit(index, children[index]))
}

fn await_exit(index: Int, child: Child) {
  loop {
    match Exec.wait(child) {
      :exited(code) => return record(index, :ended(:exited(u8(code))))
      :killed(signal) => return record(index, :ended(:killed(signal)))
      :stopped(signal) => record(index, :stopped(signal))
      :closed | :timed_out | :canceled | :malformed =>
        panic("nothing else waits for a stage, or cancels this wait")
    }
  }
}

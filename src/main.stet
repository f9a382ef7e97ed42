import cli
import io
import sockets { Signals }
import ./diagnosis
import ./report
import ./runner
import ./timeline

// Runs a pipeline, and says which stage broke it. Each STAGE is a shell command, whose output is
// piped to the next, as in: whichstage 'zcat log.gz' 'sort' 'head -n 5'
data Options {
  stages: Stages,
  quiet: Bool,   // don't pass on the stages' error messages as they come
  always: Bool,  // print the report even if the pipeline succeeds
}

Options is cli.Cli {
  stages as "STAGE", quiet as "-q --quiet", always as "-a --always"
}

type Stages = List<Text> where it.size > 0

// As with env and timeout, this exit code means that the runner itself failed.
const runner_failed: u8 = 125

fn main() -> u8 {
  options = cli.read<Options>("whichstage") catch e { return cli.report(e) }
  run = runner.run_pipeline(options.stages, options.quiet) catch e {
    return io.report(runner_failed, "whichstage: stage {e.stage + 1} didn't start: {e.reason}")
  }

  exit_code = diagnosis.exit_code(run.stages())
  interruption = timeline.interruption(run.entries)
  if exit_code != 0 or interruption is not none or options.always {
    // The last message that was passed on may have left its line unfinished.
    if not options.quiet and run.errors.any(stream => stream.total > 0) { io.print_error("") }
    io.print_error(report.render(run).trim_end())
  }

  // Shells expect a program to end by the signal that stopped it, even if every stage exited
  // with 0.
  if interruption is some(signal) { Signals.exit_with_signal(signal) }
  exit_code
}

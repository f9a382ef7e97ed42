import cli
import io
import sockets { Signals }
import ./allowance { Allowance }
import ./diagnosis
import ./report
import ./run { Run }
import ./runner
import ./timeline
import ./watchdog

// Runs a pipeline, and says which stage broke it. Each STAGE is a shell command, whose output is
// piped to the next, as in: whichstage 'zcat log.gz' 'sort' 'head -n 5'
data Options {
  stages: Stages,
  quiet: Bool,             // don't pass on the stages' error messages as they come
  always: Bool,            // print the report even if the pipeline succeeds
  events: Bool,            // end the report with a list of every event
  stall: watchdog.Limit?,  // stop if nothing moves for this long, and say which stage held it up
  ok: List<Allowance>,     // count these exit codes as success for that stage, as in 2=1 or 3=1,24
}
  where ok.all(given => given.stage < stages.size),
    "--ok names a stage that the pipeline doesn't have"

Options is cli.Cli {
  stages as "STAGE",
  quiet as "-q --quiet",
  always as "-a --always",
  events as "-e --events",
  stall as "--stall SECONDS",
  ok as "--ok STAGE=CODES"
}

type Stages = List<Text> where it.size > 0

// As with env and timeout, this exit code means that the runner itself failed.
const runner_failed: u8 = 125

fn print_report(run: Run, options: Options) {
  // The last message that was passed on may have left its line unfinished.
  if not options.quiet and run.errors.any(stream => stream.in_all.total > 0) { io.print_error("") }

  var text = report.render(run)
  if options.events { text.add("\n{report.render_events(run)}") }
  io.print_error(text.trim_end())
}

fn main() -> u8 {
  // The stages that were asked for are run, once.
  claim cli.read failed _ or runner.run_pipeline.calls.size == 1
  claim before runner.run_pipeline(commands, _, stall_limit, allowances) {
    last cli.read<Options> returned options
      and commands == options.stages
      and stall_limit == options.stall
      and allowances == options.ok
      and every given in allowances { given.stage < commands.size }
  }

  // The exit code is the diagnosis of the run that took place, and a failure is always reported.
  claim every runner.run_pipeline returned run { result == diagnosis.exit_code(run.stages()) }
  claim if result != 0 { print_report called or runner.run_pipeline never returned _ }
  claim if runner.run_pipeline failed _ { result == 125 }

  // An interrupted run is reported, and ends by its signal, so it can't pass for a success.
  claim before Signals.exit_with_signal(signal) {
    print_report returned _
      and any runner.run_pipeline returned run { timeline.interruption(run.entries) == signal }
  }

  claim Signals.exit_with_signal called
    or every runner.run_pipeline returned run { timeline.interruption(run.entries) is none }

  options = cli.read<Options>("whichstage") catch e { return cli.report(e) }
  run = runner.run_pipeline(options.stages, options.quiet, options.stall, options.ok) catch e {
    return io.report(runner_failed, "whichstage: stage {e.stage + 1} didn't start: {e.reason}")
  }

  exit_code = diagnosis.exit_code(run.stages())
  interruption = timeline.interruption(run.entries)
  if exit_code != 0 or interruption is not none or options.always { print_report(run, options) }

  // Shells expect a program to end by the signal that stopped it, even if every stage exited
  // with 0.
  if interruption is some(signal) { Signals.exit_with_signal(signal) }
  exit_code
}

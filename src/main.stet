import cli
import io
import ./diagnosis
import ./runner

// Runs a pipeline, and says which stage broke it. Each STAGE is a shell command, whose output is
// piped to the next, as in: whichstage 'zcat log.gz' 'sort' 'head -n 5'
data Options { stages: Stages }

Options is cli.Cli { stages as "STAGE" }

type Stages = List<Text> where it.size > 0

// As with env and timeout, this exit code means that the runner itself failed.
const runner_failed: u8 = 125

fn main() -> u8 {
  options = cli.read<Options>("whichstage") catch e { return cli.report(e) }
  run = runner.run_pipeline(options.stages) catch e {
    return io.report(runner_failed, "whichstage: stage {e.stage + 1} didn't start: {e.reason}")
  }

  diagnosis.exit_code(run.stages())
}

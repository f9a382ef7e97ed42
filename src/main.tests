// The simulated pipes can't be broken, so whole pipelines are run by the scripts in test/.
import exec { Exec }
import server/scenarios { CommandResult, run_command }

test "it needs a stage" with scenarios {
  scenarios.run(main, autostart: false, () => {
    expect run_command("").exit_code == 2
    expect run_command("--help").stdout.contains("usage")
  })
}

test "a stage that can't be started is the runner's own failure" with scenarios {
  scenarios.run(main, autostart: false, () => {
    Exec.only_scripts = true
    expect run_command("true") == CommandResult {
      exit_code: 125,
      stderr: "whichstage: stage 1 didn't start: no such file or folder\n",
    }
  })
}

test "a wrong limit is a wrong command line" with scenarios {
  scenarios.run(main, autostart: false, () => {
    for seconds in ["0.09", "86401", "1e2", "5s"] {
      outcome = run_command("--stall {seconds} true")
      expect outcome.exit_code == 2 and outcome.stderr.contains("a decimal from 0.1 to 86400")
    }
  })
}

test "a wrong allowance is a wrong command line" with scenarios {
  scenarios.run(main, autostart: false, () => {
    for (given, message) in [("1=126", "codes from 1 to 125"), ("2=1", "pipeline doesn't have")] {
      outcome = run_command("--ok 1=1 --ok {given} true")
      expect outcome.exit_code == 2 and outcome.stderr.contains(message)
    }

    expect run_command("--help").stdout.contains("--ok STAGE=CODES")
  })
}

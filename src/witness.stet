// Finds out whether a signal went to the runner's whole process group, or to the runner alone.
//
// Linux doesn't say which. So an idle process is kept in the group, to see whether it dies too.
import exec { Child, Exec, Start }
import net { Net }
import tasks
import unix { SignalKind }
import ./timeline { signal_lag }

// The witness is the subshell, so that a signal to just the runner's children doesn't reach it. It
// ends when its input does, and the shell exits with its status. It traps SIGINT and SIGQUIT, so
// as not to take the shell with it or dump core.
const script =
  "trap : INT QUIT TERM HUP;" + " (trap 'exit 130' INT; trap 'exit 131' QUIT; read line); exit $?"

// It only takes this long to answer if someone has stopped it.
const answer_time = 1s

pub type Witness { shell: Child? }

// One that can't be started sees nothing.
pub fn Witness.start() -> Witness {
  options = Start { input: :pipe, group: :inherit }
  match exec.start(exec.any_program("/bin/sh", ["-c", script]), options) {
    :started(shell) => {
      Exec.defer_reaping(shell, true)  // This keeps its status, to be asked for more than once.
      Witness { shell }
    }
    :not_runnable | :failed(_) => Witness { shell: none }
  }
}

// Cancel this at an interruption. A witness that was killed well before one says nothing about it.
pub fn Witness.forget_early_death(self) {
  shell = @shell else return
  if Exec.wait_without_reaping(shell) is :exited and tasks.sleep(signal_lag) is :woke {
    Exec.defer_reaping(shell, false)
    _ = Exec.wait(shell)
  }
}

// Ends the witness, and returns the signal that had already killed it, if one had.
pub fn Witness.dismiss(self) -> SignalKind? {
  shell = try @shell
  if Exec.stream(shell, :input) is some(input) { Net.close(input) }
  ending = tasks.limit_waits(answer_time, () => exec.wait_for_end(shell))
  if ending is :exited(code) { SignalKind.of_number(code - 128) } else { none }
}

// How a stage's process ended, and what that alone says about why.
import unix { SignalKind }

pub type Status =
  | exited(u8)
  | allowed(AllowedCode)  // It exited with a code that the user allowed for this stage.
  | killed(SignalNumber)

pub type AllowedCode = u8 where 1 <= it <= 125
pub type SignalNumber = Int where 1 <= it <= 64

pub type Symptom =
  | success
  | broken_pipe  // It was killed by SIGPIPE.
  | error        // It gave up, which bad input or a failed write could explain.
  | crash        // It faulted or aborted, which bad input could explain.
  | unrelated    // It couldn't be run, or was killed from outside. No pipe explains that.

// Stages run under a shell, which reports a command that signal N killed as the exit code 128 + N.
pub table symptom(status: Status) -> Symptom {
  :exited(0) or :allowed(_)          => :success
  :killed(13) or :exited(141)        => :broken_pipe
  :killed(4..=8) or :killed(11)      => :crash  // ILL, TRAP, ABRT, BUS, FPE and SEGV
  :exited(132..=136) or :exited(139) => :crash
  :killed(_) or :exited(129..=159)   => :unrelated
  :exited(126 | 127)                 => :unrelated  // The command couldn't be run or found.
  :exited(_)                         => :error
}

pub fn Status.is_success(self) -> Bool { symptom(self) is :success }

// Returns the code that a shell would report.
pub fn Status.exit_code(self) -> u8 {
  claim (result == 0) == (self == :exited(0))
  claim if self is :exited(code) { result == code }
  claim if self is :allowed(code) { result == code }
  claim if self is :killed(signal) { result == 128 + signal }

  match self {
    :exited(code) => code
    :allowed(code) => code
    :killed(signal) => u8(128 + signal)
  }
}

pub fn signal_name(number: Int) -> Text {
  kind = SignalKind.of_number(number) else return "signal {number}"
  "SIG{kind.name.upper_ascii()}"
}

// Returns words that can follow a stage's name.
pub fn Status.describe(self) -> Text {
  match self {
    :exited(code) if 129 <= code <= 159 => "exited with {code} ({signal_name(Int(code) - 128)})"
    :exited(code) => "exited with {code}"
    :allowed(code) => "exited with {code}"
    :killed(signal) => "was killed by {signal_name(signal)}"
  }
}

expect symptom(:exited(141)) == :broken_pipe
expect symptom(:killed(11)) == :crash
expect symptom(:exited(137)) == :unrelated
expect symptom(:exited(127)) == :unrelated
expect symptom(:exited(255)) == :error
expect Status.killed(9).exit_code() == 137
expect Status.killed(9).describe() == "was killed by SIGKILL"
expect Status.killed(32).describe() == "was killed by signal 32"
expect Status.exited(141).describe() == "exited with 141 (SIGPIPE)"
expect Status.exited(3).describe() == "exited with 3"

test "a signal means the same when a shell reports it" {
  status = Status.killed(each(1..=31))
  expect symptom(:exited(status.exit_code())) == symptom(status)
}

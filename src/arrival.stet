// How a request to stop arrived, which decides who has had it already.
import unix { SignalKind }
import ./processes { Id, Snapshot }

pub type Arrival =
  | runner_alone                  // No stage has had a signal, as at a stall.
  | whole_group                   // The runner's group had the signal that's being passed on.
  | interrupted_group(Interrupt)  // It had SIGINT or SIGQUIT instead, but not from a terminal.
  | keyboard                      // A terminal is taken to have sent it one of those.

// The processes that `were_ignoring` the signal shortly before may have stopped doing so since.
pub data Interrupt { signal: SignalKind, were_ignoring: Set<Id> = Set() }

// `witnessed` is the signal that the runner's group had, if it had one, and `counted` are the
// processes that were under the stages shortly before.
pub fn from_witness(witnessed: SignalKind?, passed_on: SignalKind, counted: [Snapshot]) -> Arrival {
  signal = witnessed else return :runner_alone
  if signal == passed_on { return :whole_group }
  if signal is not :int | :quit { return :runner_alone }

  ignoring = counted.filter(process => process.ignores(signal)).map(process => process.id)
  :interrupted_group(Interrupt { signal, were_ignoring: Set.of(ignoring) })
}

// A command that a shell starts with `&` ignores SIGINT and SIGQUIT, and a program in system() does
// until its command has died of them.
pub fn Interrupt.was_ignored_by(self, process: Snapshot) -> Bool {
  process.ignores(@signal) or @were_ignoring.has(process.id)
}

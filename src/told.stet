// Tells processes to stop, and remembers which ones have been told.
import exec { ChildId, Exec }
import unix { SignalKind }
import ./processes { Id }
import ./sweep { Request }

pub shared port Told = Register { add, note_ended, has, has_pid, all, still_running }

// A process stays among the `running` until it's known to have ended.
pub type Register { ever: Set<Id> = Set(), running: Set<Id> = Set() }

pub fn Register.new() -> Register { Register {} }

pub fn Register.add(edit self, ids: [Id]) {
  @ever.extend(ids)
  @running.extend(ids)
}

pub fn Register.note_ended(edit self, id: Id) { _ = @running.swap_remove(id) }

pub fn Register.has(self, id: Id) -> Bool { @ever.has(id) }

// This is for a process that may be hidden, so that its start time can't be looked up.
pub fn Register.has_pid(self, pid: Int) -> Bool { @ever.any(id => id.pid == pid) }

pub fn Register.all(self) -> List<Id> { @ever.keys() }

pub fn Register.still_running(self) -> List<Id> { @running.keys() }

// The runner can signal a child of its own without looking it up.
pub type OwnChild = stage(ChildId) | orphan(pid: Int)

// Sends the request to the `roots` and what runs under them. If the system won't let processes be
// looked up, the `children` themselves are still stopped.
pub fn tell(request: Request, roots: Set<Id>, children: [OwnChild]) {
  if not roots.is_empty() { Told.add(request.send(roots)) }
  if request.arrival is :keyboard { return }  // They may have had it from the terminal.

  for child in children {
    if Told.has_pid(child.pid()) { continue }
    child.signal(request.signal)
    child.signal(:cont)  // A stopped process can't act on the signal.
  }
}

fn OwnChild.pid(self) -> Int {
  match self {
    :stage(stage) => Exec.pid(stage)
    :orphan(pid) => pid
  }
}

fn OwnChild.signal(self, kind: SignalKind) {
  match self {
    :stage(stage) => _ = Exec.signal(stage, kind, false)
    :orphan(pid) => _ = Exec.signal_adopted(pid, kind)
  }
}

test "a process that has ended has still been told" {
  var register = Register.new()
  (ended, running) = (Id { pid: 10, started: 1 }, Id { pid: 11, started: 1 })
  register.add([ended, running])
  register.note_ended(ended)
  expect register.still_running() == [running]
  expect register.has(ended) and register.has_pid(10)
  expect not register.has(Id { pid: 10, started: 2 })
}

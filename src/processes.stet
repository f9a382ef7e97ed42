// Looks up and signals the machine's processes, through /proc.
import io
import unix { Process, ProcessControl, SignalKind }

pub type Pid = Int where it > 1

// A process ID may be reused, but not with the same start time. That's in ticks since boot.
pub data Id { pid: Pid, started: Int }

pub type State = running | waiting | stopped | ended

// A process, as it was when it was looked up. `withstood` has a bit for each of the first 31
// signals that it catches, ignores or blocks, and `ignored` for just those that it ignores.
pub data Snapshot {
  id: Id,
  parent: Int,
  group: Int,
  state: State,
  threads: Int,
  withstood: u64,
  ignored: u64,
}

// Both ends of a pipe are the same file.
pub data OpenFile { mount: Int, inode: Int }

const tick = 10ms

pub port Processes {
  pids() within forever -> ok(List<Int>) | hidden
  read(pid: Int) within forever -> ok(Snapshot) | gone_or_hidden

  // Returns false if the process is gone, or the system refuses.
  signal(id: Id, kind: SignalKind) -> Bool
}

pub data Linux {}

pub Linux is Processes {
  fn pids(self) -> Processes.pids {
    names = io.list_names("/proc") catch _ { return :hidden }
    :ok(names.filter_map(name => name.to_int()))
  }

  fn read(self, pid: Int) -> Processes.read {
    stat = io.read("/proc/{pid}/stat") catch _ { return :gone_or_hidden }
    :ok(parse_stat(stat) else return :gone_or_hidden)
  }

  fn signal(self, id: Id, kind: SignalKind) -> Bool {
    ProcessControl.signal_exact(id.pid, id.started, kind) is :done
  }
}

default Processes = Linux {}

// Leaves out any process that the system hides.
pub fn list() -> List<Snapshot> {
  :ok(pids) = Processes.pids() else return []
  pids.filter_map(look_up)
}

pub fn look_up(pid: Int) -> Snapshot? {
  if Processes.read(pid) is :ok(process) { process } else { none }
}

// A process that the system hides counts as ended.
pub fn state_of(id: Id) -> State {
  if look_up(id.pid) is some(process) and process.id == id { process.state } else { :ended }
}

pub fn own_child(pid: Int) -> Snapshot? { child_of(Process.pid(), pid) }

// The parent is checked, since the ID may have been reused, or /proc may be another namespace's.
fn child_of(parent: Int, pid: Int) -> Snapshot? {
  process = try look_up(pid)
  if process.parent == parent { process } else { none }
}

// This is much cheaper than `list`, but finds no children if Linux was built without their files.
pub fn with_descendants(top: Snapshot) -> List<Snapshot> {
  var found = List<Snapshot>(), pending: List<Snapshot> = [top]
  while pending.pop() is some(process) {
    pending.append(children(process.id.pid))
    found.push(process)
  }

  found
}

fn children(parent: Int) -> List<Snapshot> {
  var found = List<Snapshot>()
  for thread in io.list_names("/proc/{parent}/task") catch _ { return [] } {
    pids = io.read("/proc/{parent}/task/{thread}/children") catch _ { continue }
    found.append(pids.words().filter_map(word => child_of(parent, try word.to_int())))
  }

  found
}

// Leaves out any that the system won't show. This reads fdinfo, since the links in fd lead out of
// /proc, and so out of this program's limits.
pub fn open_files(pid: Int) -> Set<OpenFile> {
  var found = Set<OpenFile>()
  for descriptor in io.list_names("/proc/{pid}/fdinfo") catch _ { return found } {
    info = io.read("/proc/{pid}/fdinfo/{descriptor}") catch _ { continue }
    found.add(parse_fdinfo(info) else continue)
  }

  found
}

// Linux has given the inode since 5.14.
fn parse_fdinfo(info: [u8]) -> OpenFile? {
  OpenFile { mount: try number_after(info, "mnt_id:"), inode: try number_after(info, "ino:") }
}

fn number_after(info: [u8], label: [u8]) -> Int? {
  line = try info.split('\n').first_where(line => line.starts_with(label))
  line[label.size..].trim().to_int()
}

// Returns the start time of a process that began that long ago.
pub fn ticks_ago(age: Duration) -> Int {
  (Process.read_clock(:since_boot) / 1000 - age.micros()) / tick.micros()
}

// Whether it could live on after that signal.
pub fn Snapshot.withstands(self, kind: SignalKind) -> Bool { has_signal(@withstood, kind) }

pub fn Snapshot.ignores(self, kind: SignalKind) -> Bool { has_signal(@ignored, kind) }

fn has_signal(mask: u64, kind: SignalKind) -> Bool { ((mask >> (kind.number - 1)) & 1) == 1 }

// proc_pid_stat(5) numbers the fields from 1. The second is a name, which may have any bytes.
fn parse_stat(stat: [u8]) -> Snapshot? {
  pid = try Pid.of(try stat.cut(' ').0.to_int())
  fields = (try stat.cut_last(')').1).words().list()
  state: State = match try (try fields.first()).first() {
    'R' => :running
    'T' | 't' => :stopped
    'Z' | 'X' => :ended
    else => :waiting
  }

  (blocked, ignored, caught) = (try field(fields, 32), try field(fields, 33), try field(fields, 34))
  Snapshot {
    id: Id { pid, started: try field(fields, 22) },
    parent: try field(fields, 4),
    group: try field(fields, 5),
    state,
    threads: try field(fields, 20),
    withstood: try u64.of(blocked | ignored | caught),
    ignored: try u64.of(ignored),
  }
}

fn field(after_name: [[u8]], number: Int) -> Int? { (try after_name.get(number - 3)).to_int() }

test "a process's name can't pass for its other fields" {
  name = each("sh", "", "a) R 1 (b", "two\nlines")
  stat = "70 ({name}) S 60 70 50 0 -1 4194304 91 0 0 0 0 0 0 0 20 0 1 0 12345 2654208 224"
    + " 18446744073709551615 1 1 1 0 0 0 2 1 16384 1 0 0 17 3 0 0 0 0 0 1 1 1 1 1 1 1 0\n"
  process = parse_stat(stat) else panic("it's whole")
  expect process == Snapshot {
    id: Id { pid: 70, started: 12345 },
    parent: 60,
    group: 70,
    state: :waiting,
    threads: 1,
    withstood: 16387,
    ignored: 1,
  }

  expect process.withstands(each(:hup, :int, :term)) and not process.withstands(:quit)
  expect process.ignores(:hup) and not process.ignores(each(:int, :term, :quit))
}

expect parse_stat("") is none

expect parse_fdinfo("pos:\t0\nflags:\t01\nmnt_id:\t15\nino:\t204326\n")
  == OpenFile { mount: 15, inode: 204326 }

expect parse_fdinfo("pos:\t0\nflags:\t02\nmnt_id:\t15\ntfd: 5 events: 19 pos:0 ino:2 sdev:e\n")
  is none

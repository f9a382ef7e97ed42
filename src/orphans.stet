// Adopts the commands that the stages leave behind as they stop, and sees them out.
import exec { ChildId, Exec }
import tasks
import unix { Process }
import ./daemons { Fate, Undecided }
import ./departures { Departures, Origins }
import ./journal { Journal }
import ./processes { Id, OpenFile }
import ./sweep { Request }
import ./told { OwnChild, Told }

// Linux gives no notice of a new orphan, so they have to be looked for.
const orphan_poll = 20ms

// A recent command is only told to stop once its parent has ended, so a link holds back an end of
// input for this long. That covers a poll to notice the orphan, its time to let go, and a poll to
// judge it again. `settling_time` and abandonment's `time_to_make_room` only happen to be as long.
pub const time_to_be_told = 250ms

expect orphan_poll + daemons.time_to_let_go + orphan_poll < time_to_be_told

// A signal to the group can orphan a process before the runner can adopt it, so it isn't waited
// for. But the runner stays this long while it lives, in case it's about to pause itself.
const settling_time = 250ms

// An orphan doesn't show where it came from. So if there `may_be_strangers`, only those that were
// `seen` under a stage count. The runner never reaps an orphan, so `fates` can go by process ID.
pub type Orphans {
  stages: List<ChildId>,
  may_be_strangers: Bool,
  daemon_judge: daemons.Judge,
  seen: Set<Id> = Set(),
  fates: Map<Int, Fate> = Map(),
  origins: Origins = Origins.new(),
}

// If the system can't do this, there are just no orphans.
pub fn Orphans.adopt(stages: [ChildId], pipes: Set<OpenFile>) -> Orphans {
  _ = Exec.adopt_orphans()

  // The runner may have begun with children of its own, such as the logger in `2> >(logger)`. Their
  // orphans come to it too, and so do a whole container's if it's process 1.
  is_childless = Exec.adopted() is :ok(pids) and pids.is_empty()
  may_be_strangers = not is_childless or Process.pid() == 1
  var orphans = Orphans { stages, may_be_strangers, daemon_judge: daemons.Judge.new(pipes) }
  _ = orphans.survey()
  orphans.note_departures()
  orphans
}

// Returns the process IDs of the running orphans, apart from daemons, and notes what's under them
// and the stages.
pub fn Orphans.survey(edit self) -> List<Int> {
  :ok(adopted) = Exec.adopted() else return []
  children = adopted.filter(pid => not @has_fate(pid, :daemon))
  if not @may_be_strangers { return children }

  own = children.filter(pid => processes.own_child(pid) is some(child) and @seen.has(child.id))
  for top in (@stages.map(stage => Exec.pid(stage)) + own).filter_map(processes.own_child) {
    @seen.extend(processes.with_descendants(top).map(process => process.id))
  }

  own
}

// Waits for the stages and their orphans, and signals each orphan that hasn't been told. It does
// neither for a daemon.
pub fn Orphans.see_out(edit self, request: Request) {
  @seen.extend(Told.all())
  settled_at = Clock.monotonic() + settling_time
  var was_done = false
  while tasks.sleep(orphan_poll) is :woke {
    @note_departures()

    // This is asked first, so that the list has the orphans of every stage that counts as ended.
    have_ended = @stages.all(stage => Exec.has_ended(stage))
    pids = @survey()
    now = Clock.monotonic()
    @deal_with(pids, request, now)

    has_settled = Told.still_running().is_empty() or now >= settled_at
    is_done = have_ended and not @must_wait_for(pids, request) and has_settled

    // What looked like a daemon may only have been ending, and have left orphans since the survey.
    if is_done and (was_done or not @fates.any((_, fate) => fate is :daemon)) { break }
    was_done = is_done
  }

  @note_all_left()
}

// Judges each orphan that's new or undecided, and tells those that were left running to stop.
fn Orphans.deal_with(edit self, pids: [Int], request: Request, now: MonotonicTime) {
  open_cases = pids.filter(pid => not @has_fate(pid, :left_running))
  for pid in open_cases { @fates[pid] = @judge(pid, request, now) }

  left_running = open_cases.filter(pid => @has_fate(pid, :left_running))
  ids = left_running.filter_map(pid => processes.own_child(pid)?.id)
  untold = Set.of(ids.filter(id => not Told.has(id)))
  told.tell(request, untold, left_running.map(pid => OwnChild.orphan(pid)))

  // This comes last, since a link that's waiting for one of them may then close.
  Undecided.set(Set.of(open_cases.filter(pid => @has_fate(pid, :undecided))))
}

// Only an orphan that passed for cleanup can be a daemon. That's one that's recent, and hasn't been
// told to stop.
fn Orphans.judge(edit self, pid: Int, request: Request, now: MonotonicTime) -> Fate {
  if processes.own_child(pid) is some(orphan) {
    passed_for_cleanup = request.is_recent(orphan.id) and not Told.has(orphan.id)
    return if passed_for_cleanup { @daemon_judge.decide(orphan, now) } else { :left_running }
  }

  // If even the stages can't be looked up, this is just a command that the sweep couldn't find.
  is_blind = @stages.all(stage => processes.own_child(Exec.pid(stage)) is none)
  if is_blind or Told.has_pid(pid) { :left_running } else { :daemon }
}

fn Orphans.has_fate(self, pid: Int, fate: Fate) -> Bool { @fates.get(pid) == fate }

// Whether the run has to go on, given the `pids` that have just been dealt with.
fn Orphans.must_wait_for(self, pids: [Int], request: Request) -> Bool {
  if request.arrival is not :keyboard { return pids.any(pid => not @has_fate(pid, :daemon)) }

  // A background command ignores the keyboard's signals, so one in the group may never end.
  pids.any(pid => @has_fate(pid, :undecided))
    or Told.all().any(id => is_running_outside_group(id, request))
}

fn is_running_outside_group(id: Id, request: Request) -> Bool {
  process = processes.look_up(id.pid) else return false
  process.id == id and process.state is not :ended and process.group != request.runner_group
}

// After a stall, the links need to know which stages have left.
fn Orphans.note_departures(edit self) {
  if not Journal.has_stalled() { return }

  have_ended = @stages.map(stage => Exec.has_ended(stage))
  @origins.trace(@stages)
  pids = @survey()
  @origins.note_departures(have_ended, pids)
}

fn Orphans.note_all_left(self) {
  if not Journal.has_stalled() { return }
  for stage in 0..@stages.size { Departures.note_left(stage) }

  // An orphan can only be missed among strangers, or if a signal to the group came before `adopt`.
  if not @may_be_strangers and Journal.interruption() is none { Departures.note_cleanup_over() }
}

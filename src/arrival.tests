fn ignoring(pid: processes.Pid, kind: SignalKind) -> Snapshot {
  mask = u64(1) << (kind.number - 1)
  id = Id { pid, started: 1 }
  Snapshot { id, parent: 2, group: 2, state: :waiting, threads: 1, withstood: mask, ignored: mask }
}

expect from_witness(none, :term, []) == :runner_alone
expect from_witness(:term, :term, []) == :whole_group
expect from_witness(:hup, :hup, []) == :whole_group

test "some other signal to the group doesn't pass for the one that's being passed on" {
  expect from_witness(each(SignalKind.hup, SignalKind.usr1), :term, []) == :runner_alone
}

test "an interrupt misses a process that ignores it, or did shortly before" {
  signal = each(SignalKind.int, SignalKind.quit)
  arrival = from_witness(signal, :term, [ignoring(10, signal), ignoring(11, :hup)])
  :interrupted_group(interrupt) = arrival else panic("the group had it")
  expect interrupt.was_ignored_by(ignoring(10, :hup))
  expect interrupt.was_ignored_by(ignoring(11, signal))
  expect not interrupt.was_ignored_by(ignoring(11, :hup))
}

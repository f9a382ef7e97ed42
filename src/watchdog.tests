import sim
import ./journal { Recorder }
import ./traffic { Flow, Meter }

expect Limit.read("0.1")?.time == 100ms
expect Limit.read(".5")?.time == 500ms
expect Limit.read("86400")?.time == 24h
expect Limit.read("00000000000000000000086400.00000000000000000000")?.time == 24h
expect Limit.read("0.30000000000000004")?.time == 300_001us

test "a limit has to be a plain decimal, in range" {
  expect Limit.read(each("0", "0.09999999999", "86400.00000001", "86401", "9".repeat(30))) is none
}

test "no other kind of number is a limit" {
  expect Limit.read(
    each("", ".", "-1", "+1", "1e3", "5s", " 5", "1.2.3", "1_0", "1,5", "inf", "nan")
  ) is none
}

test "a suspension adds nothing, and takes nothing away" {
  var watch = Stopwatch { tick: 10ms }
  for took in [11ms, 1h, 10ms, 50ms, 12ms] { watch.add_sleep(took) }
  expect watch.counted == 33ms
}

test "time passes even if every sleep is late" {
  var watch = Stopwatch { tick: 10ms }
  for _ in 0..5 { watch.add_sleep(100ms) }
  expect watch.counted == 40ms
}

with Journal = Recorder.new(), Traffic = Meter.new(2)

type Step = pass_byte | fail_to_write | close_link | end_stage

fn take_step(step: Step) {
  match step {
    :pass_byte => Traffic.note_write(0, offered: 9, accepted: 1)
    :fail_to_write => Traffic.note_write(0, offered: 9, accepted: 0)
    :close_link => Traffic.note_flow(1, :ended)
    :end_stage => Traffic.note_exit()
  }
}

test "a run stalls just after it has been quiet for the limit" (steps: List<(u8, Step)>) {
  sim.set_max_delay(0ms)
  (last_moved, stalled_at) = tasks.race(
    () => {
      var moved = Clock.monotonic()
      for (pause, step) in steps {
        if tasks.sleep(Int(pause) * 1ms) is not :woke or tasks.is_canceled() { return moved }
        take_step(step)
        if step is not :fail_to_write { moved = Clock.monotonic() }
      }

      _ = tasks.sleep(forever)
      moved
    },
    () => {
      expect await_stall(Limit { time: 200ms })
      Clock.monotonic()
    },
  )

  expect 200ms <= stalled_at - last_moved <= 220ms
}

test "a run doesn't stall while the runner is holding back an end of input" {
  Traffic.note_flow(0, :closing)
  expect not tasks.limit_waits(5s, () => await_stall(Limit { time: 100ms }))
}

test "an interruption cancels the limit" {
  Journal.add(Clock.monotonic(), :interrupted(:term))
  expect not await_stall(Limit { time: 100ms })
}

// Notices when nothing has moved in a pipeline for too long.
import tasks
import ./journal { Journal }
import ./traffic { Traffic }

// How long a pipeline may be quiet.
pub type Limit { pub readonly time: Duration }
  claim 100ms <= @time <= 24h

pub Limit is Shown {
  fn text(self) -> Text { "{@time.float_seconds()}" }
}

pub Limit is FromText {
  misfit = "must be a decimal from 0.1 to 86400"

  fn read(text: Str) -> Limit? {
    (whole, rest) = text.bytes.cut('.')
    fraction = concat([rest else "".bytes, "000000"])
    if not fraction.all(byte => byte.is_digit()) { return none }

    // Digits beyond a microsecond mustn't bring a number into range, or shorten the limit.
    micros = try concat([whole, fraction[..6]]).parse_digits(10)
    round_up = if fraction[6..].all(digit => digit == '0') { 0 } else { 1 }
    if not 100_000 <= micros <= 86_400_000_000 - round_up { return none }
    Limit { time: (Int(micros) + round_up) * 1us }
  }
}

// Adds up sleeps of one `tick` each. The clock runs on while the runner is suspended or frozen, so
// that shows only as a sleep that ends late.
type Stopwatch { tick: Duration, counted: Duration = 0s, was_late: Bool = false }

fn Stopwatch.add_sleep(edit self, took: Duration) {
  require @tick > 0s and took >= 0s
  claim @counted <= old @counted + took

  is_late = took > 2 * @tick

  // If every sleep is late, as on an overloaded machine, the time still has to run out.
  @counted += if not is_late { took } else if @was_late { @tick } else { 0s }
  @was_late = is_late
}

// Returns true at the moment when the run stalls, or false if it's interrupted or canceled first.
pub fn await_stall(limit: Limit) -> Bool {
  tick = (limit.time / 100).clamp(10ms, 100ms)
  var quiet = Stopwatch { tick }, moves = Traffic.moves(), checked = Clock.monotonic()
  while tasks.sleep(tick) is :woke and Journal.interruption() is none {
    now = Clock.monotonic()
    quiet.add_sleep(now - replace(edit checked, now))

    is_closing = Traffic.gauges().any(link => link.flow is :closing)
    if replace(edit moves, Traffic.moves()) != moves or is_closing { quiet = Stopwatch { tick } }
    if quiet.counted >= limit.time { return true }
  }

  false
}

// How long the remaining changes would take, judging by those that have been made.
import ./mailbox { Change }

type Total = Int where it >= 0

// The speed at which some changes were made. `time` adds up how long each one took, so it doesn't
// depend on how many were made at once.
pub data Pace { calls: Total = 0, bytes: Total = 0, time: Duration = 0s }

// A copy takes one call to read the message, and one to store it.
fn calls_for(change: Change) -> Total {
  if change is :copy_message(_, _) { 2 } else { 1 }
}

fn bytes_for(change: Change) -> Total {
  if change is :copy_message(_, message) { message.size } else { 0 }
}

// Takes each change that a pass made, with how long it took. If the average would have let them
// into a freeze that they'd have overrun, the systems have slowed, and earlier passes are
// forgotten.
fn Pace.blend_in(edit self, made: [(Change, Duration)]) {
  latest = Pace.of(made)
  for (change, took) in made { @record(change, took) }

  var expected = 0s
  for (change, _) in made {
    expected += @time_for(change) else panic("it has just been recorded")
  }

  if latest.time > 0s and fits(expected, latest.time) { self = latest }
}

fn Pace.of(made: [(Change, Duration)]) -> Pace {
  var pace = Pace {}
  for (change, took) in made { pace.record(change, took) }
  pace
}

fn Pace.time_per_call(self) -> Duration {
  if @calls == 0 { 0s } else { @time / @calls }
}

fn Pace.record(edit self, change: Change, took: Duration) {
  claim @time == old @time + took
  claim match change {
    :copy_message(_, message) => @calls == old @calls + 2 and @bytes == old @bytes + message.size
    else => @calls == old @calls + 1 and @bytes == old @bytes
  }

  @calls += calls_for(change)
  @bytes += bytes_for(change)
  @time += took
}

// Whether `time` is enough for the change, both at the measured rate of calls and at that of bytes.
spec fn Pace.is_enough(self, time: Duration, change: Change) -> Bool {
  (calls, bytes) = if change is :copy_message(_, message) { (2, Int(message.size)) } else { (1, 0) }
  @calls > 0
    and time.micros() * @calls >= @time.micros() * calls
    and (bytes == 0 or (@bytes > 0 and time.micros() * @bytes >= @time.micros() * bytes))
}

// We can't tell how much of the time went on calls and how much on bytes, so this supposes
// whichever is worse for this change. It's none if there's nothing to judge by.
fn Pace.time_for(self, change: Change) -> Duration? {
  claim if result is some(time) { @is_enough(time, change) }

  by_calls = try portion(@time, calls_for(change), @calls)
  by_bytes = try portion(@time, bytes_for(change), @bytes)
  max(by_calls, by_bytes)
}

fn portion(time: Duration, part: Total, whole: Total) -> Duration? {
  if part == 0 { return 0s }
  Duration.checked_from_micros(try time.micros().mul_div(part, whole, :ceiling))
}

spec fn Pace.micros_for(self, change: Change) -> Int { (@time_for(change) else 0s).micros() }

// Estimates a freeze, which lists both sides, makes the changes, and lists both sides again.
fn Pace.freeze_time(
  self,
  changes: [Change],
  listing_time: Duration,
  connections: Int,
) -> Duration? {
  require connections >= 1

  // There's no estimate unless every change has one. It allows for the longest change, and for each
  // connection's share of them all, to within a microsecond. A Duration stops at 36,000 years.
  claim (result is not none) == changes.all(change => @time_for(change) is not none)
  claim if result is some(time) and @time >= 0s and listing_time >= 0s and time.micros() < 1 << 60 {
    for_changes = time.micros() - 2 * listing_time.micros()
    for_changes >= 0
      and (for_changes + 1) * connections > min(changes.sum(change => @micros_for(change)), 1 << 60)
      and every change in changes { @micros_for(change) <= for_changes }
  }

  var total = 0s, longest = 0s
  for at, change in changes {
    invariant if @time >= 0s {
      0s <= longest <= total
        and total.micros() == min(changes[..at].sum(done => @micros_for(done)), 1 << 60)
    }

    invariant every done in changes[..at] { @micros_for(done) <= longest.micros() }

    time = try @time_for(change)
    total += time
    longest = max(longest, time)
  }

  // At worst, the longest change starts when the connections have shared out all the others.
  listing_time * 2 + (total - longest) / connections + longest
}

// A group's average pace has more to go on, but one hang spoils it for good. So the pace of the
// latest pass that made any changes is kept too.
pub data Estimator { average: Pace = Pace {}, latest: Pace = Pace {} }

pub fn Estimator.record_pass(edit self, made: [(Change, Duration)]) {
  if made.is_empty() { return }
  @average.blend_in(made)

  // Quick read marks mustn't make it look as if slow copying had recovered.
  whole = Pace.of(made)
  copies = Pace.of(made.filter(((change, _)) => change is :copy_message(_, _)))
  @latest = if copies.time_per_call() > whole.time_per_call() { copies } else { whole }
}

// It goes by whichever pace gives the shorter time.
pub fn Estimator.estimate_freeze(
  self,
  changes: [Change],
  listing_time: Duration,
  connections: Int,
) -> Duration? {
  require connections >= 1
  claim result == @average.freeze_time(changes, listing_time, connections)
    or result == @latest.freeze_time(changes, listing_time, connections)

  by_average = @average.freeze_time(changes, listing_time, connections)
  by_latest = @latest.freeze_time(changes, listing_time, connections) else return by_average
  min(by_average else by_latest, by_latest)
}

// Half as much again is kept spare, for freezing, for switching and for mail that's yet to arrive.
pub fn fits(needed: Duration, limit: Duration) -> Bool { needed.micros() * 3 <= limit.micros() * 2 }

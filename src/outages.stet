// Waiting for a system that's down.
import tasks

pub data Patience { pause: Duration, limit: Duration }

// Repeats a call while it fails by an outage. The last try begins once the limit is up.
pub fn Patience.wait_out<T, E>(self, is_outage: fn(E) -> Bool, call: fn() -> T fails E) -> T {
  deadline = Clock.monotonic() + @limit
  loop {
    is_last = Clock.monotonic() >= deadline
    return call() catch failure {
      if is_last or not is_outage(failure) or tasks.is_canceled() { fail failure }
      time_left = max(deadline - Clock.monotonic(), 0s)
      if tasks.sleep(min(@pause, time_left)) is not :woke { fail failure }
      continue
    }
  }
}

// How long an outage has kept each group from beginning a pass.
pub shared port Outages = OutageTimers { record, reset, reset_all }

// Each timer starts at the end of its group's first failure.
pub data OutageTimers { starts: Map<List<Text>, MonotonicTime> = Map() }

// Takes a pass that an outage foiled, and returns how long the outage had lasted when it began. Its
// end wouldn't do for that, since a call that hangs may time out well after the outage is over.
fn OutageTimers.record(
  edit self,
  members: [Text],
  began: MonotonicTime,
  ended: MonotonicTime,
) -> Duration {
  start = @starts.get(members) else {
    @starts[members] = ended
    return 0s
  }

  began - start
}

fn OutageTimers.reset(edit self, members: [Text]) { _ = @starts.swap_remove(members) }

fn OutageTimers.reset_all(edit self) { @starts = Map() }

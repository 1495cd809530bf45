// How long an outage has kept each group from beginning a pass.

pub shared port Outages = OutageTimers { record, reset, reset_all }

// Each timer starts at the end of its group's first failure.
pub data OutageTimers { starts: Map<List<Text>, MonotonicTime> = Map() }

// Takes a pass that an outage foiled, and returns how long the outage had lasted when it began. Its
// end wouldn't do for that, since a call that hangs may time out well after the outage is over.
fn OutageTimers.record(
  edit self,
  members: [Text],
  began: MonotonicTime,
  ended: MonotonicTime,
) -> Duration {
  start = @starts.get(members) else {
    @starts[members] = ended
    return 0s
  }

  began - start
}

fn OutageTimers.reset(edit self, members: [Text]) { _ = @starts.swap_remove(members) }

fn OutageTimers.reset_all(edit self) { @starts = Map() }

// A freeze reads the directory before it passes a leaver's share over. This shares those readings
// out, and keeps track of who needs one and how long it takes.
import semaphore
import tasks
import ./groups { Directory, Share }
import ./old_system { OldSystem }
import ./service { Fault }

// Readings are numbered from 1, in the order that they begin.
data Reading { number: Int, directory: Frozen<Directory> }

type Elapsed = Duration where it >= 0s

pub shared port Readings = ReadingLog {
  count,
  begin,
  end,
  has_ended_since,
  keep,
  kept,
  note_directory,
  note_share,
  time_for,
}

pub type ReadingLog {
  begun: Int = 0,
  last_ended: Int = 0,
  time: Elapsed = 0s,                // how long the latest one took
  latest_kept: Reading? = none,      // the latest that a freeze made
  shares: Map<Text, Share> = Map(),  // a leaver's share, for each person who's known to have one
}

pub fn ReadingLog.new() -> ReadingLog { ReadingLog {} }

fn ReadingLog.count(self) -> Int { @begun }

fn ReadingLog.begin(edit self) -> Int {
  @begun += 1
  @begun
}

// One that failed only shows that a reading can take at least that long.
fn ReadingLog.end(edit self, number: Int, took: Elapsed, was_answered: Bool) {
  @last_ended = max(@last_ended, number)
  @time = if was_answered { took } else { max(@time, took) }
}

fn ReadingLog.has_ended_since(self, count: Int) -> Bool { @last_ended > count }

fn ReadingLog.keep(edit self, take reading: Reading) { @latest_kept = reading }

fn ReadingLog.kept(self) -> Reading? { @latest_kept }

// A share that a freeze found is kept while it lasts, since it may spell the member's name in
// another way.
fn ReadingLog.note_directory(edit self, directory: Directory) {
  if not @shares.is_empty() {
    still_there = Set.of(directory.shares + directory.passed_over)
    @shares.retain((_, share) => still_there.has(share))
  }

  for share in directory.passed_over {
    for name in [share.owner, share.delegate] { @shares[name] = share }
  }
}

fn ReadingLog.note_share(edit self, member: Str, share: Share) { @shares[member] = share }

// How long the group's freeze would spend on a reading, which is no time if it needs none.
fn ReadingLog.time_for(self, members: [Text]) -> Elapsed {
  known = members.filter_map(name => copy @shares.get(name))
  if groups.shares_beyond(members, known).is_empty() { 0s } else { @time }
}

// Every reading is made through this, so that it's timed.
fn timed(source: OldSystem) -> (Int, Directory) {
  number = Readings.begin()
  began = Clock.monotonic()
  directory = source.directory() catch e {
    Readings.end(number, Clock.monotonic() - began, false)
    fail e
  }

  Readings.end(number, Clock.monotonic() - began, true)
  (number, directory)
}

// This is for any reading outside a freeze.
pub fn read_directory(source: OldSystem) -> Directory {
  claim if succeeds {
    last OldSystem.directory returned found and identical(found, result)
  }

  (_, directory) = timed(source)
  Readings.note_directory(directory)
  directory
}

// Its one permit is for a freeze that has no time to wait for another's reading.
pub shared port Solo = semaphore.Semaphore

// Waits until a reading that began after this call has been timed. Those who wait together share
// it.
pub fn time_again(source: OldSystem) {
  earlier = Readings.count()
  semaphore.with_permit(Solo, () => {
    if not Readings.has_ended_since(earlier) { _ = read_directory(source) }
  }) catch _ {}
}

// Its one permit is for the freeze that's reading the directory.
pub shared port Reader = semaphore.Semaphore

// Returns a directory that was asked for after this call began. The freezes that wait together
// share one, so none waits for more than two: the one that's under way, and the next.
pub fn fresh(source: OldSystem) -> Frozen<Directory> {
  claim if succeeds {
    (last OldSystem.directory returned found and identical(found, result))
      or (last Readings.count returned earlier
        and last Readings.kept returned some(reading)
        and reading.number > earlier
        and identical(reading.directory, result))
  }

  claim before Readings.keep(reading) {
    last Readings.begin returned number
      and last OldSystem.directory returned found
      and reading.number == number
      and identical(found, reading.directory)
  }

  earlier = Readings.count()
  semaphore.with_permit(Reader, () => {
    if Readings.kept() is some(reading) and reading.number > earlier { return reading.directory }
    (number, found) = timed(source) catch e { fail service.fault("read the directory", e) }
    directory = Frozen.of(found)
    Readings.keep(Reading { number, directory })
    directory
  }) catch tasks.CancelReason(_) {
    fail Fault { reason: "can't read the directory in time", is_outage: true }
  }
}

// Times each reading of the directory, so that an estimate can allow for the one in a freeze.
import semaphore
import ./groups { Directory }
import ./leaver_shares { LeaverShares }
import ./old_system { OldSystem }

type Elapsed = Duration where it >= 0s

pub shared port ReadingTimes = Stopwatch { count, begin, end, has_ended_since, latest }

// Readings are numbered from 1, in the order that they begin.
pub type Stopwatch { begun: Int = 0, last_ended: Int = 0, time: Elapsed = 0s }

pub fn Stopwatch.new() -> Stopwatch { Stopwatch {} }

fn Stopwatch.count(self) -> Int { @begun }

fn Stopwatch.begin(edit self) -> Int {
  @begun += 1
  @begun
}

// One that failed only shows that a reading can take at least that long.
fn Stopwatch.end(edit self, number: Int, took: Elapsed, was_answered: Bool) {
  @last_ended = max(@last_ended, number)
  @time = if was_answered { took } else { max(@time, took) }
}

fn Stopwatch.has_ended_since(self, count: Int) -> Bool { @last_ended > count }

fn Stopwatch.latest(self) -> Elapsed { @time }

// Every reading is made through this.
pub fn timed(source: OldSystem) -> Directory {
  number = ReadingTimes.begin()
  began = Clock.monotonic()
  directory = source.directory() catch e {
    ReadingTimes.end(number, Clock.monotonic() - began, false)
    fail e
  }

  ReadingTimes.end(number, Clock.monotonic() - began, true)
  directory
}

// This is for any reading outside a freeze.
pub fn read_directory(source: OldSystem) -> Directory {
  claim if succeeds {
    last OldSystem.directory returned found and identical(found, result)
  }

  directory = timed(source)
  LeaverShares.note_directory(directory)
  directory
}

// How long the group's freeze would spend on a reading, which is no time if it needs none.
pub fn time_for(members: [Text]) -> Elapsed {
  if LeaverShares.has_one(members) { ReadingTimes.latest() } else { 0s }
}

// Its one permit is for work that mustn't be queued behind other such work for a slow directory.
// That's a freeze that only has time for its own reading, or a reading that's only made to be
// timed. Side by side, the freeze would run out of time, or the reading would seem slower than it
// is.
pub shared port Solo = semaphore.Semaphore

// Waits until a reading that began after this call has been timed. Those who wait together for the
// permit share one.
pub fn time_again(source: OldSystem) {
  earlier = ReadingTimes.count()
  semaphore.with_permit(Solo, () => {
    if not ReadingTimes.has_ended_since(earlier) { _ = read_directory(source) }
  }) catch _ {}
}

// A freeze reads the directory before it passes a leaver's share over. This shares those readings
// among the freezes that are waiting for one.
import semaphore
import tasks
import ./groups { Directory }
import ./old_system { OldSystem }
import ./readings
import ./service { Fault }

// The freezes' readings are numbered from 1, in the order that they begin.
data Reading { number: Int, directory: Frozen<Directory> }

pub shared port SharedReadings = ReadingLog { count, begin, keep, kept }

// A count is at least every number that has been given out, and those are never forgotten. So if a
// reading's number is above a count, it began after that count was taken, however the freezes'
// calls fall among each other.
pub type ReadingLog {
  begun: Int = 0,
  numbers_given: ProofOnly<List<Int>> = proof_only([]),
  latest: Reading? = none,
}
  claim every number in @numbers_given { number <= @begun }
  claim every method except [begin] {
    @begun == old @begun and @numbers_given == old @numbers_given
  }
  claim every method except [keep] { identical(@latest, old @latest) }

pub fn ReadingLog.new() -> ReadingLog {
  claim result.latest is none

  ReadingLog {}
}

fn ReadingLog.count(self) -> Int {
  claim every number in @numbers_given { number <= result }

  @begun
}

fn ReadingLog.begin(edit self) -> Int {
  claim @numbers_given == old @numbers_given + [result]
  claim result > (old self).count()

  @begun += 1
  @numbers_given = proof_only(@numbers_given + [@begun])
  @begun
}

fn ReadingLog.keep(edit self, take reading: Reading) {
  claim @latest is some(held) and identical(held, reading)

  @latest = reading
}

fn ReadingLog.kept(self) -> Reading? {
  claim identical(result, @latest)

  @latest
}

// Its one permit is for the freeze that's reading the directory.
pub shared port Reader = semaphore.Semaphore

// Returns a directory that was asked for after this call began. The freezes that wait together
// share one, so none waits for more than two: the one that's under way, and the next.
pub fn fresh(source: OldSystem) -> Frozen<Directory> {
  claim if succeeds {
    (last OldSystem.directory returned found and identical(found, result))
      or (last SharedReadings.count returned earlier
        and last SharedReadings.kept returned some(reading)
        and reading.number > earlier
        and identical(reading.directory, result))
  }

  // A reading gets its number before it's asked for, and is kept under that very number.
  claim SharedReadings.begin.calls.size <= 1
  claim before OldSystem.directory { SharedReadings.begin returned _ }
  claim before SharedReadings.keep(reading) {
    last SharedReadings.begin returned number
      and last OldSystem.directory returned found
      and reading.number == number
      and identical(found, reading.directory)
  }

  earlier = SharedReadings.count()
  semaphore.with_permit(Reader, () => {
    if SharedReadings.kept() is some(reading) and reading.number > earlier {
      return reading.directory
    }

    number = SharedReadings.begin()
    found = readings.timed(source) catch e { fail service.fault("read the directory", e) }
    directory = Frozen.of(found)
    SharedReadings.keep(Reading { number, directory })
    directory
  }) catch tasks.CancelReason(_) {
    fail Fault { reason: "can't read the directory in time", is_outage: true }
  }
}

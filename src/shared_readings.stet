// A freeze reads the directory before it passes a leaver's share over. This shares those readings
// among the freezes that are waiting for one.
import semaphore
import tasks
import ./groups { Directory }
import ./old_system { OldSystem }
import ./readings
import ./service { Fault }

// The freezes' readings are numbered from 1, in the order that they begin.
data Reading { number: Int, directory: Frozen<Directory> }

pub shared port SharedReadings = ReadingLog { count, begin, keep, kept }

pub type ReadingLog { begun: Int = 0, latest: Reading? = none }

pub fn ReadingLog.new() -> ReadingLog { ReadingLog {} }

fn ReadingLog.count(self) -> Int { @begun }

fn ReadingLog.begin(edit self) -> Int {
  @begun += 1
  @begun
}

fn ReadingLog.keep(edit self, take reading: Reading) { @latest = reading }

fn ReadingLog.kept(self) -> Reading? { @latest }

// Its one permit is for the freeze that's reading the directory.
pub shared port Reader = semaphore.Semaphore

// Returns a directory that was asked for after this call began. The freezes that wait together
// share one, so none waits for more than two: the one that's under way, and the next.
pub fn fresh(source: OldSystem) -> Frozen<Directory> {
  claim if succeeds {
    (last OldSystem.directory returned found and identical(found, result))
      or (last SharedReadings.count returned earlier
        and last SharedReadings.kept returned some(reading)
        and reading.number > earlier
        and identical(reading.directory, result))
  }

  claim before SharedReadings.keep(reading) {
    last SharedReadings.begin returned number
      and last OldSystem.directory returned found
      and reading.number == number
      and identical(found, reading.directory)
  }

  earlier = SharedReadings.count()
  semaphore.with_permit(Reader, () => {
    if SharedReadings.kept() is some(reading) and reading.number > earlier {
      return reading.directory
    }

    number = SharedReadings.begin()
    found = readings.timed(source) catch e { fail service.fault("read the directory", e) }
    directory = Frozen.of(found)
    SharedReadings.keep(Reading { number, directory })
    directory
  }) catch tasks.CancelReason(_) {
    fail Fault { reason: "can't read the directory in time", is_outage: true }
  }
}

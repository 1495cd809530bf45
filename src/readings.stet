// The readings of the directory that a freeze needs before it passes a leaver's share over.
import semaphore
import tasks
import ./groups { Directory }
import ./old_system { OldSystem }
import ./service { Fault }

// Readings are numbered from 1, in the order that they begin.
data Reading { number: Int, directory: Frozen<Directory> }

pub shared port Readings = ReadingLog { count, begin, keep, kept }

pub type ReadingLog { begun: Int = 0, latest_kept: Reading? = none }

pub fn ReadingLog.new() -> ReadingLog { ReadingLog {} }

fn ReadingLog.count(self) -> Int { @begun }

fn ReadingLog.begin(edit self) -> Int {
  @begun += 1
  @begun
}

fn ReadingLog.keep(edit self, take reading: Reading) { @latest_kept = reading }

fn ReadingLog.kept(self) -> Reading? { @latest_kept }

// It has one permit, for the freeze that's reading the directory.
pub shared port Reader = semaphore.Semaphore

// Returns a directory that was asked for after this call began. The freezes that wait together
// share one, so none waits for more than two: the one that's under way, and the next.
pub fn fresh(source: OldSystem) -> Frozen<Directory> {
  claim if succeeds {
    (last OldSystem.directory returned found and identical(found, result))
      or (last Readings.count returned earlier
        and last Readings.kept returned some(reading)
        and reading.number > earlier
        and identical(reading.directory, result))
  }

  claim before Readings.keep(reading) {
    last Readings.begin returned number
      and last OldSystem.directory returned found
      and reading.number == number
      and identical(found, reading.directory)
  }

  earlier = Readings.count()
  semaphore.with_permit(Reader, () => {
    if Readings.kept() is some(reading) and reading.number > earlier { return reading.directory }
    number = Readings.begin()
    directory =
      Frozen.of(source.directory() catch e { fail service.fault("read the directory", e) })
    Readings.keep(Reading { number, directory })
    directory
  }) catch tasks.CancelReason(_) {
    fail Fault { reason: "can't read the directory in time", is_outage: true }
  }
}

// How long the remaining changes would take, judging by those that have been made.
import ./mailbox { Change }

type Total = Int where it >= 0

// The changes that a group has made so far. `time` adds up how long each one took, so it doesn't
// depend on how many were made at once.
pub data Pace { calls: Total = 0, bytes: Total = 0, time: Duration = 0s }

// A copy takes one call to read the message, and one to store it.
fn calls_for(change: Change) -> Total {
  if change is :copy_message(_, _) { 2 } else { 1 }
}

fn bytes_for(change: Change) -> Total {
  if change is :copy_message(_, message) { message.size } else { 0 }
}

pub fn Pace.record(edit self, change: Change, took: Duration) {
  @calls += calls_for(change)
  @bytes += bytes_for(change)
  @time += took
}

// We can't tell how much of the time went on calls and how much on bytes, so this supposes
// whichever is worse for this change. It's none if there's nothing to judge by.
fn Pace.time_for(self, change: Change) -> Duration? {
  by_calls = try portion(@time, calls_for(change), @calls)
  by_bytes = try portion(@time, bytes_for(change), @bytes)
  max(by_calls, by_bytes)
}

fn portion(time: Duration, part: Total, whole: Total) -> Duration? {
  if part == 0 { return 0s }
  Duration.checked_from_micros(try time.micros().mul_div(part, whole, :ceiling))
}

// Estimates a freeze, which lists both sides, makes the changes, and lists both sides again.
pub fn Pace.freeze_time(
  self,
  changes: [Change],
  listing_time: Duration,
  connections: Int,
) -> Duration? {
  require connections >= 1

  var total = 0s, longest = 0s
  for change in changes {
    time = try @time_for(change)
    total += time
    longest = max(longest, time)
  }

  // At worst, the longest change starts when the connections have shared out all the others.
  listing_time * 2 + (total - longest) / connections + longest
}

// Half as much again is kept spare, for freezing, for switching and for mail that's yet to arrive.
pub fn fits(needed: Duration, limit: Duration) -> Bool { needed + needed / 2 <= limit }

fn copy_of(size: u32) -> Change {
  :copy_message("1", mailbox.Message { folder: "Inbox", is_read: false, size, sha256: "" })
}

// A message of 1,000 bytes has taken a second.
const measured = Pace { calls: 2, bytes: 1000, time: 1s }

test "with nothing left to copy, a freeze takes two listings" {
  expect Pace {}.freeze_time([], 3s, 4) == 6s
}

test "work that's unlike any so far has no estimate" {
  expect Pace {}.freeze_time([:remove_message("1")], 0s, 4) is none
  expect Pace { calls: 5, time: 1s }.freeze_time([copy_of(1)], 0s, 4) is none
}

test "connections share out many changes, but not a single large one" {
  expect measured.freeze_time(List.filled(9, copy_of(1000)), 0s, 1) == 9s
  expect measured.freeze_time(List.filled(9, copy_of(1000)), 0s, 4) == 3s
  expect measured.freeze_time([copy_of(9000)], 0s, 4) == 9s
}

test "a steady link is never taken for faster than it is" (
  per_call: u16,
  per_byte: u8,
  earlier: List<u16>,
  next: u32,
) {
  var pace = Pace {}
  for size in earlier + [1] {
    pace.record(copy_of(size), 2ms * per_call + 1us * per_byte * size)
  }

  expect match pace.time_for(copy_of(next)) {
    some(time) => time >= 2ms * per_call + 1us * per_byte * next
    none => i128(pace.time.micros()) * next > i128(1 << 60) * pace.bytes
  }
}

test "whatever came before, the last pass's changes only fit a limit that they'd have met" (
  passes: List<List<(u16?, u16)>>,
) {
  var estimator = Estimator {}
  for pass in passes {
    made = pass.map(((size, ms)) => (size.map(copy_of) else Change.remove_message("1"), 1ms * ms))
    estimator.record_pass(made)
    needed = estimator.estimate_freeze(made.map(each => each.0), 0s, 1)
      else panic("they were all measured")
    expect not fits(needed, 1ms * pass.sum(each => Int(each.1)) - 1us)
  }
}

test "a pass at the usual speed doesn't make it forget the earlier ones" {
  var pace = measured
  pace.blend_in([(:remove_message("1"), 600ms)])
  expect pace == Pace { calls: 3, bytes: 1000, time: 1.6s }
}

test "nor does any other pass that's no slower" (changes: List<(u16?, u8)>) {
  var pace = measured
  pace.blend_in(
    changes.map(((size, ms)) => (size.map(copy_of) else Change.remove_message("1"), 1ms * ms))
  )
  expect pace.time == measured.time + 1ms * changes.sum(each => Int(each.1))
}

test "however slow the earlier passes were, the next one's changes fit the time that they took" (
  earlier: List<(u16?, u32)>,
  size: u16,
  ms: u16,
) {
  var estimator = Estimator {}
  estimator.record_pass(
    earlier.map(((bytes, took)) => (bytes.map(copy_of) else Change.remove_message("1"), 1ms * took))
  )
  estimator.record_pass([(copy_of(size), 1ms * ms)])
  expect estimator.estimate_freeze([copy_of(size)], 0s, 1) is some(time) and time <= 1ms * ms
}

test "quick changes of other kinds don't make slow copying look as if it had recovered" {
  var estimator = Estimator { average: Pace { calls: 2000, bytes: 1_000_000, time: 1000s } }
  removals = List.filled(each(1, 20), (Change.remove_message("1"), 1ms))
  estimator.record_pass(removals + if each(false, true) { [(copy_of(1000), 1s)] } else { [] })
  expect estimator.estimate_freeze([copy_of(10)], 0s, 1) is some(time) and time > 900ms
}

test "there's no estimate if it would be too long for a Duration" {
  expect Pace { calls: 12, bytes: 1, time: 319s }.time_for(copy_of(3_621_849_137)) is none
}

test fits {
  20s, 30s     => true
  20.001s, 30s => false
  666us, 1ms   => true
  667us, 1ms   => false
}

// One freeze of a group, which ends in a switch or is lifted.
import tasks
import ./copier { Copier }
import ./departed { Departed }
import ./groups { Share }
import ./leaver_shares { LeaverShares }
import ./new_system { NewSystem }
import ./old_system { OldSystem }
import ./outages { Patience }
import ./service { Fault }
import ./shared_readings

// How long to go on trying to lift a freeze, even after the run has been told to stop.
pub const time_to_lift = 20s

pub type Obstacle =
  | out_of_time
  | stopped
  | unavailable
  | sharing_changed
  | switch_lost
  | still_differs(name: Text)
  | fault(reason: Text)
  | not_lifted(reason: Text)

// It's `unconfirmed` if the switch was asked for, and the old system never said how that ended.
pub type Ending = switched | stayed(Obstacle) | unconfirmed

spec fn is_ended(frozen_id: Str) -> Bool {
  OldSystem.switch(id: frozen_id) returned true or OldSystem.lift(id: frozen_id) called
}

// Whether the share is within the group, or names a leaver by a directory read for this attempt.
spec fn allows_switch(share: Share, members: [Text], departed: Departed) -> Bool {
  (members.has(share.owner) and members.has(share.delegate))
    or (last shared_readings.fresh returned found and departed.is_leftover(share, found.mailboxes))
}

// `id` has to be new. If the result is `unconfirmed`, it's still to be settled.
pub fn attempt(worker: Copier, members: [Text], limit: Duration, id: Str) -> Ending {
  // A switch needs a check that found no difference, and that was made under the same freeze.
  claim before OldSystem.switch(_, switched_id) {
    last Copier.first_that_differs(members: members) returned none
      and last OldSystem.freeze(id: switched_id, members: members) returned some(shares)
      and every share in shares { allows_switch(share, members, worker.source.departed) }
  }

  // A group only stays for a share that names nobody on the list, or was found to name no leaver.
  claim if result is :stayed(:sharing_changed) {
    last OldSystem.freeze returned some(shares) and any share in shares {
      not allows_switch(share, members, worker.source.departed)
        and (shared_readings.fresh returned _ or not worker.source.departed.is_leftover(share, []))
    }
  }

  // Any directory is read once the group is frozen, and none is read without a list.
  claim before OldSystem.directory { OldSystem.freeze returned some(_) }
  claim if worker.source.departed.names.is_empty() { OldSystem.directory never called }

  // A reading, its own or another's, is only looked for once the check is over.
  claim before shared_readings.fresh {
    OldSystem.freeze returned some(_) and Copier.first_that_differs returned none
  }

  claim before Copier.first_that_differs { shared_readings.fresh never called }

  claim before Copier.first_that_differs(_, _) { OldSystem.freeze returned some(_) }
  claim before NewSystem.write { Copier.first_that_differs never called }

  // There's one freeze, which has the limit, and is never just left.
  claim OldSystem.freeze.calls.size <= 1
  claim before OldSystem.freeze(_, frozen_id, _, asked) { frozen_id == id and asked == limit }
  claim after OldSystem.freeze(_, frozen_id) returned _ { is_ended(frozen_id) }
  claim after OldSystem.freeze(_, frozen_id) failed _ { is_ended(frozen_id) }

  // Nobody is told that they've switched, or stayed, without the old system's word for it.
  claim (result is :switched) == (OldSystem.switch returned true or OldSystem.lift returned false)
  claim if result is :stayed(_) {
    OldSystem.switch never called or OldSystem.switch returned false or OldSystem.lift returned true
  }

  claim if result is :unconfirmed { OldSystem.switch called }

  // If people may still be frozen, the operator is told.
  claim if result is :stayed(obstacle) {
    (obstacle is :not_lifted(_))
      == (OldSystem.lift never returned _ and OldSystem.freeze never returned none)
  }

  ending = tasks.limit_waits(limit, () => freeze_and_switch(worker, id, members, limit))
  if ending is :switched { return :switched }

  // A call to freeze that failed may still have been carried out, so it's lifted too. Lifting also
  // settles a switch whose answer was lost.
  is_lifted = tasks.uncanceled(time_to_lift, () => lift(worker.source, id)) catch fault {
    if ending is :stayed(:unavailable) | :unconfirmed { return ending }
    return :stayed(:not_lifted(fault.reason))
  }

  if not is_lifted { return :switched }
  match ending {
    :unconfirmed => :stayed(:switch_lost)
    :stayed(:out_of_time) if tasks.is_canceled() => :stayed(:stopped)
    else => ending
  }
}

type LiftResult = lifted | switched | failed(Fault)

// Returns false if the freeze had already ended in a switch. A call may hang for all the time that
// there is, so every few seconds another starts beside it.
fn lift(source: OldSystem, id: Str) -> Bool {
  claim OldSystem.lift(id: id) called
  claim succeeds == (OldSystem.lift returned _)
  claim if succeeds { result == (OldSystem.lift never returned false) }

  results = tasks.map([0s, 5s, 10s, 15s], delay => {
    if delay > 0s and tasks.sleep(delay) is not :woke { return none }
    ended = keep_lifting(source, id)
    tasks.cancel_siblings()
    some(ended)
  })

  if results.has(:switched) { return false }
  if results.has(:lifted) { return true }
  some(:failed(fault)) = results[0] else panic("the first call is always made")
  fail fault
}

// People are waiting, so this outlasts the usual retries, until its caller's deadline.
fn keep_lifting(source: OldSystem, id: Str) -> LiftResult {
  claim OldSystem.lift(id: id) called
  claim (result is :lifted) == (OldSystem.lift returned true)
  claim (result is :switched) == (OldSystem.lift returned false)

  loop {
    is_lifted = source.lift(id) catch fault {
      if tasks.sleep(500ms) is not :woke { return :failed(fault) }
      continue
    }

    return if is_lifted { :lifted } else { :switched }
  }
}

// Asks once more how an unconfirmed switch ended, when the old system is back. Any answer to a
// listing shows that it is. Waiting for the lift itself would keep the move from ending if only the
// freezes were out of order.
pub fn settle(source: OldSystem, members: [Text], id: Str, patience: Patience) -> Ending {
  claim before OldSystem.list(_, name) { members.has(name) }
  claim before OldSystem.lift(_, lifted_id) { lifted_id == id }
  claim (result is :switched) == (OldSystem.lift returned false)
  claim (result is :stayed(_)) == (OldSystem.lift returned true)

  _ = patience.wait_out(fault => fault.is_outage, () => source.list(members[0])) catch _ {}
  is_lifted = tasks.limit_waits(time_to_lift, () => source.lift(id)) catch _ { return :unconfirmed }
  if is_lifted { :stayed(:switch_lost) } else { :switched }
}

fn freeze_and_switch(worker: Copier, id: Str, members: [Text], limit: Duration) -> Ending {
  freeze_and_finish(worker, id, members, limit) catch e {
    return match e {
      Obstacle(obstacle) => :stayed(obstacle)
      Fault(_) if tasks.is_canceled() => :stayed(:out_of_time)
      Fault(fault) => :stayed(:fault(fault.reason))
    }
  }

  is_switched = worker.source.switch(id) catch _ { return :unconfirmed }
  if is_switched { :switched } else { :stayed(:out_of_time) }
}

// Succeeds only if the group is ready to switch.
fn freeze_and_finish(worker: Copier, id: Str, members: [Text], limit: Duration) {
  shares = worker.source.freeze(id, members, limit) else fail Obstacle.unavailable
  loose = groups.shares_beyond(members, shares)
  if not loose.all(share => worker.source.departed.is_named_in(share)) {
    fail Obstacle.sharing_changed
  }

  // If this freeze is lifted, the group's next estimate has to allow for reading the directory.
  if loose.first() is some(share) { LeaverShares.note_freeze(members, share) }

  // After one failure the group can't switch, so nobody is kept frozen for the other changes.
  results = worker.work_through(worker.survey(members), max_failures: 1)
  if copier.rejections(results) is some(reason) { fail Obstacle.fault(reason) }
  if worker.first_that_differs(members) is some(name) { fail Obstacle.still_differs(name) }

  // This comes last, to leave the least time for a leaver to come back unseen.
  if not are_leftovers(worker.source, loose) { fail Obstacle.sharing_changed }
}

// Whether each share names a leaver. The directory that the group came from may be hours old, and
// somebody on the list may have been given a mailbox since.
fn are_leftovers(source: OldSystem, shares: [Share]) -> Bool {
  if shares.is_empty() { return true }
  source.departed.sort_out(shares, shared_readings.fresh(source).mailboxes).counted.is_empty()
}

// Takes one group through catch-up passes, until it switches or runs out of tries.
import io
import semaphore
import tasks
import ./copier { Copier }
import ./cutover { Ending }
import ./estimate { Paces }
import ./old_system { OldSystem }
import ./one_pass { make_pass }
import ./outcomes { Freeze, Outcome, State }
import ./policies { Policy }
import ./readings { Readings }
import ./report
import ./roster { Roster, Ticket }

// There's a place for each group that may be worked on at once. The rest queue for them in order.
pub shared port Places = semaphore.Semaphore

// An attempt that's unconfirmed ends however it's settled.
pub spec fn freeze_ended(members: [Text], wanted: Ending) -> Bool {
  (wanted is not :unconfirmed
      and any cutover.attempt(_, frozen) returned ending { frozen == members and ending == wanted })
    or any cutover.settle(_, frozen) returned ending { frozen == members and ending == wanted }
}

// Any tries that the group has had before count against the policy. There's no outcome if the move
// was stopped, or the ticket lapsed, before the group got a place.
pub fn move_group(worker: Copier, ticket: Ticket, policy: Policy) -> Outcome? {
  spec members = ticket.members
  claim before make_pass(_, passed) { passed == members }
  claim before OldSystem.freeze(_, _, frozen, limit) {
    frozen == members and limit == policy.freeze_limit
  }

  // A switch that's unconfirmed is always settled, by asking about that very freeze.
  claim after cutover.attempt(_, frozen, _, id) returned :unconfirmed {
    cutover.settle(members: frozen, id: id) returned _
  }

  claim before cutover.settle(_, frozen, id) {
    frozen == members and cutover.attempt(members: frozen, id: id) returned :unconfirmed
  }

  claim every cutover.attempt(_, frozen) returned ending {
    ending is not :switched
      or (frozen == members and result is some(outcome) and outcome.ending() == ending)
  }

  claim every cutover.settle(_, frozen) returned ending {
    ending is :stayed(_)
      or (frozen == members and result is some(outcome) and outcome.ending() == ending)
  }

  claim if result is some(outcome) and outcome.ending() is some(reported) {
    freeze_ended(members, reported)
  }

  var latest: Outcome? = none, excused_pass = 0
  loop {
    turn = semaphore.with_permit(Places, () => {
      if not Roster.begin_turn(ticket) { return none }
      some(take_turn(worker, ticket.members, policy, Roster.latest_outcome(ticket.members)))
    }) catch _ {
      none
    }

    // It has given up its place by now, so its waiting holds up nobody else.
    var outcome = turn else return latest
    if outcome.state is :tried_freeze(:unconfirmed, freeze) {
      outcome.state = settle(worker, ticket.members, freeze, policy)
      io.print_error(report.progress(ticket.members, outcome.passes, outcome.state))
    }

    // If the reading turns out to be quick enough after all, the pass is made again, but only once.
    if outcome.state is :slow_directory(_, mail_time, _) {
      readings.time_again(worker.source)
      would_fit = estimate.fits(mail_time + Readings.time_for(ticket.members), policy.freeze_limit)
      if would_fit and outcome.passes != excused_pass {
        excused_pass = outcome.passes
        outcome.passes -= 1
      } else {
        io.print_error(report.progress(ticket.members, outcome.passes, outcome.state))
      }
    }

    // This is part of the turn, so that it holds back any new group that its members are in too.
    thaw = outcome.time_to_thaw(policy)
    if thaw > 0s { _ = tasks.sleep(thaw) }
    is_last = not outcome.is_due_another_pass(policy)
    is_valid = Roster.end_turn(ticket, outcome, is_last)
    if is_last or not is_valid { return outcome }

    // It only joins the queue once its pause is over, so no place is kept waiting for it.
    if tasks.sleep(max(policy.pause - thaw, 0s)) is not :woke { return outcome }
    latest = outcome
  }
}

fn settle(worker: Copier, members: [Text], freeze: Freeze, policy: Policy) -> State {
  began = Clock.monotonic()
  ending = cutover.settle(worker.source, members, freeze.id, policy.patience())
  :tried_freeze(ending, Freeze { ..freeze, time: freeze.time + (Clock.monotonic() - began) })
}

// Makes a pass, and more for as long as the group is gaining.
fn take_turn(worker: Copier, members: [Text], policy: Policy, earlier: Outcome?) -> Outcome {
  claim before make_pass {
    make_pass never failed and every make_pass returned state {
      state is :behind(left, _, began_with) and left < began_with
    }
  }

  // A freeze that switched the group, or may have, is always the one in the outcome.
  claim every cutover.attempt(_, frozen, _) returned ending {
    frozen == members and (ending is :stayed(_) or result.ending() == ending)
  }

  claim every cutover.attempt(_, _, _, id) returned ending {
    ending is not :unconfirmed or (result.state is :tried_freeze(_, freeze) and freeze.id == id)
  }

  claim if result.ending() is some(reported) {
    any cutover.attempt(_, frozen, _) returned ending { frozen == members and ending == reported }
  }

  var paces = earlier?.paces else Paces {}
  var passes = earlier?.passes else 0, freezes = earlier?.freezes else 0
  loop {
    state = make_pass(worker, members, policy.freeze_limit, edit paces) catch fault {
      if tasks.is_canceled() { :stopped } else { :failed(fault.reason) }
    }

    if state is not :outage(_, _) { passes += 1 }
    if state is :tried_freeze(ending, _) and ending is not :stayed(:unavailable) { freezes += 1 }

    // These two are reported once they've been followed up.
    if state is not :tried_freeze(:unconfirmed, _) | :slow_directory(_, _, _) {
      io.print_error(report.progress(members, passes, state))
    }

    outcome = Outcome { state, passes, freezes, paces }
    keeps_place = state.is_gaining() and outcome.is_due_another_pass(policy)
    if not keeps_place or tasks.sleep(policy.pause) is not :woke { return outcome }
  }
}

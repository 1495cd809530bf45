// Takes one group through its turns, until it switches or runs out of tries. In a turn, it makes
// passes while it holds a place, and then waits for anything that it needs no place for.
import io
import semaphore
import tasks
import ./copier { Copier }
import ./cutover { Ending }
import ./estimate
import ./old_system { OldSystem }
import ./one_pass { make_pass }
import ./outcomes { Freeze, History, Outcome, State }
import ./policies { Policy }
import ./readings
import ./report
import ./roster { Roster, Ticket }

// There's a place for each group that may be worked on at once. The rest queue for them in order.
pub shared port Places = semaphore.Semaphore

// Whether a freeze of just these people ended in that way. One that's unconfirmed ends however it's
// settled.
pub spec fn freeze_ended(members: [Text], wanted: Ending) -> Bool {
  (wanted is not :unconfirmed
      and any cutover.attempt(_, frozen) returned ending { frozen == members and ending == wanted })
    or any cutover.settle(_, frozen) returned ending { frozen == members and ending == wanted }
}

// Any tries that the group has had before count against the policy. There's no outcome if the move
// was stopped, or the ticket lapsed, before the group got a place.
pub fn move_group(worker: Copier, ticket: Ticket, policy: Policy) -> Outcome? {
  spec members = ticket.members
  claim before make_pass(_, passed) { passed == members }
  claim before OldSystem.freeze(_, _, frozen, limit) {
    frozen == members and limit == policy.freeze_limit
  }

  // A switch that's unconfirmed is always settled, by asking about that very freeze.
  claim after cutover.attempt(_, frozen, _, id) returned :unconfirmed {
    cutover.settle(members: frozen, id: id) returned _
  }

  claim before cutover.settle(_, frozen, id) {
    frozen == members and cutover.attempt(members: frozen, id: id) returned :unconfirmed
  }

  claim every cutover.attempt(_, frozen) returned ending {
    ending is not :switched
      or (frozen == members and result is some(outcome) and outcome.ending() == ending)
  }

  claim every cutover.settle(_, frozen) returned ending {
    ending is :stayed(_)
      or (frozen == members and result is some(outcome) and outcome.ending() == ending)
  }

  claim if result is some(outcome) and outcome.ending() is some(reported) {
    freeze_ended(members, reported)
  }

  var history = Roster.history_of(ticket.members), latest: Outcome? = none
  loop {
    invariant cutover.attempt never returned :switched
    invariant every cutover.settle returned ending { ending is :stayed(_) }

    state = take_turn(worker, ticket, policy, edit history) else return latest
    outcome = Outcome { state, history }
    if not wait_to_queue_again(ticket, outcome, policy) { return outcome }
    latest = outcome
  }
}

// Queues for a place, and returns how the turn's last pass ended.
fn take_turn(worker: Copier, ticket: Ticket, policy: Policy, edit history: History) -> State? {
  leaving = semaphore.with_permit(Places, () => {
    if not Roster.begin_turn(ticket) { return none }
    some(make_passes(worker, ticket.members, policy, edit history))
  }) catch _ {
    none
  }

  match try leaving {
    :after_pass(state) => follow_up(worker, ticket.members, policy, state, edit history)
    :stopped_in_pause(state) => state
  }
}

// When a group leaves its place, and how its last pass ended.
type Leaving =
  | after_pass(State)        // which is still to be counted
  | stopped_in_pause(State)  // so the pass has been counted

// Makes a pass, and more for as long as the group is gaining.
fn make_passes(worker: Copier, members: [Text], policy: Policy, edit history: History) -> Leaving {
  claim before make_pass {
    make_pass never failed and every make_pass returned state {
      state is :behind(left, _, began_with) and left < began_with
    }
  }

  // A freeze that switched the group, or may have, is always the one in the result.
  claim every cutover.attempt(_, frozen, _, id) returned ending {
    frozen == members
      and (ending is :stayed(_)
        or result is :after_pass(:tried_freeze(kept, freeze))
          and kept == ending
          and freeze.id == id)
  }

  claim if result is :after_pass(:tried_freeze(reported, _)) {
    any cutover.attempt(_, frozen, _) returned ending { frozen == members and ending == reported }
  }

  claim result is not :stopped_in_pause(:tried_freeze(_, _))

  loop {
    state = make_pass(worker, members, policy.freeze_limit, edit history.estimator) catch fault {
      if tasks.is_canceled() { :stopped } else { :failed(fault.reason) }
    }

    keeps_place = state.is_gaining() and history.after(state).has_tries_left(policy)
    if not keeps_place { return :after_pass(state) }
    count_pass(members, state, edit history)
    if tasks.sleep(policy.pause) is not :woke { return :stopped_in_pause(state) }
  }
}

// Finds out what the turn's last pass left open, and then counts it. The group has left its place
// by now, so this waiting holds up nobody else.
fn follow_up(
  worker: Copier,
  members: [Text],
  policy: Policy,
  take state: State,
  edit history: History,
) -> State {
  if state is :tried_freeze(:unconfirmed, freeze) {
    state = settle(worker, members, freeze, policy)
  }

  // If the directory turns out to be quick enough after all, the pass is made again, but only once.
  if state is :slow_directory(_, mail_time, _) {
    readings.time_again(worker.source)
    would_fit = estimate.fits(mail_time + readings.time_for(members), policy.freeze_limit)
    if would_fit and not history.is_repeating {
      history.is_repeating = true
      return state
    }
  }

  count_pass(members, state, edit history)
  state
}

fn settle(worker: Copier, members: [Text], freeze: Freeze, policy: Policy) -> State {
  began = Clock.monotonic()
  ending = cutover.settle(worker.source, members, freeze.id, policy.patience())
  :tried_freeze(ending, Freeze { ..freeze, time: freeze.time + (Clock.monotonic() - began) })
}

// All of a group's progress is printed here.
fn count_pass(members: [Text], state: State, edit history: History) {
  history = history.after(state)
  io.print_error(report.progress(members, history.passes, state))
}

// Ends the turn, and sits out the pause, so that no place is kept waiting for the group. Returns
// false if it gets no more turns.
fn wait_to_queue_again(ticket: Ticket, outcome: Outcome, policy: Policy) -> Bool {
  // The thaw is part of the turn, so that it holds back any new group that its members are in too.
  thaw = outcome.time_to_thaw(policy)
  if thaw > 0s { _ = tasks.sleep(thaw) }

  is_last = not outcome.is_due_another_pass(policy)
  is_valid = Roster.end_turn(ticket, outcome, is_last)
  if is_last or not is_valid { return false }
  tasks.sleep(max(policy.pause - thaw, 0s)) is :woke
}

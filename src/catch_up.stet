// Takes one group through catch-up passes, until it switches or runs out of tries.
import cli
import io
import semaphore
import tasks
import uuid
import ./copier { Copier }
import ./cutover { Ending }
import ./estimate { Paces }
import ./outages { Outages, Patience }
import ./ranges { Count, Span }
import ./readings { Readings, Solo }
import ./report
import ./roster { Roster, Ticket }
import ./new_system { NewSystem }
import ./old_system { OldSystem }

pub data Policy is cli.Cli {
  freeze_limit: Span = 30s,  // the longest that a freeze may last
  passes: Count = 10,        // give up on a group after N passes
  freezes: Count = 3,        // or after N freezes that had to be lifted
  pause: Span = 10s,         // how long to wait between a group's passes
  outage_limit: Span = 1h,   // how long to wait for a system that's down
  stop_after: Span?,         // stop the whole move after this long
}

pub fn Policy.patience(self) -> Patience { Patience { pause: @pause, limit: @outage_limit } }

// How a group's latest pass ended.
pub type State =
  | behind(changes: Size, needed: Duration?, began_with: Size)
  | slow_directory(changes: Size, rest: Duration, reading: Duration)  // the rest alone would fit
  | failed(reason: Text)
  | outage(reason: Text, lasted: Duration)  // it stopped the opening listing
  | stopped
  | tried_freeze(ending: Ending, freeze: Freeze)

pub data Freeze { id: Text, time: Duration }

fn State.is_gaining(self) -> Bool { self is :behind(left, _, began_with) and left < began_with }

pub data Outcome { state: State, passes: Int, freezes: Int, paces: Paces }

// It's none if the last pass didn't get as far as a freeze.
pub fn Outcome.ending(self) -> Ending? {
  if @state is :tried_freeze(ending, _) { ending } else { none }
}

fn Outcome.has_tries_left(self, policy: Policy) -> Bool {
  @passes < policy.passes and @freezes < policy.freezes
}

fn Outcome.is_due_another_pass(self, policy: Policy) -> Bool {
  match @state {
    // A group whose sharing has changed is about to become part of another.
    :tried_freeze(:switched | :unconfirmed | :stayed(:sharing_changed), _) => false
    :outage(_, lasted) if lasted >= policy.outage_limit => false
    else => @has_tries_left(policy)
  }
}

// A freeze that wasn't lifted has to run out before the next pass, or later ones would be refused.
fn Outcome.time_to_thaw(self, policy: Policy) -> Duration {
  may_be_frozen = @ending() is some(:stayed(:not_lifted(_)))
  if may_be_frozen and @has_tries_left(policy) { policy.freeze_limit } else { 0s }
}

// A group that was set aside for a new share carries on if it turns out to be a group after all.
pub fn Outcome.can_resume(self, policy: Policy) -> Bool {
  @is_due_another_pass(policy)
    or (@ending() is some(:stayed(:sharing_changed)) and @has_tries_left(policy))
}

// There's a place for each group that may be worked on at once. The rest queue for them in order.
pub shared port Places = semaphore.Semaphore

// An attempt that's unconfirmed ends however it's settled.
pub spec fn freeze_ended(members: [Text], wanted: Ending) -> Bool {
  (wanted is not :unconfirmed
      and any cutover.attempt(_, frozen) returned ending { frozen == members and ending == wanted })
    or any cutover.settle(_, frozen) returned ending { frozen == members and ending == wanted }
}

// Any tries that the group has had before count against the policy. There's no outcome if the move
// was stopped, or the ticket lapsed, before the group got a place.
pub fn move_group(worker: Copier, ticket: Ticket, policy: Policy) -> Outcome? {
  spec members = ticket.members
  claim before make_pass(_, passed) { passed == members }
  claim before OldSystem.freeze(_, _, frozen, limit) {
    frozen == members and limit == policy.freeze_limit
  }

  // A switch that's unconfirmed is always settled, by asking about that very freeze.
  claim after cutover.attempt(_, frozen, _, id) returned :unconfirmed {
    cutover.settle(members: frozen, id: id) returned _
  }

  claim before cutover.settle(_, frozen, id) {
    frozen == members and cutover.attempt(members: frozen, id: id) returned :unconfirmed
  }

  claim every cutover.attempt(_, frozen) returned ending {
    ending is not :switched
      or (frozen == members and result is some(outcome) and outcome.ending() == ending)
  }

  claim every cutover.settle(_, frozen) returned ending {
    ending is :stayed(_)
      or (frozen == members and result is some(outcome) and outcome.ending() == ending)
  }

  claim if result is some(outcome) and outcome.ending() is some(reported) {
    freeze_ended(members, reported)
  }

  var latest: Outcome? = none, excused_pass = 0
  loop {
    turn = semaphore.with_permit(Places, () => {
      if not Roster.begin_turn(ticket) { return none }
      some(take_turn(worker, ticket.members, policy, Roster.latest_outcome(ticket.members)))
    }) catch _ {
      none
    }

    // It has given up its place by now, so its waiting holds up nobody else.
    var outcome = turn else return latest
    if outcome.state is :tried_freeze(:unconfirmed, freeze) {
      outcome.state = settle(worker, ticket.members, freeze, policy)
      io.print_error(report.progress(ticket.members, outcome.passes, outcome.state))
    }

    // If the reading turns out to be quick enough after all, the pass is made again, but only once.
    if outcome.state is :slow_directory(_, rest, _) {
      readings.time_again(worker.source)
      would_fit = estimate.fits(rest + Readings.time_for(ticket.members), policy.freeze_limit)
      if would_fit and outcome.passes != excused_pass {
        excused_pass = outcome.passes
        outcome.passes -= 1
      } else {
        io.print_error(report.progress(ticket.members, outcome.passes, outcome.state))
      }
    }

    // This is part of the turn, so that it holds back any new group that its members are in too.
    thaw = outcome.time_to_thaw(policy)
    if thaw > 0s { _ = tasks.sleep(thaw) }
    is_last = not outcome.is_due_another_pass(policy)
    is_valid = Roster.end_turn(ticket, outcome, is_last)
    if is_last or not is_valid { return outcome }

    // It only joins the queue once its pause is over, so no place is kept waiting for it.
    if tasks.sleep(max(policy.pause - thaw, 0s)) is not :woke { return outcome }
    latest = outcome
  }
}

fn settle(worker: Copier, members: [Text], freeze: Freeze, policy: Policy) -> State {
  began = Clock.monotonic()
  ending = cutover.settle(worker.source, members, freeze.id, policy.patience())
  :tried_freeze(ending, Freeze { ..freeze, time: freeze.time + (Clock.monotonic() - began) })
}

// Makes a pass, and more for as long as the group is gaining.
fn take_turn(worker: Copier, members: [Text], policy: Policy, earlier: Outcome?) -> Outcome {
  claim before make_pass {
    make_pass never failed and every make_pass returned state {
      state is :behind(left, _, began_with) and left < began_with
    }
  }

  // A freeze that switched the group, or may have, is always the one in the outcome.
  claim every cutover.attempt(_, frozen, _) returned ending {
    frozen == members and (ending is :stayed(_) or result.ending() == ending)
  }

  claim every cutover.attempt(_, _, _, id) returned ending {
    ending is not :unconfirmed or (result.state is :tried_freeze(_, freeze) and freeze.id == id)
  }

  claim if result.ending() is some(reported) {
    any cutover.attempt(_, frozen, _) returned ending { frozen == members and ending == reported }
  }

  var paces = earlier?.paces else Paces {}
  var passes = earlier?.passes else 0, freezes = earlier?.freezes else 0
  loop {
    state = make_pass(worker, members, policy.freeze_limit, edit paces) catch fault {
      if tasks.is_canceled() { :stopped } else { :failed(fault.reason) }
    }

    if state is not :outage(_, _) { passes += 1 }
    if state is :tried_freeze(ending, _) and ending is not :stayed(:unavailable) { freezes += 1 }

    // These two are reported once they've been followed up.
    if state is not :tried_freeze(:unconfirmed, _) | :slow_directory(_, _, _) {
      io.print_error(report.progress(members, passes, state))
    }

    outcome = Outcome { state, passes, freezes, paces }
    keeps_place = state.is_gaining() and outcome.is_due_another_pass(policy)
    if not keeps_place or tasks.sleep(policy.pause) is not :woke { return outcome }
  }
}

// Copies what's outstanding, and freezes the group if what happened meanwhile fits the limit.
fn make_pass(worker: Copier, members: [Text], limit: Span, edit paces: Paces) -> State {
  // No call is about anyone outside the group.
  claim before NewSystem.open_import(_, name) { members.has(name) }
  claim before NewSystem.write(_, name) { members.has(name) }
  claim before OldSystem.list(_, name) { members.has(name) }
  claim before OldSystem.fetch(_, name) { members.has(name) }

  // The estimate is of all that's left once the copying is over, and of any reading of the
  // directory that the group is known to need. It's at most 2/3 of the limit.
  claim before cutover.attempt(_, frozen, allowed) {
    allowed == limit
      and last Copier.survey(members: frozen) returned jobs
      and last Paces.freeze_time(_, estimated, _, worker.connections) returned some(time)
      and estimated == jobs.map(job => job.change)
      and last Readings.time_for(members: frozen) returned reading
      and reading >= 0s
      and (time.micros() + reading.micros()) * 3 <= limit.micros() * 2
  }

  claim before Paces.freeze_time {
    after Copier.work_through returned _ { Copier.survey returned _ }
  }

  claim before cutover.attempt {
    last Copier.work_through returned made and every each in made { each is not :rejected(_) }
  }

  claim if succeeds and result is :behind(at_end, _, at_start) {
    last Copier.work_through(_, first) returned _
      and last Copier.survey returned second
      and at_start == first.size
      and at_end == second.size
  }

  // A pass that isn't counted has copied nothing and frozen nobody.
  claim if succeeds and result is :outage(_, _) {
    Copier.work_through never called
      and cutover.attempt never called
      and any Copier.survey failed cause { cause.is_outage }
  }

  pass_began = Clock.monotonic()
  outstanding = worker.survey(members) catch fault {
    if fault.is_outage and not tasks.is_canceled() {
      return :outage(fault.reason, Outages.record(members, pass_began, Clock.monotonic()))
    }

    Outages.reset(members)
    fail fault
  }

  Outages.reset_all()
  began_with = outstanding.size
  results = worker.work_through(outstanding)
  paces.record_pass(copier.timings(results))
  if copier.rejections(results) is some(reason) { return :failed(reason) }

  // A freeze may have to wait for another's reading before its own. If there's only time for one,
  // it waits for the directory to be free first, and then looks again at what's left.
  state = freeze_if_it_fits(worker, members, limit, paces, began_with, reading_count: 2)
  if not (state is :slow_directory(_, rest, reading) and estimate.fits(rest + reading, limit)) {
    return state
  }

  semaphore.with_permit(
    Solo,
    () => freeze_if_it_fits(worker, members, limit, paces, began_with, reading_count: 1),
  ) catch tasks.CancelReason(_) {
    :stopped
  }
}

fn freeze_if_it_fits(
  worker: Copier,
  members: [Text],
  limit: Span,
  paces: Paces,
  began_with: Size,
  reading_count: Count,
) -> State {
  listing_began = Clock.monotonic()
  left = worker.survey(members).map(job => job.change)
  needed = paces.freeze_time(left, Clock.monotonic() - listing_began, worker.connections)
  reading = Readings.time_for(members)
  rest = needed else return :behind(left.size, none, began_with)
  if not estimate.fits(rest, limit) { return :behind(left.size, rest + reading, began_with) }
  if not estimate.fits(rest + reading * reading_count, limit) {
    return :slow_directory(left.size, rest, reading)
  }

  id = "{uuid.v4(Random.bytes(16))}"
  freeze_began = Clock.monotonic()
  ending = cutover.attempt(worker, members, limit, id)
  :tried_freeze(ending, Freeze { id, time: Clock.monotonic() - freeze_began })
}

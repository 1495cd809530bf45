// Takes one group through catch-up passes, until it switches or runs out of tries.
import cli
import io
import tasks
import ./copier { Copier }
import ./cutover { Ending }
import ./estimate { Pace }
import ./ranges { Count, Span }
import ./report

pub data Policy is cli.Cli {
  freeze_limit: Span = 30s,  // the longest that a freeze may last
  passes: Count = 10,        // give up on a group after N passes
  freezes: Count = 3,        // or after N freezes that had to be lifted
  pause: Span = 10s,         // how long to wait between a group's passes
  stop_after: Span?,         // stop the whole move after this long
}

// How a group's latest pass ended.
pub type State =
  | behind(changes: Size, needed: Duration?)
  | failed(reason: Text)
  | stopped
  | tried_freeze(ending: Ending, time: Duration)

pub data Outcome { state: State, passes: Int, freezes: Int }

// It's none if the last pass didn't get as far as a freeze.
pub fn Outcome.ending(self) -> Ending? {
  if @state is :tried_freeze(ending, _) { ending } else { none }
}

fn Outcome.has_tries_left(self, policy: Policy) -> Bool {
  @passes < policy.passes and @freezes < policy.freezes
}

// A group that was set aside for a new share carries on if it turns out to be a group after all.
pub fn Outcome.can_resume(self, policy: Policy) -> Bool {
  @ending() is some(:stayed(:sharing_changed)) and @has_tries_left(policy)
}

// The tries in an `earlier` outcome count against the policy.
pub fn move_group(worker: Copier, members: [Text], policy: Policy, earlier: Outcome?) -> Outcome {
  claim before cutover.attempt(_, frozen, limit) {
    frozen == members and limit == policy.freeze_limit
  }

  // A freeze that switched the group, or may have, is always the one in the outcome.
  claim every cutover.attempt(_, frozen, _) returned ending {
    frozen == members and (ending is :stayed(_) or result.ending() == ending)
  }

  claim if result.ending() is some(reported) {
    any cutover.attempt(_, frozen, _) returned ending { frozen == members and ending == reported }
  }

  var pace = Pace {}, passes = earlier?.passes else 0, freezes = earlier?.freezes else 0
  loop {
    state = make_pass(worker, members, policy.freeze_limit, edit pace) catch fault {
      if tasks.is_canceled() { :stopped } else { :failed(fault.reason) }
    }

    passes += 1
    if state is :tried_freeze(ending, _) and ending is not :stayed(:unavailable) { freezes += 1 }
    io.print_error(report.progress(members, passes, state))

    // A group whose sharing has changed is about to become part of another.
    is_over = state is :tried_freeze(:switched | :unconfirmed | :stayed(:sharing_changed), _)
    outcome = Outcome { state, passes, freezes }
    if is_over or not outcome.has_tries_left(policy) or tasks.sleep(policy.pause) is not :woke {
      return outcome
    }
  }
}

// Copies what's outstanding, and freezes the group if what happened meanwhile fits the limit.
fn make_pass(worker: Copier, members: [Text], limit: Span, edit pace: Pace) -> State {
  // The estimate is of all that's left once the copying is over, and is at most 2/3 of the limit.
  claim before cutover.attempt(_, frozen, allowed) {
    allowed == limit
      and last Copier.survey(members: frozen) returned jobs
      and last Pace.freeze_time(_, estimated, _, worker.connections) returned some(time)
      and estimated == jobs.map(job => job.change)
      and time.micros() * 3 <= limit.micros() * 2
  }

  claim before Pace.freeze_time {
    after Copier.work_through returned _ { Copier.survey returned _ }
  }

  results = worker.work_through(worker.survey(members))
  pace.record_pass(copier.timings(results))
  if copier.rejections(results) is some(reason) { return :failed(reason) }

  listing_began = Clock.monotonic()
  left = worker.survey(members).map(job => job.change)
  needed = pace.freeze_time(left, Clock.monotonic() - listing_began, worker.connections)
  if not (needed is some(time) and estimate.fits(time, limit)) { return :behind(left.size, needed) }

  freeze_began = Clock.monotonic()
  ending = cutover.attempt(worker, members, limit)
  :tried_freeze(ending, Clock.monotonic() - freeze_began)
}

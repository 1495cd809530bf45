// One pass over a group's mail, which ends in a freeze if what's left fits the limit.
import semaphore
import tasks
import uuid
import ./copier { Copier }
import ./cutover
import ./estimate { Estimator }
import ./new_system { NewSystem }
import ./old_system { OldSystem }
import ./outages { Outages }
import ./outcomes { Freeze, State }
import ./ranges { Span }
import ./readings { Solo }

// Copies what's outstanding, and freezes the group if what happened meanwhile fits the limit.
pub fn make_pass(worker: Copier, members: [Text], limit: Span, edit estimator: Estimator) -> State {
  // No call is about anyone outside the group.
  claim before NewSystem.open_import(_, name) { members.has(name) }
  claim before NewSystem.write(_, name) { members.has(name) }
  claim before OldSystem.list(_, name) { members.has(name) }
  claim before OldSystem.fetch(_, name) { members.has(name) }

  // The estimate is of all that's left once the copying is over, and of any reading of the
  // directory that the group is known to need. It's at most 2/3 of the limit.
  claim before cutover.attempt(_, frozen, allowed) {
    allowed == limit
      and last Copier.survey(members: frozen) returned jobs
      and last Estimator.estimate_freeze(_, estimated, _, worker.connections) returned some(time)
      and estimated == jobs.map(job => job.change)
      and last readings.time_for(members: frozen) returned reading
      and reading >= 0s
      and (time.micros() + reading.micros()) * 3 <= limit.micros() * 2
  }

  claim before Estimator.estimate_freeze {
    after Copier.work_through returned _ { Copier.survey returned _ }
  }

  claim before cutover.attempt {
    last Copier.work_through returned made and every each in made { each is not :rejected(_) }
  }

  claim if succeeds and result is :behind(at_end, _, at_start) {
    last Copier.work_through(_, first) returned _
      and last Copier.survey returned second
      and at_start == first.size
      and at_end == second.size
  }

  // A pass that isn't counted has copied nothing and frozen nobody.
  claim if succeeds and result is :outage(_, _) {
    Copier.work_through never called
      and cutover.attempt never called
      and any Copier.survey failed cause { cause.is_outage }
  }

  pass_began = Clock.monotonic()
  outstanding = worker.survey(members) catch fault {
    if fault.is_outage and not tasks.is_canceled() {
      return :outage(fault.reason, Outages.record(members, pass_began, Clock.monotonic()))
    }

    Outages.reset(members)
    fail fault
  }

  Outages.reset_all()
  began_with = outstanding.size
  results = worker.work_through(outstanding)
  estimator.record_pass(copier.timings(results))
  if copier.rejections(results) is some(reason) { return :failed(reason) }

  match look_ahead(worker, members, limit, estimator, began_with) {
    :not_ready(state) => state
    :ready => freeze(worker, members, limit)
    :ready_alone => freeze_alone(worker, members, limit, estimator, began_with)
  }
}

// A freeze that reads the directory may have to wait for another's reading before its own. A group
// is `ready_alone` if there's only time for its own.
type Readiness = ready | ready_alone | not_ready(State)

// Lists what's left, and works out whether a freeze would have time for it.
fn look_ahead(
  worker: Copier,
  members: [Text],
  limit: Span,
  estimator: Estimator,
  began_with: Size,
) -> Readiness {
  listing_began = Clock.monotonic()
  left = worker.survey(members).map(job => job.change)
  needed = estimator.estimate_freeze(left, Clock.monotonic() - listing_began, worker.connections)
  reading = readings.time_for(members)
  mail_time = needed else return :not_ready(:behind(left.size, none, began_with))
  if not estimate.fits(mail_time, limit) {
    :not_ready(:behind(left.size, mail_time + reading, began_with))
  } else if not estimate.fits(mail_time + reading, limit) {
    :not_ready(:slow_directory(left.size, mail_time, reading))
  } else if not estimate.fits(mail_time + reading * 2, limit) {
    :ready_alone
  } else {
    :ready
  }
}

fn freeze(worker: Copier, members: [Text], limit: Span) -> State {
  id = "{uuid.v4(Random.bytes(16))}"
  began = Clock.monotonic()
  ending = cutover.attempt(worker, members, limit, id)
  :tried_freeze(ending, Freeze { id, time: Clock.monotonic() - began })
}

// Waits for the directory to be free. More may have changed by then, so it looks ahead once more.
fn freeze_alone(
  worker: Copier,
  members: [Text],
  limit: Span,
  estimator: Estimator,
  began_with: Size,
) -> State {
  semaphore.with_permit(Solo, () => {
    readiness = look_ahead(worker, members, limit, estimator, began_with)
    if readiness is :not_ready(state) { state } else { freeze(worker, members, limit) }
  }) catch tasks.CancelReason(_) {
    :stopped
  }
}

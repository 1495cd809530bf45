// Moves all the groups, several at a time.
import semaphore
import tasks
import ./catch_up { Outcome, Places, Policy }
import ./copier { Copier }
import ./cutover { Ending }
import ./groups { Directory }
import ./old_system { OldSystem }
import ./outages { OutageTimers, Outages }
import ./plans { Plan }
import ./ranges { Count }
import ./service
import ./verdicts { Entry, is_listed_as, times_listed }

// They're complete if the directory was read once the work was over, and had no group to try.
pub data Findings { entries: List<Entry>, is_complete: Bool }

spec fn had_freeze_end(name: Text, wanted: Ending) -> Bool {
  any cutover.attempt(_, members, _) returned ending { members.has(name) and ending == wanted }
}

// Mailboxes and shares come and go during a move, so this reads the directory again until it has
// no group that's due a try.
pub fn move_all(
  worker: Copier,
  take first_read: Directory,
  plan: Plan,
  policy: Policy,
  parallel: Count,
) -> Findings {
  claim every name: Text { times_listed(result.entries, name) <= 1 }

  // Nobody whom this run switched, or may have, is told that they're still on the old system.
  claim every name: Text {
    if had_freeze_end(name, :switched) { is_listed_as(result.entries, name, :switched) }
  }

  claim every name: Text {
    if had_freeze_end(name, :unconfirmed) {
      is_listed_as(result.entries, name, :switched)
        or is_listed_as(result.entries, name, :unconfirmed)
    }
  }

  // And nobody is told that they've switched, or may have, without cause.
  claim every name: Text {
    if is_listed_as(result.entries, name, :switched) {
      had_freeze_end(name, :switched)
        or first_read.has_switched(name)
        or any OldSystem.directory returned later { later.has_switched(name) }
    }
  }

  claim every name: Text {
    if is_listed_as(result.entries, name, :unconfirmed) { had_freeze_end(name, :unconfirmed) }
  }

  claim every name: Text {
    if is_listed_as(result.entries, name, :left_for_later) { not plan.is_due(name) }
  }

  claim if result.is_complete {
    after catch_up.move_group returned _ { read_again returned _ }
  }

  var directory = first_read, outcomes = Map<List<Text>, Outcome>(), is_complete = false
  loop {
    invariant every cutover.attempt(_, members, _) returned ending {
      ending is :stayed(_)
        or (outcomes.get(members) is some(outcome) and outcome.ending() == ending)
    }

    invariant every members, outcome in outcomes {
      if outcome.ending() is some(ending) { was_attempted(members, ending) }
    }

    invariant directory == old first_read
      or any OldSystem.directory returned later { later == directory }

    due = groups_due(directory, plan, outcomes, policy)
    is_complete = due.is_empty()
    if is_complete { break }

    results = move_each(worker, due, outcomes, policy, parallel)
    record(edit outcomes, due, results)
    if tasks.is_canceled() {
      Log.line("mailmove: the move was stopped, so new mailboxes may be missed")
      break
    }

    directory = read_again(worker.source, policy) catch e {
      Log.line("mailmove: can't read the directory again, so new mailboxes may be missed: {e}")
      break
    }
  }

  prove every name: Text {
    every ending: Ending {
      if verdicts.had_ending(outcomes, name, ending) { had_freeze_end(name, ending) }
    }
  }

  Findings { entries: verdicts.entries_for(directory, plan, outcomes), is_complete }
}

fn read_again(source: OldSystem, policy: Policy) -> Directory {
  claim if succeeds { OldSystem.directory returned _ }

  policy.patience().wait_out(service.is_outage, () => source.directory())
}

// A group is only moved again if it stayed, or its second outcome could hide a switch.
spec fn hides_no_switch(due: [List<Text>], outcomes: Map<List<Text>, Outcome>) -> Bool {
  every at in 0..due.size {
    not due[..at].has(due[at])
      and if outcomes.get(due[at]) is some(earlier) { earlier.ending() is some(:stayed(_)) }
  }
}

fn groups_due(
  directory: Directory,
  plan: Plan,
  outcomes: Map<List<Text>, Outcome>,
  policy: Policy,
) -> List<List<Text>> {
  claim hides_no_switch(result, outcomes)

  Set.of(plan.queue(directory.groups()))
    .keys()
    .filter(members => outcomes.get(members)?.can_resume(policy) else true)
}

// There's no outcome for a group whose turn came after the move was stopped.
fn move_each(
  worker: Copier,
  due: [List<Text>],
  earlier: Map<List<Text>, Outcome>,
  policy: Policy,
  parallel: Count,
) -> List<Outcome?> {
  claim result.size == due.size
  claim every cutover.attempt(_, members, _) returned ending {
    ending is :stayed(_) or any at in 0..due.size {
      due[at] == members and result[at] is some(outcome) and outcome.ending() == ending
    }
  }

  claim every at in 0..due.size {
    if result[at] is some(outcome) and outcome.ending() is some(ending) {
      was_attempted(due[at], ending)
    }
  }

  with Places = semaphore.Semaphore.new(min(parallel, due.size)), Outages = OutageTimers {} {
    tasks.map(due, members => catch_up.move_group(worker, members, policy, earlier.get(members)))
  }
}

spec fn was_attempted(members: [Text], wanted: Ending) -> Bool {
  any cutover.attempt(_, frozen, _) returned ending { frozen == members and ending == wanted }
}

fn record(edit outcomes: Map<List<Text>, Outcome>, due: [List<Text>], results: [Outcome?]) {
  proved require results.size == due.size
  proved require hides_no_switch(due, outcomes)

  claim every members, outcome in old outcomes {
    outcome.ending() is some(:stayed(_)) or outcomes.get(members) == outcome
  }

  claim every at in 0..due.size { results[at] is none or outcomes.get(due[at]) == results[at] }
  claim every members, outcome in outcomes {
    (old outcomes).get(members) == outcome
      or any at in 0..due.size { due[at] == members and results[at] == outcome }
  }

  for at, members in due {
    if results[at] is some(outcome) { outcomes[members] = outcome }
  }
}

// Moves all the groups, several at a time.
import semaphore
import tasks
import ./catch_up { Places, freeze_ended }
import ./copier { Copier }
import ./cutover { Ending }
import ./groups { Directory }
import ./old_system { OldSystem }
import ./one_pass
import ./outages { OutageTimers, Outages }
import ./plans { Plan }
import ./policies { Policy }
import ./ranges { Count }
import ./regrouping { Finder, are_all_due }
import ./roster { Register, Roster, Ticket }
import ./verdicts { Effort, Entry, is_listed_as, times_listed }

// They're complete if the directory was read once the work was over, and had no group to try.
pub data Findings { entries: List<Entry>, is_complete: Bool }

// A new mailbox gives no sign of itself, so whenever all the groups have ended, this looks for
// more, until there are none that are due a try.
pub fn move_all(
  worker: Copier,
  take first_read: Directory,
  plan: Plan,
  policy: Policy,
  parallel: Count,
) -> Findings {
  claim every name: Text { times_listed(result.entries, name) <= 1 }

  // Nobody whom this run switched, or may have, is told that they're still on the old system.
  claim every members: List<Text> {
    if freeze_ended(members, :switched) {
      every name in members { is_listed_as(result.entries, name, :switched) }
    }
  }

  claim every members: List<Text> {
    if freeze_ended(members, :unconfirmed) {
      every name in members {
        is_listed_as(result.entries, name, :switched)
          or is_listed_as(result.entries, name, :unconfirmed)
      }
    }
  }

  // And nobody is told that they've switched, or may have, without cause.
  claim every name: Text {
    if is_listed_as(result.entries, name, :switched) {
      (any members: List<Text> { members.has(name) and freeze_ended(members, :switched) })
        or first_read.has_switched(name)
        or any OldSystem.directory returned later { later.has_switched(name) }
    }
  }

  claim every name: Text {
    if is_listed_as(result.entries, name, :unconfirmed) {
      any members: List<Text> { members.has(name) and freeze_ended(members, :unconfirmed) }
    }
  }

  claim every name: Text {
    if is_listed_as(result.entries, name, :left_for_later) { not plan.is_due(name) }
  }

  claim if result.is_complete {
    after catch_up.move_group returned _ { Finder.once_all_have_ended returned some(_) }
  }

  var finder = Finder { directory: first_read }, efforts = List<Effort>(), is_complete = false
  places = semaphore.Semaphore.new(min(parallel, Size.max_items()))
  with Places = places, Outages = OutageTimers {}, Roster = Register.new(policy) {
    var due = finder.admit_groups(plan)
    loop {
      invariant has_every_switch(efforts) and has_only_real_endings(efforts)
      invariant are_all_due(due, plan)
      invariant finder.directory == old first_read or finder.was_read()

      is_complete = due.is_empty()
      if is_complete { break }

      efforts.append(move_each(worker, due, edit finder, plan, policy))
      due = finder.once_all_have_ended(worker.source, plan, policy) else break
    }
  }

  Findings { entries: verdicts.entries_for(finder.directory, plan, efforts), is_complete }
}

spec fn has_every_switch(efforts: [Effort]) -> Bool {
  every members: List<Text> {
    every ending: Ending {
      if ending is not :stayed(_) and freeze_ended(members, ending) {
        any effort in efforts {
          effort.members == members and effort.outcome.ending() == ending
        }
      }
    }
  }
}

spec fn has_only_real_endings(efforts: [Effort]) -> Bool {
  every effort in efforts {
    if effort.outcome.ending() is some(ending) { freeze_ended(effort.members, ending) }
  }
}

// Moves these groups, and beside them any that new shares form meanwhile. A task can't be added to
// those that are already running, and a loop would have to wait for them to end. So the task that
// finds more groups moves them by calling this again, which also starts the search for the next.
fn move_each(
  worker: Copier,
  due: [Ticket],
  edit finder: Finder,
  plan: Plan,
  policy: Policy,
) -> List<Effort> {
  proved require are_all_due(due, plan)

  claim before one_pass.make_pass(_, members) { plan.is_everyone_due(members) }
  claim before cutover.settle(_, members) { plan.is_everyone_due(members) }
  claim before OldSystem.freeze(_, _, members, limit) {
    plan.is_everyone_due(members) and limit == policy.freeze_limit
  }

  claim before OldSystem.directory(asked) { asked.departed == worker.source.departed }
  claim has_every_switch(result) and has_only_real_endings(result)
  claim finder.directory == old finder.directory or finder.was_read()

  if due.is_empty() { return [] }
  (later, own) = tasks.all(
    () => {
      formed = finder.while_others_move(worker.source, plan, policy.pause)
      move_each(worker, formed, edit finder, plan, policy)
    },
    () => move_side_by_side(worker, due, policy),
  )

  own + later
}

// There's no effort for a group that never had a turn.
fn move_side_by_side(worker: Copier, due: [Ticket], policy: Policy) -> List<Effort> {
  claim has_every_switch(result) and has_only_real_endings(result)

  efforts = tasks.map(due, ticket => {
    catch_up.move_group(worker, ticket, policy)
      .map(outcome => Effort { members: ticket.members, outcome })
  })

  efforts.filter_map(effort => effort)
}

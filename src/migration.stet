// Moves all the groups, several at a time.
import semaphore
import tasks
import ./catch_up { Places, freeze_ended }
import ./copier { Copier }
import ./cutover { Ending }
import ./groups { Directory }
import ./old_system { OldSystem }
import ./one_pass
import ./outages { OutageTimers, Outages }
import ./plans { Plan }
import ./policies { Policy }
import ./ranges { Count }
import ./readings { Reader, Solo }
import ./roster { Register, Roster, Ticket }
import ./service
import ./verdicts { Effort, Entry, is_listed_as, times_listed }

// They're complete if the directory was read once the work was over, and had no group to try.
pub data Findings { entries: List<Entry>, is_complete: Bool }

// An attempt that's unconfirmed ends however it's settled.
spec fn had_freeze_end(name: Text, wanted: Ending) -> Bool {
  (wanted is not :unconfirmed and any cutover.attempt(_, members) returned ending {
    members.has(name) and ending == wanted
  }) or any cutover.settle(_, members) returned ending { members.has(name) and ending == wanted }
}

// Mailboxes and shares come and go during a move, so this reads the directory again until it has
// no group that's due a try.
pub fn move_all(
  worker: Copier,
  take first_read: Directory,
  plan: Plan,
  policy: Policy,
  parallel: Count,
) -> Findings {
  claim every name: Text { times_listed(result.entries, name) <= 1 }

  // Nobody whom this run switched, or may have, is told that they're still on the old system.
  claim every name: Text {
    if had_freeze_end(name, :switched) { is_listed_as(result.entries, name, :switched) }
  }

  claim every name: Text {
    if had_freeze_end(name, :unconfirmed) {
      is_listed_as(result.entries, name, :switched)
        or is_listed_as(result.entries, name, :unconfirmed)
    }
  }

  // And nobody is told that they've switched, or may have, without cause.
  claim every name: Text {
    if is_listed_as(result.entries, name, :switched) {
      had_freeze_end(name, :switched)
        or first_read.has_switched(name)
        or any OldSystem.directory returned later { later.has_switched(name) }
    }
  }

  claim every name: Text {
    if is_listed_as(result.entries, name, :unconfirmed) { had_freeze_end(name, :unconfirmed) }
  }

  claim every name: Text {
    if is_listed_as(result.entries, name, :left_for_later) { not plan.is_due(name) }
  }

  claim if result.is_complete {
    after catch_up.move_group returned _ { read_again returned _ }
  }

  var directory = first_read, efforts = List<Effort>(), is_complete = false
  places = semaphore.Semaphore.new(min(parallel, Size.max_items()))
  with Places = places,
      Outages = OutageTimers {},
      Roster = Register.new(policy),
      Solo = semaphore.Semaphore.new(1),
      Reader = semaphore.Semaphore.new(1) {
    loop {
      invariant has_every_switch(efforts) and has_only_real_endings(efforts)
      invariant directory == old first_read
        or any OldSystem.directory returned later { later == directory }

      due = admit_groups(directory, plan)
      is_complete = due.is_empty()
      if is_complete { break }

      efforts.append(move_each(worker, due, edit directory, plan, policy))
      if tasks.is_canceled() {
        Log.line("mailmove: the move was stopped, so new mailboxes may be missed")
        break
      }

      Roster.begin_reading()
      directory = read_again(worker.source, policy) catch e {
        Log.line("mailmove: can't read the directory again, so new mailboxes may be missed: {e}")
        break
      }
    }
  }

  Findings { entries: verdicts.entries_for(directory, plan, efforts), is_complete }
}

fn read_again(source: OldSystem, policy: Policy) -> Directory {
  claim if succeeds {
    any OldSystem.directory returned found { found == result }
  }

  policy.patience().wait_out(service.is_outage, () => readings.read_directory(source))
}

fn admit_groups(directory: Directory, plan: Plan) -> List<Ticket> {
  claim every ticket in result { are_due(ticket.members, plan) }

  plan.queue(directory.groups())
    .filter_map(members => Ticket { number: try Roster.admit(members), members })
}

spec fn are_due(members: [Text], plan: Plan) -> Bool {
  every name in members { plan.is_due(name) }
}

spec fn has_every_switch(efforts: [Effort]) -> Bool {
  (every cutover.attempt(_, members) returned ending {
    ending is not :switched or has_effort(efforts, members, ending)
  })
    and every cutover.settle(_, members) returned ending {
      ending is :stayed(_) or has_effort(efforts, members, ending)
    }
}

spec fn has_effort(efforts: [Effort], members: [Text], ending: Ending) -> Bool {
  any effort in efforts {
    effort.members == members and effort.outcome.ending() == ending
  }
}

spec fn has_only_real_endings(efforts: [Effort]) -> Bool {
  every effort in efforts {
    if effort.outcome.ending() is some(ending) { freeze_ended(effort.members, ending) }
  }
}

// Moves these groups, and beside them any that are found to have formed meanwhile. `directory` is
// left as it was last read.
fn move_each(
  worker: Copier,
  due: [Ticket],
  edit directory: Directory,
  plan: Plan,
  policy: Policy,
) -> List<Effort> {
  proved require every ticket in due { are_due(ticket.members, plan) }

  claim before one_pass.make_pass(_, members) { are_due(members, plan) }
  claim before cutover.settle(_, members) { are_due(members, plan) }
  claim before OldSystem.freeze(_, _, members, limit) {
    are_due(members, plan) and limit == policy.freeze_limit
  }

  claim before OldSystem.directory(asked) { asked.departed == worker.source.departed }
  claim has_every_switch(result) and has_only_real_endings(result)
  claim directory == old directory or any OldSystem.directory returned later { later == directory }

  if due.is_empty() { return [] }
  (later, own) = tasks.all(
    () => {
      formed = wait_for_new_groups(worker.source, edit directory, plan, policy.pause)
      move_each(worker, formed, edit directory, plan, policy)
    },
    () => move_side_by_side(worker, due, policy),
  )

  own + later
}

// There's no effort for a group that never had a turn.
fn move_side_by_side(worker: Copier, due: [Ticket], policy: Policy) -> List<Effort> {
  claim has_every_switch(result) and has_only_real_endings(result)

  efforts = tasks.map(due, ticket => {
    catch_up.move_group(worker, ticket, policy)
      .map(outcome => Effort { members: ticket.members, outcome })
  })

  efforts.filter_map(effort => effort)
}

// Reads the directory whenever a new share calls for it, until some groups can join the queue.
// There are none if all the others end first.
fn wait_for_new_groups(
  source: OldSystem,
  edit directory: Directory,
  plan: Plan,
  pause: Duration,
) -> List<Ticket> {
  claim every ticket in result { are_due(ticket.members, plan) }
  claim directory == old directory or any OldSystem.directory returned later { later == directory }

  while roster.wait_for_regrouping() {
    began = Clock.monotonic()
    Roster.begin_reading()
    directory = readings.read_directory(source) catch e {
      if tasks.is_canceled() { break }
      Log.line("mailmove: can't read the directory after a new share, and will try again: {e}")
      Roster.end_reading(false, Clock.monotonic() + pause)
      continue
    }

    // Many new shares at once mustn't have a large directory read all the time.
    formed = admit_groups(directory, plan)
    now = Clock.monotonic()
    Roster.end_reading(true, now + min((now - began) * 10, pause))
    if not formed.is_empty() { return formed }
  }

  []
}

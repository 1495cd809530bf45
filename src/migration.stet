// Moves all the groups, several at a time, and decides what to report about each.
import tasks
import ./catch_up { Outcome, Policy }
import ./copier { Copier }
import ./groups { Group }
import ./ranges { Count }

// There's no outcome if this run didn't work on the group.
pub data Entry { group: Group, outcome: Outcome? }

pub table Verdict | heading: Str {
  switched        | "Switched"
  never_caught_up | "Never caught up"
  not_tried       | "Not tried"
  unconfirmed     | "Unconfirmed"
}

// Mailboxes and shares come and go during a move, so this reads the directory again until it has
// no group that's new. It returns an entry for each group of the last directory that it read.
pub fn move_all(
  worker: Copier,
  take first_found: List<Group>,
  policy: Policy,
  parallel: Count,
) -> List<Entry> {
  var found = first_found, outcomes = Map<List<Text>, Outcome>()
  loop {
    due = found.filter(group => group.standing is :waiting and not outcomes.has(group.members))
    if due.is_empty() { break }

    results = tasks.map(due, max_tasks: parallel, group => if tasks.is_canceled() {
      none
    } else {
      catch_up.move_group(worker, group.members, policy)
    })

    for at, group in due {
      if results[at] is some(outcome) { outcomes[group.members] = outcome }
    }

    if tasks.is_canceled() { break }

    found = worker.source.directory().groups() catch e {
      Log.line("mailmove: can't read the directory again, so new mailboxes may be missed: {e}")
      break
    }
  }

  found.map(group => Entry { group, outcome: outcomes.get(group.members) })
}

pub fn Entry.verdict(self) -> Verdict {
  if @group.standing is :switched { return :switched }
  outcome = @outcome else return :not_tried
  match outcome.state {
    :tried_freeze(:switched, _) => :switched
    :tried_freeze(:unconfirmed, _) => :unconfirmed
    :tried_freeze(:stayed(_), _) | :behind(_, _) | :failed(_) | :stopped => :never_caught_up
  }
}

pub fn exit_code(entries: [Entry]) -> u8 {
  if entries.any(entry => entry.verdict() is :unconfirmed) { return 4 }
  if entries.all(entry => entry.verdict() is :switched) { 0 } else { 1 }
}

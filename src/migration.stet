// Moves all the groups, several at a time, and decides what to report about each.
import tasks
import ./catch_up { Outcome, Policy }
import ./copier { Copier }
import ./groups { Directory, Group }
import ./ranges { Count }

// One line of the report. `members` are those of the group whom no other line is about. There's no
// outcome if this run didn't work on the group.
pub data Entry { members: List<Text>, group: Group, outcome: Outcome? }

pub table Verdict | heading: Str {
  switched        | "Switched"
  never_caught_up | "Never caught up"
  not_tried       | "Not tried"
  unconfirmed     | "Unconfirmed"
}

// Mailboxes and shares come and go during a move, so this reads the directory again until it has
// no group that's new.
pub fn move_all(
  worker: Copier,
  take first_read: Directory,
  policy: Policy,
  parallel: Count,
) -> List<Entry> {
  var directory = first_read, outcomes = Map<List<Text>, Outcome>()
  loop {
    found = directory.groups()
    due = found.filter(group => group.standing is :waiting and not outcomes.has(group.members))
    if due.is_empty() { break }

    results = tasks.map(due, max_tasks: parallel, group => if tasks.is_canceled() {
      none
    } else {
      catch_up.move_group(worker, group.members, policy)
    })

    for at, group in due {
      if results[at] is some(outcome) { outcomes[group.members] = outcome }
    }

    if tasks.is_canceled() { break }

    directory = worker.source.directory() catch e {
      Log.line("mailmove: can't read the directory again, so new mailboxes may be missed: {e}")
      break
    }
  }

  entries_for(directory, outcomes)
}

// Sharing can change after a switch, so the last directory's groups may not be those that switched.
// The groups that this run switched come first, then those that it may have, and then the rest.
fn entries_for(directory: Directory, outcomes: Map<List<Text>, Outcome>) -> List<Entry> {
  var roll = Roll {}
  for members, outcome in outcomes {
    if outcome.state is :tried_freeze(:switched, _) {
      roll.add(Group { members, standing: :switched }, outcome)
    }
  }

  on_new = directory.switched_names()
  for members, outcome in outcomes {
    if outcome.state is :tried_freeze(:unconfirmed, _) {
      is_confirmed = members.all(name => on_new.has(name))
      roll.add(
        Group { members, standing: if is_confirmed { :switched } else { :waiting } },
        outcome,
      )
    }
  }

  for group in directory.groups() { roll.add(group, outcomes.get(group.members)) }
  roll.entries.sorted_by(entry => entry.members)
}

// The entries so far, and everyone that they're about.
type Roll { entries: List<Entry> = [], names: Set<Text> = Set() }

// Adds an entry for those of the group who have none yet.
fn Roll.add(edit self, take group: Group, take outcome: Outcome?) {
  var members = List<Text>()
  for name in group.members {
    if @names.add(name) { members.push(name) }
  }

  if not members.is_empty() { @entries.push(Entry { members, group, outcome }) }
}

pub fn Entry.verdict(self) -> Verdict {
  if @group.standing is :switched { return :switched }
  outcome = @outcome else return :not_tried
  match outcome.state {
    :tried_freeze(:switched, _) => :switched
    :tried_freeze(:unconfirmed, _) => :unconfirmed
    :tried_freeze(:stayed(_), _) | :behind(_, _) | :failed(_) | :stopped => :never_caught_up
  }
}

pub fn exit_code(entries: [Entry]) -> u8 {
  if entries.any(entry => entry.verdict() is :unconfirmed) { return 4 }
  if entries.all(entry => entry.verdict() is :switched) { 0 } else { 1 }
}

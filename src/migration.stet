// Moves all the groups, several at a time.
import tasks
import ./catch_up { Outcome, Policy }
import ./copier { Copier }
import ./groups { Directory }
import ./ranges { Count }
import ./verdicts { Entry }

// Mailboxes and shares come and go during a move, so this reads the directory again until it has
// no group that's new.
pub fn move_all(
  worker: Copier,
  take first_read: Directory,
  policy: Policy,
  parallel: Count,
) -> List<Entry> {
  var directory = first_read, outcomes = Map<List<Text>, Outcome>()
  loop {
    found = directory.groups()
    due = found.filter(group => group.standing is :waiting and not outcomes.has(group.members))
    if due.is_empty() { break }

    results = tasks.map(due, max_tasks: parallel, group => if tasks.is_canceled() {
      none
    } else {
      catch_up.move_group(worker, group.members, policy)
    })

    for at, group in due {
      if results[at] is some(outcome) { outcomes[group.members] = outcome }
    }

    if tasks.is_canceled() { break }

    directory = worker.source.directory() catch e {
      Log.line("mailmove: can't read the directory again, so new mailboxes may be missed: {e}")
      break
    }
  }

  verdicts.entries_for(directory, outcomes)
}

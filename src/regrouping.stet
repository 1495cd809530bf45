// Finds the groups to move, and finds them again as mailboxes and shares come and go.
import tasks
import ./groups { Directory }
import ./old_system { OldSystem }
import ./plans { Plan }
import ./policies { Policy }
import ./readings
import ./roster { Roster, Ticket }
import ./service

pub data Finder {
  directory: Directory,                // as it was last read
  quiet_until: MonotonicTime? = none,  // a new share doesn't have it read before then
}

// Returns a ticket for each of the directory's groups that's to join the queue.
pub fn Finder.admit_groups(self, plan: Plan) -> List<Ticket> {
  claim are_all_due(result, plan)

  plan.queue(@directory.groups())
    .filter_map(members => Ticket { number: try Roster.admit(members), members })
}

pub spec fn Finder.was_read(self) -> Bool {
  any OldSystem.directory returned found { found == @directory }
}

pub spec fn are_all_due(tickets: [Ticket], plan: Plan) -> Bool {
  every ticket in tickets { plan.is_everyone_due(ticket.members) }
}

// Groups are always found again by this. Its two callers differ in when they call it, and in how
// long they go on trying.
fn Finder.read_again(edit self, source: OldSystem, plan: Plan) -> List<Ticket> {
  claim if succeeds { are_all_due(result, plan) and @was_read() }
  claim if fails { identical(self, old self) }

  Roster.note_reading()
  @directory = readings.read_directory(source)
  @admit_groups(plan)
}

// With no group left to wait for, this only tries again for as long as an outage may last. Returns
// none if it can't tell whether there are more groups.
pub fn Finder.once_all_have_ended(
  edit self,
  source: OldSystem,
  plan: Plan,
  policy: Policy,
) -> List<Ticket>? {
  claim match result {
    some(formed) => are_all_due(formed, plan) and @was_read()
    none => identical(self, old self)
  }

  if tasks.is_canceled() {
    Log.line("mailmove: the move was stopped, so new mailboxes may be missed")
    return none
  }

  policy.patience().wait_out(service.is_outage, () => @read_again(source, plan)) catch e {
    Log.line("mailmove: can't read the directory again, so new mailboxes may be missed: {e}")
    return none
  }
}

// Reads the directory whenever the roster needs that, until some groups can join the queue. There
// are none if all the others end first.
pub fn Finder.while_others_move(
  edit self,
  source: OldSystem,
  plan: Plan,
  pause: Duration,
) -> List<Ticket> {
  claim are_all_due(result, plan)
  claim @directory == old @directory or @was_read()

  while roster.wait_until_reading_is_needed() {
    formed = @read_when_quiet(source, plan, pause) else break
    if not formed.is_empty() { return formed }
  }

  []
}

// Tries again after any failure. Returns none if the other groups all end first.
fn Finder.read_when_quiet(
  edit self,
  source: OldSystem,
  plan: Plan,
  pause: Duration,
) -> List<Ticket>? {
  while roster.wait_until(@quiet_until) {
    began = Clock.monotonic()
    formed = @read_again(source, plan) catch e {
      if tasks.is_canceled() { break }
      Log.line("mailmove: can't read the directory after a new share, and will try again: {e}")
      @quiet_until = Clock.monotonic() + pause
      continue
    }

    // Many new shares at once mustn't have a large directory read all the time.
    now = Clock.monotonic()
    @quiet_until = now + min((now - began) * 10, pause)
    return formed
  }

  none
}

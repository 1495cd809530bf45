// Which groups are being moved, so that a new one can join them without anyone being in two.
//
// That's rule 12 of NOTES.md, and it takes three things:
// - A group can only begin a turn with a ticket that's still good.
// - A new group's ticket cancels its members' earlier ones, so nobody is on two that are good.
// - A turn that has begun is finished even so, and a new group gets no ticket until it has been.
import tasks
import ./outcomes { History, Outcome }
import ./policies { Policy }

// A group's right to take turns. It lapses if one of the members is found to be in another group.
pub data Ticket { number: Int, members: List<Text> }

pub shared port Roster = Register {
  admit,
  begin_turn,
  end_turn,
  history_of,
  note_reading,
  needs_reading,
  is_idle,
}

const turn_ended = tasks.Notify.new()

pub type Register {
  policy: Policy,
  last_number: Int = 0,
  valid: Map<Int, List<Text>> = Map(),  // the members on each ticket that's still good
  numbers: Map<Text, Int> = Map(),      // each person's latest ticket
  outcomes: Map<List<Text>, Outcome> = Map(),
  in_turn: Set<Text> = Set(),

  // Those who've been in a turn at any time since the directory was asked for. It may not show that
  // they've switched, so a new group with one of them has to wait for another reading.
  in_turn_since_reading: Set<Text> = Set(),

  // Those whose turns have to end before that reading is worth making.
  holding_back_a_group: Set<Text> = Set(),
  is_reading_needed: Bool = false,
}

pub fn Register.new(policy: Policy) -> Register { Register { policy } }

// Takes a group from the latest directory, and returns a ticket's number if it's to join the queue.
fn Register.admit(edit self, members: [Text]) -> Int? {
  if @numbers.get(members[0]) is some(number) and @valid.get(number) == members { return none }
  if @outcomes.get(members) is some(outcome) and not outcome.can_resume(@policy) { return none }

  for name in members {
    if @numbers.get(name) is some(number) { _ = @valid.swap_remove(number) }
  }

  busy = members.filter(name => @in_turn_since_reading.has(name))
  if not busy.is_empty() {
    @read_again_after(busy)
    return none
  }

  @last_number += 1
  @valid[@last_number] = members
  for name in members { @numbers[name] = @last_number }
  @last_number
}

// Calls for another reading as soon as any of these people is out of their turn.
fn Register.read_again_after(edit self, names: [Text]) {
  @holding_back_a_group.extend(names)
  if names.any(name => not @in_turn.has(name)) { @is_reading_needed = true }
}

// Returns false if the ticket has lapsed.
fn Register.begin_turn(edit self, ticket: Ticket) -> Bool {
  if not @valid.has(ticket.number) { return false }
  @in_turn.extend(ticket.members)
  @in_turn_since_reading.extend(ticket.members)
  true
}

// Returns whether the ticket is still good.
fn Register.end_turn(edit self, ticket: Ticket, outcome: Outcome, is_last: Bool) -> Bool {
  for name in ticket.members { @in_turn.swap_remove(name) }
  @outcomes[ticket.members] = outcome
  if is_last { _ = @valid.swap_remove(ticket.number) }

  found_new_share = outcome.ending() is some(:stayed(:sharing_changed))
  held_back_a_group = ticket.members.any(name => @holding_back_a_group.has(name))
  if found_new_share or held_back_a_group { @is_reading_needed = true }

  turn_ended.wake_all()
  @valid.has(ticket.number)
}

// A group that was set aside carries on with its counts and its measured speed.
fn Register.history_of(self, members: [Text]) -> History {
  outcome = @outcomes.get(members) else return History {}
  History { ..outcome.history, is_repeating: false }
}

// Call this just before the directory is asked for, if groups are to be admitted from the answer.
fn Register.note_reading(edit self) {
  @in_turn_since_reading = @in_turn
  @holding_back_a_group.clear()
  @is_reading_needed = false
}

fn Register.needs_reading(self) -> Bool { @is_reading_needed }

fn Register.is_idle(self) -> Bool { @valid.is_empty() and @in_turn.is_empty() }

// Waits until the directory may have a group that's ready to join the others. Returns false if they
// all end first, or the move is stopped.
pub fn wait_until_reading_is_needed() -> Bool {
  _ = turn_ended.wait_until(() => Roster.is_idle() or Roster.needs_reading())
  is_under_way()
}

// Waits until that time, if there is one. It too returns false if the groups end first.
pub fn wait_until(time: MonotonicTime?) -> Bool {
  if time is some(end) {
    _ = turn_ended.wait_until(max(end - Clock.monotonic(), 0s), () => Roster.is_idle())
  }

  is_under_way()
}

fn is_under_way() -> Bool { not Roster.is_idle() and not tasks.is_canceled() }

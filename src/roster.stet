// Which groups are being moved, so that a new one can join them without anyone being in two.
import tasks
import ./outcomes { History, Outcome }
import ./policies { Policy }

// A group's right to take turns. It lapses if one of the members is found to be in another group.
pub data Ticket { number: Int, members: List<Text> }

pub shared port Roster = Register {
  admit,
  begin_turn,
  end_turn,
  history_of,
  begin_reading,
  end_reading,
  rest_ends,
  is_out_of_date,
  is_idle,
}

const turn_ended = tasks.Notify.new()

pub type Register {
  policy: Policy,
  last_number: Int = 0,
  valid: Map<Int, List<Text>> = Map(),  // the members on each ticket that's still good
  numbers: Map<Text, Int> = Map(),      // each person's latest ticket
  outcomes: Map<List<Text>, Outcome> = Map(),
  in_turn: Set<Text> = Set(),

  // Those who've had a turn since the directory was asked for, and so may have switched since.
  recent: Set<Text> = Set(),
  awaited: Set<Text> = Set(),  // those of them who are keeping a new group out of the queue
  has_new_share: Bool = false,
  next_reading: MonotonicTime? = none,  // the directory is left alone until then
}

pub fn Register.new(policy: Policy) -> Register { Register { policy } }

// Takes a group from the latest directory, and returns a ticket's number if it's to join the queue.
// It takes over from its members' earlier groups, but one that's having its turn finishes that, and
// the directory is then read again.
fn Register.admit(edit self, members: [Text]) -> Int? {
  if @numbers.get(members[0]) is some(number) and @valid.get(number) == members { return none }
  if @outcomes.get(members) is some(outcome) and not outcome.can_resume(@policy) { return none }

  for name in members {
    if @numbers.get(name) is some(number) { _ = @valid.swap_remove(number) }
  }

  busy = members.filter(name => @recent.has(name))
  @awaited.extend(busy)
  if not busy.is_empty() { return none }

  @last_number += 1
  @valid[@last_number] = members
  for name in members { @numbers[name] = @last_number }
  @last_number
}

// Returns false if the ticket has lapsed.
fn Register.begin_turn(edit self, ticket: Ticket) -> Bool {
  if not @valid.has(ticket.number) { return false }
  @in_turn.extend(ticket.members)
  @recent.extend(ticket.members)
  true
}

// Returns whether the ticket is still good.
fn Register.end_turn(edit self, ticket: Ticket, outcome: Outcome, is_last: Bool) -> Bool {
  for name in ticket.members { @in_turn.swap_remove(name) }
  @outcomes[ticket.members] = outcome
  if outcome.ending() is some(:stayed(:sharing_changed)) { @has_new_share = true }
  if is_last { _ = @valid.swap_remove(ticket.number) }
  turn_ended.wake_all()
  @valid.has(ticket.number)
}

// A group that was set aside carries on with its counts and its measured speed.
fn Register.history_of(self, members: [Text]) -> History {
  outcome = @outcomes.get(members) else return History {}
  History { ..outcome.history, is_repeating: false }
}

fn Register.begin_reading(edit self) {
  @recent = @in_turn
  @awaited.clear()
  @has_new_share = false
}

fn Register.end_reading(edit self, was_answered: Bool, next_reading: MonotonicTime) {
  if not was_answered { @has_new_share = true }
  @next_reading = next_reading
}

fn Register.rest_ends(self) -> MonotonicTime? { @next_reading }

fn Register.is_out_of_date(self) -> Bool {
  @has_new_share or @awaited.any(name => not @in_turn.has(name))
}

fn Register.is_idle(self) -> Bool { @valid.is_empty() and @in_turn.is_empty() }

// Waits until the directory may have a group that's ready to join the others. Returns false if they
// all end first, or the move is stopped.
pub fn wait_for_regrouping() -> Bool {
  _ = turn_ended.wait_until(() => Roster.is_idle() or Roster.is_out_of_date())
  if Roster.rest_ends() is some(end) {
    _ = turn_ended.wait_until(max(end - Clock.monotonic(), 0s), () => Roster.is_idle())
  }

  not Roster.is_idle() and not tasks.is_canceled()
}

// How far a group has got, and whether it gets another pass.
import ./cutover { Ending }
import ./estimate { Estimator }
import ./policies { Policy }

// How a group's latest pass ended.
pub type State =
  | behind(changes: Size, needed: Duration?, began_with: Size)
  | slow_directory(changes: Size, mail_time: Duration, reading: Duration)  // the mail alone fits
  | failed(reason: Text)
  | outage(reason: Text, lasted: Duration)  // it stopped the opening listing
  | stopped
  | tried_freeze(ending: Ending, freeze: Freeze)

pub data Freeze { id: Text, time: Duration }

pub fn State.is_gaining(self) -> Bool { self is :behind(left, _, began_with) and left < began_with }

// What a group carries from one pass to the next.
pub data History {
  passes: Int = 0,
  freezes: Int = 0,
  estimator: Estimator = Estimator {},
  is_repeating: Bool = false,  // the next pass to be counted has been made once already
}

// Returns the history once a pass that ended in this state has been counted.
pub fn History.after(take self, state: State) -> History {
  if state is :outage(_, _) { return self }
  was_frozen = state is :tried_freeze(ending, _) and ending is not :stayed(:unavailable)
  freezes = if was_frozen { @freezes + 1 } else { @freezes }
  History { ..self, passes: @passes + 1, freezes, is_repeating: false }
}

pub fn History.has_tries_left(self, policy: Policy) -> Bool {
  @passes < policy.passes and @freezes < policy.freezes
}

pub data Outcome { state: State, history: History }

// It's none if the last pass didn't get as far as a freeze.
pub fn Outcome.ending(self) -> Ending? {
  if @state is :tried_freeze(ending, _) { ending } else { none }
}

pub fn Outcome.is_due_another_pass(self, policy: Policy) -> Bool {
  match @state {
    // A group whose sharing has changed is about to become part of another.
    :tried_freeze(:switched | :unconfirmed | :stayed(:sharing_changed), _) => false
    :outage(_, lasted) if lasted >= policy.outage_limit => false
    else => @history.has_tries_left(policy)
  }
}

// A freeze that wasn't lifted has to run out before the next pass, or later ones would be refused.
pub fn Outcome.time_to_thaw(self, policy: Policy) -> Duration {
  may_be_frozen = @ending() is some(:stayed(:not_lifted(_)))
  if may_be_frozen and @history.has_tries_left(policy) { policy.freeze_limit } else { 0s }
}

// A group that was set aside for a new share carries on if it turns out to be a group after all.
pub fn Outcome.can_resume(self, policy: Policy) -> Bool {
  @is_due_another_pass(policy)
    or (@ending() is some(:stayed(:sharing_changed)) and @history.has_tries_left(policy))
}

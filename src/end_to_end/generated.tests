// Generated inputs that several files of tests take, and the helpers that act them out.
import server/scenarios { Peers, wait }
import ../fake_mail { Campus, StaffChange }
import ./checks { checked_move }

with scenarios
with Peers = Campus.new()

// A value for --parallel.
pub type PlaceCount = Int where 1 <= it <= 3

// How many seconds of copying each of the staff has.
pub type Load = Int where 0 <= it <= 3

// Those whom `on_campus` hires.
pub type Who = ann | bo | cy

// Di has a mailbox from the start, and Ed has none until he's hired.
pub type Staff = ann | bo | cy | di | ed
pub type Event = share(Staff, Staff) | unshare(Staff, Staff) | hire(Staff) | leave(Staff)
pub type CallNumber = Int where 0 <= it <= 100
pub type Cue = after_call(CallNumber) | before_freeze(Staff)
pub type Events = List<(Cue, Event)> where it.size <= 10

pub fn schedule(events: Events) {
  Peers.hire("di")
  for (cue, event) in events {
    change: StaffChange = match event {
      :share(owner, delegate) => :share(owner.name, delegate.name)
      :unshare(owner, delegate) => :unshare(owner.name, delegate.name)
      :hire(who) => :hire(who.name)
      :leave(who) => :leave(who.name)
    }

    match cue {
      :after_call(call) => Peers.change_after_call(call, change)
      :before_freeze(who) => Peers.change_before_freeze(who.name, change)
    }
  }
}

// Once the directory is tidied up, nothing that happened earlier keeps anyone from switching.
pub fn finish_move() {
  wait(1m)
  Peers.cancel_changes()
  for owner in Staff.all {
    Peers.hire(owner.name)
    for delegate in Staff.all { Peers.change(:unshare(owner.name, delegate.name)) }
  }

  expect checked_move("move --freeze-limit 40s").exit_code == 0
    and Peers.switched().size == Staff.all.size
}

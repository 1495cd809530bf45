// Scenes that several files of tests set up. The real main runs against two fake mail systems, on a
// simulated network and clock.
import tasks
import server/scenarios {
  CommandResult, HostProcess, Peers, peer_address, run_command, set_peer, start_command, wait_for,
}
import ../fake_mail { Campus }
import ../main { with_main }
import ./checks { is_anyone_frozen }

with scenarios
with Peers = Campus.new()

// Bo manages Ann's mail, and Cy works alone.
pub fn on_campus(scene: fn()) {
  for name in ["ann", "bo", "cy"] {
    Peers.hire(name)
    for id in ["1", "2"] {
      Peers.act(name, :receive(id, "letter {id} for {name}".bytes))
    }
  }

  Peers.share("ann", "bo")
  on_empty_campus(scene)
}

pub fn on_empty_campus(scene: fn()) {
  variables: [Str] = [
    "OLD_MAIL_URL={peer_address("old")}",
    "OLD_MAIL_TOKEN=old-token",
    "NEW_MAIL_URL={peer_address("new")}",
    "NEW_MAIL_TOKEN=new-token",
  ]
  with_main(variables, scene)
}

// The messages' ids count from 1.
pub fn fill_mailbox(name: Str, messages: Int) {
  for id in 1..=messages { Peers.act(name, :receive("{id}", "an older letter".bytes)) }
}

pub fn hire_idle(people: Int) -> List<Text> {
  names = List.filled_by(people, number => "u{number.zero_pad(2)}")
  for name in names { Peers.hire(name) }
  names
}

// With one connection, their mail comes twice as fast as it's copied.
pub fn hire_swamped(name: Str) {
  Peers.hire(name)
  fill_mailbox(name, 30)
  Peers.slow_uploads(1s)
  Peers.send_mail_every(500ms, name, Clock.now())
}

// Somebody whose first pass outlasts the move.
pub fn hire_endless() {
  Peers.hire("desk")
  fill_mailbox("desk", 1)
  Peers.flood("desk", 24h)
}

// These messages reach Ann just before she's frozen, and each takes a second to store.
pub fn flood_anns_freeze(messages: Int) {
  Peers.slow_uploads(1s)
  for id in 3..3 + messages {
    Peers.act_before_freeze("ann", :receive("{id}", "a flood".bytes))
  }
}

// Unless it's `optional`, the test fails if either system is never called.
pub fn make_systems_flaky_if(is_flaky: Bool, optional: Bool = false) {
  for peer in ["old", "new"] {
    set_peer(peer, if is_flaky { :flaky(15) } else { :ok }, optional: optional)
  }
}

pub fn mend_systems() {
  for peer in ["old", "new"] { set_peer(peer, :ok) }
}

// Returns a move that has switched Cy, and is in the middle of a long freeze of Ann and Bo.
pub fn start_long_freeze(options: Str = "") -> HostProcess {
  flood_anns_freeze(57)
  run = start_command("move {options}")
  wait_for(1m, () => Peers.switched() == ["cy"] and is_anyone_frozen())
  run
}

// Runs a move, and calls `meanwhile` during everyone's first pass.
pub fn move_while(command: Str, meanwhile: fn()) -> CommandResult {
  Peers.slow_uploads(1s)
  (run, _) = tasks.all(
    () => run_command(command),
    () => {
      _ = tasks.sleep(500ms)
      expect Peers.uploads > 0 and Peers.freezes.is_empty()
      meanwhile()
    },
  )

  run
}

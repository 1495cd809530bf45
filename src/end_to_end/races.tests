// Lost and late calls, several workers at once, and a directory that keeps changing.
import tasks
import server/scenarios {
  Behavior, HostProcess, Peers, run_command, set_peer_behavior, start_command, wait,
}
import ../fake_mail { Action, Campus, Mail, tries_per_call }
import ../report_reader { mentions }
import ./checks { checked_move, freezes_of, heading_of, is_anyone_frozen }
import ./generated { Events, Load, PlaceCount, Staff, Who, finish_move, schedule }
import ./scenes {
  fill_mailbox, hire_endless, make_systems_flaky_if, mend_systems, on_campus, on_empty_campus,
  start_long_freeze,
}

with scenarios
with Peers = Campus.new()

// ## Faults and races

test "whichever call goes wrong, the report is true and the next run finishes" {
  on_campus(() => {
    Peers.act_before_freeze("ann", :file("1", "Done"))
    Peers.act_before_freeze("bo", :delete("2"))
    run = simulate(() => checked_move("move --passes 2", gets_signals: true))
    for name in if run.stdout == "" { [] } else { Peers.people.keys() } {
      heading = heading_of(name, run.stdout)
      expect heading == "Unconfirmed" or (heading == "Switched") == Peers.switched().has(name)
    }

    expect run_command("move").exit_code == 0 and Peers.switched().size == 3
  })
}

test "an answer with an absurd length fails its call, and doesn't end the worker" {
  (peer, path, exit_code) = each(
    ("old", "/directory", 3),
    ("old", "/mailbox", 1),
    ("old", "/message", 1),
    ("old", "/freezes/", 1),
    ("new", "/imports", 1),
  )
  on_campus(() => {
    set_peer_behavior(peer, Behavior { path, headers: [("content-length", "{1 << 46}")] })
    run = checked_move("move --passes 1")
    expect run.exit_code == exit_code and run.stderr.contains("the response was too large")
  })
}

test "a write that's held up can't land after the switch" {
  on_campus(() => {
    set_peer_behavior("new", Behavior { path: "/imports/", response: :late(25s) })
    run = start_command("move")
    wait(5s)
    set_peer_behavior("new", Behavior { path: "/imports/" })
    expect run.wait_for_exit(15s) == 0

    Peers.act("cy", :delete_folder("Inbox"))
    wait(1m)
    expect Peers.people["cy"].on_new.folders.is_empty()
  })
}

// Everyone changes their mail in ways that an old listing would undo.
fn change_all_mail(new_id: Str) {
  for name in Peers.people.keys() {
    Peers.act(name, :delete("1"))
    Peers.act(name, :file("2", "Folder {new_id}"))
    Peers.act(name, :receive(new_id, "news".bytes))
  }
}

// Switches everyone while a preload is held up, and then lets it go on.
fn overtake(preloading: HostProcess) {
  change_all_mail("3")
  expect run_command("move").exit_code == 0 and preloading.exit_code() is none

  change_all_mail("4")
  in_use = Peers.people.map((_, person) => person.on_new)
  expect preloading.wait_for_exit(5m) is not none
  expect Peers.people.map((_, person) => person.on_new) == in_use
}

// The directory, and for each person an import, a listing, a folder, two reads and two uploads.
const calls_in_preload = 1 + 3 * 7

test "a preload leaves switched mail alone, whichever answer a move overtakes" {
  call = each(1..=calls_in_preload)
  on_campus(() => {
    Peers.hold_answer(call, 20s)
    preloading = start_command("--parallel 1 --connections 1 preload")
    wait(5s)
    expect Peers.calls == call
    expect Peers.is_copied("cy") == (call == calls_in_preload)
    overtake(preloading)
  })
}

test "a preload leaves switched mail alone, whichever request a move overtakes" {
  (peer, path) =
    each(("new", "/imports"), ("old", "/mailbox"), ("old", "/message"), ("new", "/imports/"))
  on_campus(() => {
    set_peer_behavior(peer, Behavior { path, response: :slow(20s) })
    preloading = start_command("preload")
    wait(5s)
    set_peer_behavior(peer, Behavior { path })
    overtake(preloading)
    expect preloading.exit_code() == 1
  })
}

test "a preload between a move's last check and its switch writes nothing" {
  on_campus(() => {
    set_peer_behavior("old", Behavior { path: "/freezes/", response: :slow(10s) })
    moving = start_command("move")
    wait(15s)
    expect run_command("preload").exit_code == 0 and Peers.switched().is_empty()
    expect moving.wait_for_exit(1m) == 0 and Peers.uploads == 6 and Peers.freezes.size == 2
  })
}

test "a preload that takes over the copying costs a move its freeze, and nothing else" {
  on_campus(() => {
    moving = start_long_freeze()
    preloading = start_command("preload")
    expect moving.wait_for_exit(5m) == 0 and freezes_of("ann") == 2
    expect preloading.wait_for_exit(1m) == 1 and Peers.is_copied("ann")
  })
}

type Habit = receive | read | file | delete | delete_folder
type Activity = List<(Who, Habit, u8)> where it.size <= 12

// Plays the people, who wait out any freeze. Returns what each of them should have at the end.
fn use_mail(activity: Activity) -> Map<Text, Mail> {
  var expected = Map.of(Peers.people.keys(), name => (name, Peers.people[name].on_old))
  for (who, habit, number) in activity {
    _ = tasks.sleep(1ms * number)
    while Peers.is_frozen(who.name, Clock.now()) and tasks.sleep(20ms) is :woke {}

    id = "{number % 4}"
    action: Action = match habit {
      :receive => :receive(id, [number])
      :read => :toggle_read(id)
      :file => :file(id, "Done")
      :delete => :delete(id)
      :delete_folder => :delete_folder("Done")
    }

    Peers.act(who.name, action)
    expected[who.name].act(action)
  }

  expected
}

test "nothing that people do is lost, with two workers at once on flaky systems" (
  activity: Activity,
  head_start: u8,
  is_flaky: Bool,
) {
  on_campus(() => {
    make_systems_flaky_if(is_flaky)

    (expected, _, _) = tasks.all(
      () => use_mail(activity),
      () => checked_move("move --pause 50ms --freeze-limit 30s"),
      () => {
        _ = tasks.sleep(1ms * head_start)
        checked_move("move --pause 70ms --freeze-limit 31s")
      },
    )

    mend_systems()
    wait(1m)
    expect run_command("move").exit_code == 0
    for name, mail in expected { expect Peers.people[name].on_new == mail }
  })
}

// ## A directory that keeps changing

test "whichever call goes wrong while the directory changes, groups and reports stay right" {
  on_campus(() => {
    Peers.hire("di")
    Peers.change_before_freeze("cy", :unshare("ann", "bo"))
    Peers.change_before_freeze("cy", :leave("ann"))
    Peers.change_before_freeze("cy", :hire("ed"))
    Peers.change_before_freeze("di", :share("di", "cy"))
    _ = simulate(() => checked_move("--parallel 1 move --passes 2", gets_signals: true))
    finish_move()
  })
}

test "whatever the directory has, preload has a line for each group that hasn't switched" (
  shares: List<(Staff, Staff)>,
  switched: List<Who>,
) {
  on_campus(() => {
    Peers.hire("di")
    for (owner, delegate) in shares { Peers.share(owner.name, delegate.name) }
    for who in switched { Peers.switch(who.name) }
    expected = run_command("groups").stdout
      .lines()
      .filter(line => not line.ends_with(": on the new system"))
      .map(line => line.replace(": on the old system", ": copied") + "\n")
    run = run_command("preload")
    expect run.stdout == expected.join("")
    expect run.exit_code == if expected.all(line => line.ends_with(": copied\n")) { 0 } else { 1 }
  })
}

test "as shares and mailboxes come and go, the report has just those who switched as switched" (
  events: Events,
  is_one_at_a_time: Bool,
) {
  on_campus(() => {
    schedule(events)
    run = checked_move(if is_one_at_a_time { "--parallel 1 move" } else { "move" })
    switched = mentions(run.stdout).filter((_, mention) => mention.heading == "Switched")
    expect Set.of(switched.keys()) == Set.of(Peers.switched())
    expect run.exit_code != 4 and not is_anyone_frozen()
    finish_move()
  })
}

test "whenever a share comes and goes, a group stays only once its tries are used up" {
  comes = each(1..40)
  lasts = each(5, 20)
  (options, tries) = each(("--passes 1", 1), ("--freezes 1", 1), ("--passes 2", 2))
  on_campus(() => {
    schedule([
      (:after_call(comes), :share(:bo, :cy)),
      (:after_call(comes + lasts), :unshare(:bo, :cy)),
    ])
    run = checked_move("--parallel 1 move {options}")
    for _, freeze in Peers.freezes {
      expect Peers.freezes.count((_, other) => other.members == freeze.members) <= tries
    }

    for name, mention in mentions(run.stdout) {
      is_still_linked = mention.news == "its group (ann, bo, cy) is partly switched already"
      expect mention.heading == "Switched" or is_still_linked or freezes_of(name) >= tries
    }
  })
}

test "as shares and mailboxes come and go, two moves and a preload lose nothing and report truly" (
  events: Events,
  activity: Activity,
  head_starts: (u8, u8),
  is_flaky: Bool,
) {
  on_campus(() => {
    schedule(events)
    make_systems_flaky_if(is_flaky, optional: true)

    (expected, _, _, _) = tasks.all(
      () => use_mail(activity),
      () => checked_move("--parallel 1 move --pause 50ms --freeze-limit 30s"),
      () => {
        _ = tasks.sleep(1ms * head_starts.0)
        checked_move("move --pause 70ms --freeze-limit 31s")
      },
      () => {
        _ = tasks.sleep(1ms * head_starts.1)
        run_command("preload")
      },
    )

    mend_systems()
    finish_move()
    for name, mail in expected { expect Peers.people[name].on_new == mail }
  })
}

type LateShares = List<(Staff, Staff)> where it.size <= 4

test "whoever becomes linked, they switch beside a group that never ends, in one group at a time" (
  loads: [Load; 5],
  shares: LateShares,
  places: PlaceCount,
) {
  on_empty_campus(() => {
    hire_endless()
    Peers.slow_uploads(1s)
    for at, who in Staff.all {
      Peers.hire(who.name)
      fill_mailbox(who.name, loads[at])
    }

    for (owner, delegate) in shares {
      Peers.change_before_freeze(owner.name, :share(owner.name, delegate.name))
    }

    run = checked_move("--parallel {places + 1} --connections 1 move --stop-after 1m")
    expect Peers.clashes == 0 and heading_of("desk", run.stdout) == "Never caught up"
    for line in run_command("groups").stdout.lines() {
      expect line.starts_with("desk") or not line.ends_with("on the old system")
    }
  })
}

type FailureCount = Int where 0 <= it <= 3

test "as shares and mailboxes come and go, nobody is worked on in two groups at once" (
  loads: [Load; 4],
  failed_writes: FailureCount,
  events: Events,
  places: PlaceCount,
) {
  on_campus(() => {
    schedule(events)
    Peers.slow_uploads(1s)
    for at, who in Staff.all[..4] { fill_mailbox(who.name, loads[at]) }
    Peers.break_call(:write("1"), 500, times: failed_writes * tries_per_call)
    _ = checked_move("--parallel {places} --connections 1 move --pause 1s")
    expect Peers.clashes == 0
  })
}

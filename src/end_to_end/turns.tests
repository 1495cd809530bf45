// Groups that queue for places, and take turns in them.
import server/scenarios { Behavior, Peers, run_command, set_peer_behavior, start_command, wait }
import ../fake_mail { Campus, tries_per_call }
import ../report_reader { mentions }
import ./checks { checked_move, freezes_of, heading_of, switches }
import ./generated { PlaceCount }
import ./scenes { fill_mailbox, hire_endless, hire_idle, hire_swamped, on_campus, on_empty_campus }

with scenarios
with Peers = Campus.new()

test "groups that fall behind don't use up the time that the others need" {
  on_empty_campus(() => {
    for name in ["admissions", "bursary"] { hire_swamped(name) }
    idle = hire_idle(20)
    _ = checked_move("--parallel 2 --connections 1 move --stop-after 2m")
    expect Peers.switched() == idle
  })
}

test "everyone gets a place before a group that fell behind has its second pass" {
  on_empty_campus(() => {
    for name in ["admissions", "bursary"] { hire_swamped(name) }
    idle = hire_idle(20)
    run = checked_move("--parallel 2 --connections 1 move --passes 3")
    expect run.exit_code == 1 and Peers.switched() == idle

    listed = Peers.listings.map(((name, _)) => name)
    last_to_begin = listed.find("u19") else panic("they have switched")
    for name in ["admissions", "bursary"] {
      expect listed[..last_to_begin].count(each => each == name) <= 2
      expect heading_of(name, run.stdout) == "Never caught up"
      expect mentions(run.stdout)[name].news.ends_with("(3 passes, 0 freezes)")
    }
  })
}

test "a group keeps its place only if a pass leaves fewer changes than it began with" {
  (left, next) = each((50, "ann"), (199, "ann"), (200, "bo"))
  on_empty_campus(() => {
    for name in ["ann", "bo"] { Peers.hire(name) }
    fill_mailbox("ann", 199)  // Their folder is the 200th change.
    Peers.slow_uploads(1s)
    run = start_command("--parallel 1 move --freeze-limit 5s")
    wait(10s)
    fill_mailbox("ann", 199 + left)
    expect run.wait_for_exit(5m) == 0
    expect run.stderr().starts_with("ann: pass 1: {left} changes behind")
    expect run.stderr().lines()[1].starts_with("{next}: pass ")
  })
}

test "a group that failed has its next pass after the pause, while another's is still going" {
  (pause, places) = each((100ms, 2), (20s, 2), (20s, Int.max_value()))
  on_empty_campus(() => {
    for name in ["ann", "bo"] { Peers.hire(name) }
    fill_mailbox("ann", 8)
    Peers.slow_uploads(30s)
    Peers.break_call(:list_old("bo"), 500, times: tries_per_call)
    run = start_command("--parallel {places} move --pause {pause}")
    wait(pause)
    expect Peers.switched().is_empty()
    wait(1s)
    expect Peers.switched() == ["bo"] and run.wait_for_exit(2m) == 0
    expect mentions(run.stdout())["bo"].news.ends_with("(2 passes, 1 freeze)")
  })
}

test "a group that goes to the back of the queue holds no place during its pause" {
  on_campus(() => {
    Peers.break_call(:list_old("ann"), 403)
    _ = run_command("--parallel 1 move --stop-after 1s")
    expect Peers.switched() == ["cy"]
  })
}

test "a group that has been to the back of the queue keeps its measured speed" {
  on_campus(() => {
    Peers.act("cy", :receive("3", "a virus".bytes))
    set_peer_behavior("old", Behavior { path: "/mailbox", delay: 2s })
    run = start_command("move --passes 2")
    wait(5s)
    Peers.act("cy", :delete("3"))

    // The second pass has nothing to copy, so it measures nothing, and ends a message behind.
    wait(8s)
    Peers.act("cy", :receive("4", "news".bytes))
    expect run.wait_for_exit(1m) == 0
  })
}

// All but the first keep a group from gaining, each in its own way.
type Plight = idle | swamped | rejected | unlistable | differs_when_frozen
type Plights = List<Plight> where it.size <= 8

fn hire_with(plights: Plights) {
  Peers.forget_read_marks()
  for at, name in hire_idle(plights.size) {
    match plights[at] {
      :idle => {}
      :swamped => hire_swamped(name)
      :rejected => Peers.act(name, :receive("1", "a virus".bytes))
      :unlistable => Peers.break_call(:list_old(name), 500)
      :differs_when_frozen => {
        fill_mailbox(name, 1)
        Peers.act(name, :toggle_read("1"))
      }
    }
  }
}

test "whatever holds the others up, and whenever time runs out, nobody loses their turn" (
  plights: Plights,
  places: PlaceCount,
  seconds: u8,
) {
  on_empty_campus(() => {
    hire_with(plights)
    options = "--passes 3 --pause 1s --stop-after {1s + 1s * seconds}"
    run = checked_move("--parallel {places} --connections 1 move {options}")
    progress = run.stderr.lines().filter(line => line.contains(": pass "))
    numbers = progress.filter_map(line => (try line.words().get(2)).trim_suffix(":").to_int())
    expect not (numbers.has(2) and run.stdout.contains("Not tried"))
    expect numbers.size == progress.size and (places > 1 or numbers.is_sorted())
  })
}

// The old system gets four listings and a freeze for an empty mailbox.
const calls_before_switch = 5

test "groups whose switch is unsettled don't keep the others from switching" {
  on_empty_campus(() => {
    stranded = List.filled_by(8, number => "a{number}")
    for name in stranded {
      Peers.hire(name)
      Peers.crash_server(name, calls_before_switch, 24h)
    }

    idle = hire_idle(20)
    run = checked_move("move --stop-after 1m")
    expect run.exit_code == 4 and Peers.switched() == idle
    expect stranded.all(name => heading_of(name, run.stdout) == "Unconfirmed")
  })
}

test "whichever call a server goes down at, others switch meanwhile, and its own people after" {
  calls = each(0..=calls_before_switch)
  places = each(1, 2)
  on_empty_campus(() => {
    for name in ["ann", "bo"][..places] {
      Peers.hire(name)
      Peers.crash_server(name, calls, 5m)
    }

    idle = hire_idle(3)
    run = start_command("--parallel {places} move")
    wait(30s)
    expect Peers.switched() == idle
    expect run.wait_for_exit(6m) == 0 and Peers.switched().size == places + idle.size
  })
}

test "a group that a new share forms doesn't wait for one that's falling behind" {
  on_empty_campus(() => {
    for name in ["ann", "bo", "desk"] { Peers.hire(name) }
    for name in ["ann", "bo"] { Peers.change_before_freeze(name, :share("ann", "bo")) }
    fill_mailbox("desk", 100)
    Peers.flood("desk", 30ms)
    run = checked_move("move --pause 100ms --stop-after 20s --freeze-limit 1s")
    expect run.exit_code == 1 and switches() == ["ann, bo"]
    expect heading_of("desk", run.stdout) == "Never caught up"
  })
}

test "nor does it wait for a member's earlier group to reach the front of the queue" {
  on_empty_campus(() => {
    for name in ["ann", "zed"] { Peers.hire(name) }
    hire_swamped("desk")
    Peers.change_before_freeze("ann", :share("ann", "zed"))
    run = checked_move("--parallel 1 --connections 1 move --pause 1ms --stop-after 1m")
    expect run.exit_code == 1 and switches() == ["ann, zed"] and freezes_of("zed") == 1
  })
}

test "if the directory can't be read after a new share, it's asked for again after the pause" {
  on_empty_campus(() => {
    for name in ["ann", "bo"] { Peers.hire(name) }
    for name in ["ann", "bo"] { Peers.change_before_freeze(name, :share("ann", "bo")) }
    hire_endless()
    Peers.hold_answer(1, 1s)
    run = start_command("move --stop-after 1m")
    wait(500ms)
    Peers.break_call(:directory, 500, times: tries_per_call)
    wait(10s)
    expect Peers.switched().is_empty()
    wait(5s)
    expect switches() == ["ann, bo"] and run.wait_for_exit(1m) == 1
  })
}

test "a run of new shares doesn't have the directory read all the time" {
  on_empty_campus(() => {
    idle = hire_idle(40)
    for at in 0..40 by 2 {
      Peers.change_before_freeze(idle[at], :share(idle[at], idle[at + 1]))
    }

    Peers.slow_directory([100ms])
    set_peer_behavior("old", Behavior { path: "/mailbox", delay: 20ms })
    began = Clock.now()
    expect checked_move("--parallel 1 move").exit_code == 0
    expect Peers.directories.size <= 4 + (Clock.now() - began) / 1s
  })
}

test "a new group waits for a member's freeze that couldn't be lifted to run out" {
  on_empty_campus(() => {
    for name in ["ann", "bo"] { Peers.hire(name) }
    fill_mailbox("bo", 1)
    Peers.slow_uploads(40s)
    Peers.crash_server("ann", calls_before_switch - 2, 25s)
    Peers.change_before_freeze("ann", :share("bo", "ann"))
    run = checked_move("move --passes 2 --freeze-limit 5m")
    expect run.stderr.starts_with("ann: pass 1: it may be frozen until the limit")
    expect run.exit_code == 0 and switches() == ["ann, bo"] and Peers.clashes == 0
  })
}

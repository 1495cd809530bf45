// Moves during which a system goes down, or hangs.
import server/scenarios {
  Behavior, Peers, run_command, set_peer, set_peer_behavior, start_command, wait, wait_for,
}
import ../fake_mail { Campus, tries_per_call }
import ../report_reader { mentions }
import ./checks { checked_move, heading_of, without_times }
import ./scenes { fill_mailbox, hire_idle, on_campus, on_empty_campus, start_long_freeze }

with scenarios
with Peers = Campus.new()

test "an outage at the start costs nobody a pass" {
  on_empty_campus(() => {
    idle = hire_idle(40)
    Peers.go_down("new", 0, 20s, 503)
    run = checked_move("move --pause 100ms --passes 1")
    expect run.exit_code == 0 and Peers.switched() == idle
    expect run.stdout.count("(1 pass, 1 freeze)") == 40
    expect run.stderr.contains("u00: pass not counted, because of an outage: can't list u00 ")
  })
}

// Two directories, and for each person eight listings, a folder, two reads and two uploads. Then
// each group has a freeze and a switch.
const calls_in_move = 2 + 3 * 13 + 2 * 2

test "whenever an outage begins, it costs at most the pass and the freeze that it interrupts" {
  call = each(1..calls_in_move)
  (peer, length) = each(("new", 90s), ("old", 15s), ("old", 90s))
  on_campus(() => {
    Peers.go_down(peer, call, length, 503)
    run = checked_move("--parallel 1 move --passes 2 --freezes 2 --freeze-limit 5m")
    expect run.exit_code == 0 and Peers.switched().size == 3
    expect run.stdout.contains("(1 pass, 1 freeze)")
  })
}

// Ann has been preloaded, and has a new message of each of these sizes. Another comes in each pass.
fn hire_with_news(sizes: [Int]) {
  Peers.hire("ann")
  fill_mailbox("ann", 1)
  expect run_command("preload").exit_code == 0

  for at, size in sizes {
    Peers.act("ann", :receive("new {at}", List.filled(size, u8(0))))
  }

  Peers.trickle("ann")
}

const impatient_move = "--timeout 6s move --pause 100ms --freeze-limit 3s"

test "writes that hang for a while cost a group only that pass" {
  on_empty_campus(() => {
    hire_with_news([2048; 4])
    Peers.hang_new_system(0, 9s, drops: true)
    run = checked_move(impatient_move)
    expect run.exit_code == 0 and run.stdout.contains("(2 passes, 1 freeze)")
  })
}

test "writes that stay slow keep it from being frozen" {
  on_empty_campus(() => {
    hire_with_news([2048; 4])
    Peers.slow_uploads(2.5s)
    expect checked_move(impatient_move).exit_code == 1 and Peers.freezes.is_empty()
  })
}

type Sizes = List<u16> where 1 <= it.size <= 6
type HangStart = Int where 3 <= it <= 9

test "whenever writes hang, for however long, it costs at most the pass that it interrupts" (
  sizes: Sizes,
  after_calls: HangStart,
  seconds: u8,
  drops: Bool,
) {
  on_empty_campus(() => {
    hire_with_news(sizes.map(size => Int(size) + 2048))
    Peers.hang_new_system(Peers.calls + after_calls, 1s * seconds, drops: drops)
    expect checked_move("{impatient_move} --passes 2").exit_code == 0
  })
}

test "a listing is only excused if it gets no answer, or 502, 503 or 504" {
  (peer, path) = each(("old", "/mailbox"), ("new", "/imports"))
  (behavior, passes) = each(
    (Behavior { path, response: :drop }, 0),
    (Behavior { path, response: :stall }, 0),
    (Behavior { path, headers: [("content-length", "99999")] }, 0),
    (Behavior { path, response: :status(502) }, 0),
    (Behavior { path, response: :status(503) }, 0),
    (Behavior { path, response: :status(504) }, 0),
    (Behavior { path, response: :status(401) }, 10),
    (Behavior { path, response: :status(408) }, 10),
    (Behavior { path, response: :status(429) }, 10),
    (Behavior { path, response: :status(500) }, 10),
    (Behavior { path, body: "nonsense" }, 10),
    (Behavior { path, headers: [("content-length", "{1 << 46}")] }, 10),
  )
  on_campus(() => {
    set_peer_behavior(peer, behavior)
    run = checked_move("--timeout 1s move --outage-limit 20s")
    expect run.exit_code == 1 and run.stdout.count("({passes} passes, 0 freezes)") == 2
  })
}

test "by default, a system that refuses connections gets an hour to come back" {
  (length, exit_code) = each((59m, 0), (61m, 1))
  on_campus(() => {
    set_peer("new", :down)
    run = start_command("move --passes 1 --pause 30s")
    wait(length)
    set_peer("new", :ok, optional: true)
    expect run.wait_for_exit(1m) == exit_code
  })
}

test "a group that's never listed is given up at the limit, and holds up nobody" {
  on_empty_campus(() => {
    for name in ["ann", "bo"] { Peers.hire(name) }
    Peers.break_call(:list_old("ann"), 503)
    run = start_command("--parallel 1 move --pause 100ms --outage-limit 2s")
    wait_for(1s, () => Peers.switched() == ["bo"])
    wait(2s)
    expect run.exit_code() is none and run.wait_for_exit(2.5s) == 1

    ann = mentions(run.stdout())["ann"]
    expect ann.heading == "Never caught up" and ann.news.ends_with("503 (0 passes, 0 freezes)")
  })
}

test "an outage's time starts afresh when another group is listed" {
  on_empty_campus(() => {
    for name in ["ann", "bo"] { Peers.hire(name) }
    fill_mailbox("bo", 1)
    Peers.slow_uploads(5s)
    Peers.break_call(:list_old("ann"), 503, times: 2 * tries_per_call)
    run = checked_move("--parallel 1 move --pause 100ms --outage-limit 2s")
    expect run.exit_code == 0 and run.stderr.count("ann: pass not counted") == 2
  })
}

test "so it does when the group has a pass that fails in another way" {
  on_empty_campus(() => {
    Peers.hire("ann")
    run = start_command("move --outage-limit 15s")
    for code in [503, 500, 503] {
      Peers.break_call(:list_new("ann"), code, times: tries_per_call)
      lines = run.stderr().count("\n")
      wait_for(1m, () => run.stderr().count("\n") > lines)
    }

    expect run.wait_for_exit(1m) == 0 and run.stdout().contains("(2 passes, 1 freeze)")
  })
}

test "a group's wait for an outage to end is cut short by --stop-after, or by Ctrl-C" {
  (options, exit_code) = each(("--stop-after 15s", 1), ("", 130))
  on_campus(() => {
    set_peer("new", :status(503))
    run = start_command("move {options}")
    wait(15s)
    if options == "" { run.signal(:int) }
    expect run.wait_for_exit(1s) == exit_code
    expect run.stdout().count("503 (0 passes, 0 freezes)") == 2
  })
}

test "reading the directory again waits out an outage, up to the limit" {
  (options, exit_code) = each(
    ("--pause 100ms", 0),
    ("--pause 100ms --outage-limit 1s", 3),
    ("--pause 1m --outage-limit 1s", 3),
    ("--pause 1m --outage-limit 3.1s", 0),
  )
  on_campus(() => {
    Peers.go_down("old", calls_in_move - 1, 3s, 503)
    expect start_command("move {options}").wait_for_exit(5s) == exit_code
    expect Peers.switched().size == 3
  })
}

test "the first reading doesn't wait, and nor does one that fails in another way" {
  (call, code) = each((0, 503), (calls_in_move - 1, 500))
  on_campus(() => {
    Peers.go_down("old", call, 3s, code)
    expect start_command("move --pause 100ms").wait_for_exit(2s) == 3
  })
}

test "the wait for the directory is cut short by --stop-after, or by Ctrl-C" {
  (options, exit_code) = each(("--stop-after 15s", 3), ("", 130))
  on_campus(() => {
    Peers.go_down("old", calls_in_move - 1, 1m, 503)
    run = start_command("move {options}")
    wait(15s)
    if options == "" { run.signal(:int) }
    expect run.wait_for_exit(1s) == exit_code
    expect run.stdout().starts_with("Switched: 2 groups, 3 mailboxes\n")
  })
}

test "a freeze that an outage kept from being lifted doesn't use up its group's passes" {
  on_campus(() => {
    run = start_long_freeze("--freeze-limit 5m")
    set_peer("old", :down)
    wait(30s)
    set_peer("old", :ok)
    expect run.wait_for_exit(10m) == 0
    expect mentions(run.stdout())["ann"].news.ends_with("(2 passes, 2 freezes)")
  })
}

test "a group gets another try if an outage kept its switch from going through" {
  on_campus(() => {
    Peers.go_down("old", calls_in_move - 2, 30s, 503)
    run = checked_move("--parallel 1 move")
    expect run.exit_code == 0 and mentions(run.stdout)["cy"].news.ends_with("(2 passes, 2 freezes)")
  })
}

test "a switch that has to be settled gets one line of progress, once it is" {
  on_empty_campus(() => {
    Peers.hire("ann")

    // The directory, eight listings and the freeze come before the switch.
    Peers.go_down("old", 10, 25s, 503)
    run = checked_move("move --pause 1s")
    expect run.exit_code == 0
      and mentions(run.stdout)["ann"].news.ends_with("(2 passes, 2 freezes)")
    expect without_times(run.stderr) == """
      ann: pass 1: the switch didn't go through
      ann: pass 2: switched after a freeze of T

      """
  })
}

test "the wait to settle a switch ends at either limit, or at Ctrl-C" {
  (options, exit_code) = each(("--outage-limit 10s", 4), ("--stop-after 1m", 4), ("", 130))
  on_campus(() => {
    Peers.go_down("old", calls_in_move - 2, 2m, 503)
    run = start_command("--parallel 1 move {options}")
    wait(1m)
    if options == "" { run.signal(:int) }
    expect run.wait_for_exit(1s) == exit_code and heading_of("cy", run.stdout()) == "Unconfirmed"
  })
}

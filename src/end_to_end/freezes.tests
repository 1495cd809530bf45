// When a group is frozen, and how its freeze ends.
import server/scenarios {
  Behavior, PeerResponse, Peers, run_command, set_peer, set_peer_behavior, start_command, wait,
  wait_for,
}
import ../fake_mail { Campus }
import ../report_reader { mentions }
import ./checks { checked_move, copied_for, freezes_of, is_anyone_frozen }
import ./scenes { flood_anns_freeze, on_campus, start_long_freeze }

with scenarios
with Peers = Campus.new()

// ## Freezing and switching

test "what happens just before the freeze is copied during it" {
  on_campus(() => {
    Peers.act_before_freeze("ann", :receive("3", "late news".bytes))
    Peers.act_before_freeze("bo", :file("1", "Done"))
    Peers.act_before_freeze("cy", :delete("2"))
    expect run_command("move").exit_code == 0
    expect Peers.switched() == ["ann", "bo", "cy"] and Peers.freezes.size == 2
    expect Peers.people["ann"].on_new.letters.has("3")
  })
}

test "one read mark that doesn't stick keeps the whole group where it is" {
  on_campus(() => {
    Peers.forget_read_marks()
    Peers.act("bo", :toggle_read("1"))
    run = run_command("move")
    expect run.exit_code == 1 and run.stdout.contains("bo's mailbox still differed")
    expect Peers.switched() == ["cy"] and not is_anyone_frozen()
    expect freezes_of("bo") == 3
  })
}

test "a freeze that reaches its limit is lifted, with the old system in charge" {
  on_campus(() => {
    flood_anns_freeze(37)
    run = run_command("move --freeze-limit 5s --freezes 1")
    expect run.exit_code == 1 and run.stdout.contains("the freeze reached its time limit")
    expect Peers.switched() == ["cy"] and not is_anyone_frozen()
    expect Peers.freezes.all((_, freeze) => freeze.ends - freeze.began <= 5s)
  })
}

test "a switch that arrives after the limit leaves the old system in charge" {
  on_campus(() => {
    Peers.slow_uploads(1s)
    Peers.act_before_freeze("cy", :receive("3", "late news".bytes))
    run = start_command("move --freezes 1")
    wait_for(1m, () => Peers.uploads == 7 and Peers.switched() == ["ann", "bo"])
    Peers.expire_freezes(Clock.now())
    expect run.wait_for_exit(1m) == 1 and Peers.switched() == ["ann", "bo"]
    expect run.stdout().contains("  cy: the freeze reached its time limit")
  })
}

test "a message that's rejected during the freeze has it lifted" {
  on_campus(() => {
    Peers.act_before_freeze("bo", :receive("3", "a virus".bytes))
    run = checked_move("move --freezes 1")
    expect Peers.switched() == ["cy"] and not is_anyone_frozen()
    expect run.stdout.contains("  ann, bo: can't store message 3 for bo")
  })
}

test "a call that fails during the freeze has it lifted at once" {
  on_campus(() => {
    for id in 3..10 {
      Peers.act_before_freeze("cy", :receive("{id}", "late news".bytes))
    }

    Peers.break_call(:read("3"), 500)
    run = checked_move("--connections 1 move --freezes 1")
    expect run.stdout.contains("  cy: can't read cy's message 3: ")
    expect copied_for("cy") == 2 and not is_anyone_frozen()
  })
}

test "a switch whose answer is lost is still reported as a switch" {
  on_campus(() => {
    Peers.lose_answers_to("switch")
    expect run_command("move").exit_code == 0 and Peers.switched().size == 3
  })
}

test "the directory confirms a switch if the answer to lifting is lost too" {
  on_campus(() => {
    for call in ["switch", "lift"] { Peers.lose_answers_to(call) }
    expect run_command("move").exit_code == 0 and Peers.switched().size == 3
  })
}

test "a switch that nothing confirms isn't reported either way" {
  on_campus(() => {
    for call in ["switch", "lift"] { Peers.lose_answers_to(call) }
    run = start_command("move --outage-limit 30s")
    wait_for(1m, () => not Peers.freezes.is_empty())
    Peers.lose_answers_to("directory")
    expect run.wait_for_exit(10m) == 4
    expect run.stdout().contains("cy: the old system didn't say whether")
  })
}

// ## Catching up

// Each upload takes a second, and Ann has 20 more messages than the others.
fn with_busy_ann(gap: Duration) {
  Peers.slow_uploads(1s)
  for id in 3..23 { Peers.act("ann", :receive("{id}", "an older letter".bytes)) }
  Peers.send_mail_every(gap, "ann", Clock.now())
}

test "a busy group is frozen once, when its passes have caught up" {
  on_campus(() => {
    with_busy_ann(2s)
    run = run_command("--connections 1 move --freeze-limit 5s --pause 1ms")
    expect run.exit_code == 0 and freezes_of("ann") == 1
    expect run.stderr.count("behind, and a freeze would take about") >= 2
  })
}

test "a group that never catches up is never frozen, and doesn't hold up the others" {
  on_campus(() => {
    with_busy_ann(900ms)
    run = run_command("--connections 1 move --freeze-limit 5s --passes 3")
    expect run.exit_code == 1 and Peers.switched() == ["cy"] and freezes_of("bo") == 0
    expect run.stderr.starts_with("cy: pass 1: switched after a freeze of ")
    expect run.stderr.count("ann, bo: pass ") == 3
  })
}

test "a group whose freeze was lifted switches after another pass" {
  on_campus(() => {
    flood_anns_freeze(37)
    expect run_command("move --freeze-limit 5s").exit_code == 0 and freezes_of("ann") == 2
  })
}

test "a group isn't frozen if the listings alone would take too long" {
  on_campus(() => {
    set_peer_behavior("old", Behavior { path: "/mailbox", delay: 3s })
    expect run_command("move --freeze-limit 5s").exit_code == 1 and Peers.freezes.is_empty()
  })
}

test "a group is frozen only if its estimate is within two thirds of the limit" {
  // Two listings take 6s, or a few milliseconds more.
  (limit, freezes) = each(("8.99s", 0), ("9.1s", 2))
  on_campus(() => {
    set_peer_behavior("old", Behavior { path: "/mailbox", delay: 3s })
    _ = run_command("move --freeze-limit {limit}")
    expect Peers.freezes.size == freezes
  })
}

test "the estimate has every member's changes, at the speed that was measured" {
  on_campus(() => {
    Peers.slow_uploads(1s)
    run = start_command("--connections 1 move --freeze-limit 5s --passes 1")
    wait(500ms)
    for name in ["ann", "bo"] {
      for id in ["3", "4"] {
        Peers.act(name, :receive(id, "letter {id} for {name}".bytes))
      }
    }

    expect run.wait_for_exit(1m) == 1 and freezes_of("ann") == 0
    expect run.stdout().contains("ann, bo: 4 changes behind, and a freeze would take about 4.0")
  })
}

test "a group isn't frozen at a speed that its last pass has shown to be out of date" {
  on_campus(() => {
    for id in 3..500 { Peers.act("ann", :receive("{id}", "an older letter".bytes)) }
    Peers.slow_uploads(20ms)
    run = start_command("--connections 1 move --freeze-limit 5s --passes 3")
    wait_for(1m, () => Peers.uploads >= 490)
    Peers.slow_uploads(1s)
    Peers.send_mail_every(900ms, "ann", Clock.now())

    // The first pass was mostly fast, so it does end in a freeze.
    expect run.wait_for_exit(5m) == 1 and freezes_of("ann") == 1
  })
}

test "a group isn't frozen while the new system rejects one of its messages" {
  on_campus(() => {
    Peers.act("ann", :receive("3", "a virus".bytes))
    run = run_command("move")
    expect run.exit_code == 1 and run.stdout.contains("can't store message 3 for ann")
    expect Peers.switched() == ["cy"] and freezes_of("ann") == 0
  })
}

test "a number that's out of range is refused" {
  arguments = each("move --passes 0", "move --freeze-limit 0s", "--connections 0 move")
  on_campus(() => { expect run_command(arguments).exit_code == 2 })
}

// ## Stopping

test "Ctrl-C lifts the freeze and prints the report" {
  on_campus(() => {
    run = start_long_freeze()
    run.signal(:int)
    expect run.wait_for_exit(1s) == 130 and not is_anyone_frozen()
    expect run.stdout().contains("  ann, bo: the move was stopped during its freeze")
    expect run.stdout().contains("  cy: switched")
  })
}

test "if the worker is killed, the freeze ends at its limit, and the next run carries on" {
  on_campus(() => {
    start_long_freeze("--freeze-limit 20s").signal(:kill)
    wait(20s)
    expect Peers.switched() == ["cy"] and not is_anyone_frozen()
    expect run_command("move").exit_code == 0
  })
}

test "a run that starts straight after a kill waits out the freeze that was left" {
  on_campus(() => {
    start_long_freeze("--freeze-limit 80s").signal(:kill)
    expect run_command("move").exit_code == 0
  })
}

test "a freeze is lifted as soon as the old system is back" {
  on_campus(() => {
    run = start_long_freeze()
    set_peer("old", :down)
    run.signal(:term)
    wait(5s)
    set_peer("old", :ok)
    expect run.wait_for_exit(2s) == 143 and not is_anyone_frozen()
  })
}

test "a freeze is lifted even if the first call to lift it hangs" {
  on_campus(() => {
    run = start_long_freeze("--freeze-limit 5m")
    set_peer("old", :stall)
    run.signal(:int)
    wait(1s)
    set_peer("old", :ok)
    expect run.wait_for_exit(21s) == 130 and not is_anyone_frozen()
  })
}

test "however the old system fails, a freeze is lifted if it's back in good time" {
  trouble: PeerResponse =
    each(:stall, :drop, :down, :status(401), :status(503), :slow(1m), :late(1m))
  outage = each(1s, 7s, 14s)
  on_campus(() => {
    run = start_long_freeze("--freeze-limit 5m")
    set_peer("old", trouble)
    run.signal(:int)
    wait(outage)
    set_peer("old", :ok)
    expect run.wait_for_exit(5s) == 130 and not is_anyone_frozen()
    expect run.stdout().contains("  ann, bo: the move was stopped during its freeze")
  })
}

test "a slow answer to a call to lift is waited for" {
  on_campus(() => {
    run = start_long_freeze("--freeze-limit 5m")
    set_peer("old", :slow(19s))
    run.signal(:int)
    expect run.wait_for_exit(21s) == 130
    expect run.stdout().contains("  ann, bo: the move was stopped during its freeze")
  })
}

test "the report says so if Ctrl-C couldn't lift a freeze" {
  on_campus(() => {
    run = start_long_freeze("--freeze-limit 5m")
    set_peer("old", :down)
    run.signal(:int)
    expect run.wait_for_exit(21s) == 130 and is_anyone_frozen()
    expect mentions(run.stdout())["ann"].news.starts_with("it may be frozen until the limit: ")
  })
}

test "the move stops when its time is up, and says what it didn't get to" {
  on_campus(() => {
    Peers.slow_uploads(10s)
    run = run_command("--parallel 1 move --stop-after 5s")
    expect run.exit_code == 1 and Peers.freezes.is_empty()
    expect run.stdout == """
      Switched: 0 groups, 0 mailboxes
      Never caught up: 1 group, 2 mailboxes
        ann, bo: the move was stopped (1 pass, 0 freezes)
      Not tried: 1 group, 1 mailbox
        cy: on the old system

      """
  })
}

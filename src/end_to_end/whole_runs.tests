// What a whole run finds and reports.
import server/scenarios {
  Behavior, CommandResult, Peers, run_command, set_peer, set_peer_behavior, start_command, wait_for,
}
import ../fake_mail { Campus }
import ../report_reader { mentions }
import ./checks { checked_move, freezes_of, heading_of, is_anyone_frozen, without_times }
import ./scenes { flood_anns_freeze, on_campus }

with scenarios
with Peers = Campus.new()

// ## Listing the groups

test "groups lists who switches together" {
  on_campus(() => {
    expect run_command("groups")
      == CommandResult { stdout: "ann, bo: on the old system\ncy: on the old system\n" }
  })
}

test "a name can't add a line to the report" {
  on_campus(() => {
    Peers.hire("di: switched\ned")
    expect run_command("groups").stdout.lines().size == 3
  })
}

test "a directory that can't be read is an error" {
  on_campus(() => {
    set_peer("old", each(:down, :status(401), :stall))
    run = run_command("groups")
    expect run.exit_code == 3 and run.stdout == ""
    expect run.stderr.starts_with("mailmove: can't read the directory: ")
  })
}

test "a directory that leaves out the shares isn't taken to have none" {
  on_campus(() => {
    set_peer_behavior("old", Behavior { body: `{"mailboxes": []}` })
    expect run_command("groups").exit_code == 3
  })
}

// ## The whole move

test "the report has the groups that switched, and those that never caught up" {
  on_campus(() => {
    flood_anns_freeze(37)
    Peers.hire("di")
    Peers.share("di", "ghost")
    expect without_times(run_command("move --freeze-limit 5s --freezes 1").stdout) == """
      Switched: 1 group, 1 mailbox
        cy: switched after a freeze of T (1 pass, 1 freeze)
      Never caught up: 1 group, 2 mailboxes
        ann, bo: the freeze reached its time limit (1 pass, 1 freeze)
      Not tried: 1 group, 2 mailboxes
        di, ghost: linked to a mailbox that isn't in the directory

      """
  })
}

test "people who become linked during the move switch together" {
  on_campus(() => {
    for name in ["bo", "cy"] { Peers.change_before_freeze(name, :share("cy", "bo")) }
    run = run_command("move")
    expect run.exit_code == 0 and run.stdout.starts_with("Switched: 1 group, 3 mailboxes\n")
    expect Peers.freezes.count((_, freeze) => freeze.is_switched) == 1
  })
}

test "a share that's gone again by the next directory costs its group just one try" {
  on_campus(() => {
    Peers.hire("di")
    Peers.change_before_freeze("cy", :share("cy", "di"))
    Peers.change_before_freeze("di", :unshare("cy", "di"))
    run = checked_move("--parallel 1 move")
    expect run.exit_code == 0 and mentions(run.stdout)["cy"].news.ends_with("(2 passes, 2 freezes)")
  })
}

test "a share that spells a member's name another way still keeps them from switching alone" {
  on_campus(() => {
    Peers.hire("di")
    Peers.share("Cy", "di")
    run = checked_move("move")
    expect Peers.switched() == ["ann", "bo"]
    expect run.stdout.contains("  cy: it became linked to another mailbox")
  })
}

test "somebody who's hired during the move is moved too" {
  on_campus(() => {
    Peers.slow_uploads(1s)
    run = start_command("move")
    wait_for(1m, () => Peers.uploads > 0)
    Peers.hire("di")
    expect run.wait_for_exit(1m) == 0 and Peers.switched().has("di")
  })
}

test "a move that can't look for new mailboxes at the end doesn't exit with 0" {
  on_campus(() => {
    Peers.slow_uploads(1s)
    run = start_command("move --outage-limit 30s")
    wait_for(1m, () => Peers.uploads > 0)
    Peers.hire("di")
    Peers.lose_answers_to("directory")
    expect run.wait_for_exit(1m) == 3 and Peers.switched() == ["ann", "bo", "cy"]
    expect run.stdout().starts_with("Switched: 2 groups, 3 mailboxes\n")
    expect run.stderr().contains("new mailboxes may be missed")
  })
}

test "nor does one whose time is up just as its last group switches" {
  on_campus(() => {
    set_peer_behavior("old", Behavior { path: "/freezes/", delay: 2s })
    Peers.change_before_freeze("cy", :hire("di"))
    run = run_command("move --stop-after 3s")
    expect Peers.switched() == ["ann", "bo", "cy"] and run.exit_code == 3
    expect run.stderr.contains("new mailboxes may be missed")
  })
}

test "somebody who leaves during the move isn't switched or reported" {
  on_campus(() => {
    Peers.change_before_freeze("cy", :leave("cy"))
    run = checked_move("move")
    expect run.exit_code == 0 and Peers.switched() == ["ann", "bo"]
    expect mentions(run.stdout).keys() == ["ann", "bo"]
  })
}

test "running again leaves switched mail alone" {
  on_campus(() => {
    expect run_command("move").exit_code == 0
    Peers.act("cy", :receive("3", "welcome".bytes))
    expect run_command("move").stdout.contains("  cy: on the new system\n")
    expect run_command("preload") == CommandResult {}
    expect Peers.people["cy"].on_new.letters.has("3")
  })
}

test "a group that's found partly switched stays put" {
  on_campus(() => {
    expect run_command("move").exit_code == 0
    Peers.hire("di")
    Peers.share("cy", "di")
    run = run_command("move")
    expect run.exit_code == 1 and run.stdout.contains("  cy, di: partly switched already\n")
    expect freezes_of("di") == 0
  })
}

test "groups and their messages are copied at the same time, up to the limits" {
  (limits, rounds) =
    each(("", 1), ("--parallel 1", 2), ("--connections 1", 4), ("--parallel 1 --connections 1", 6))
  on_campus(() => {
    Peers.slow_uploads(10s)
    began = Clock.now()
    expect run_command("{limits} move").exit_code == 0
    expect (Clock.now() - began) / 10s == rounds
  })
}

// ## Sharing that changes after a switch
// With `--parallel 1`, the others have switched by the time that Di is frozen.

test "somebody who's shared with after their switch is still reported as switched" {
  on_campus(() => {
    Peers.hire("di")
    Peers.change_before_freeze("di", :share("di", "cy"))
    run = run_command("--parallel 1 move")
    expect run.exit_code == 1 and Peers.switched() == ["ann", "bo", "cy"]
    expect without_times(run.stdout) == """
      Switched: 2 groups, 3 mailboxes
        ann, bo: switched after a freeze of T (1 pass, 1 freeze)
        cy: switched after a freeze of T (1 pass, 1 freeze)
      Never caught up: 0 groups, 0 mailboxes
      Not tried: 1 group, 1 mailbox
        di: its group (cy, di) is partly switched already

      """
  })
}

test "people are reported with those they switched with, whatever their sharing is now" {
  on_campus(() => {
    Peers.hire("di")
    Peers.change_before_freeze("di", :unshare("ann", "bo"))
    Peers.change_before_freeze("di", :share("bo", "ghost"))
    expect without_times(run_command("--parallel 1 move").stdout) == """
      Switched: 3 groups, 4 mailboxes
        ann, bo: switched after a freeze of T (1 pass, 1 freeze)
        cy: switched after a freeze of T (1 pass, 1 freeze)
        di: switched after a freeze of T (1 pass, 1 freeze)
      Never caught up: 0 groups, 0 mailboxes
      Not tried: 1 group, 1 mailbox
        ghost: its group (bo, ghost) is linked to a mailbox that isn't in the directory

      """
  })
}

test "the directory confirms a switch even if the group has grown since" {
  on_campus(() => {
    for call in ["switch", "lift"] { Peers.lose_answers_to(call) }
    Peers.hire("di")
    Peers.change_before_freeze("di", :share("di", "cy"))
    run = run_command("--parallel 1 move")
    expect run.exit_code == 1 and heading_of("cy", run.stdout) == "Switched"
    expect heading_of("di", run.stdout) == "Not tried"
  })
}

test "a switch that nothing confirms stays unconfirmed when the group grows" {
  on_campus(() => {
    Peers.slow_uploads(1s)
    Peers.act_before_freeze("cy", :receive("3", "late news".bytes))
    run = start_command("--parallel 1 move --freeze-limit 5s --passes 1")
    wait_for(1m, () => Peers.uploads == 7)
    set_peer_behavior("old", Behavior { path: "/freezes/", response: :drop })
    wait_for(1m, () => not is_anyone_frozen())
    Peers.hire("di")
    Peers.share("di", "cy")
    expect run.wait_for_exit(4m) == 4 and heading_of("cy", run.stdout()) == "Unconfirmed"
  })
}

// Runs with a plan of waves.
import tasks
import server/scenarios {
  Behavior, CommandResult, Peers, run_command, set_peer_behavior, start_command, wait_for,
  write_file,
}
import ../fake_mail { Campus }
import ../report_reader { mentions }
import ./checks { checked_move, freezes_of, heading_of, is_anyone_frozen, switches, without_times }
import ./generated { Events, Staff, Who, schedule }
import ./scenes {
  fill_mailbox, hire_swamped, make_systems_flaky_if, move_while, on_campus, on_empty_campus,
}

with scenarios
with Peers = Campus.new()

const spring_plan = "waves pilot arts\npilot zed\npilot ann\narts bo\narts cy\nhold dean\n"

// Ann is linked to Bo, and the dean to Ed. The plan is in plan.txt.
fn on_campus_with_plan(scene: fn()) {
  for name in ["dean", "di", "ed", "zed"] {
    Peers.hire(name)
    fill_mailbox(name, 1)
  }

  Peers.share("dean", "ed")
  on_campus(() => {
    write_file("plan.txt", spring_plan)
    scene()
  })
}

// ## Waves

test "every name that isn't a mailbox is given, and no other call is made" {
  command = each("groups", "preload", "move")
  on_campus_with_plan(() => {
    Peers.share("di", "left2019")
    write_file("plan.txt", spring_plan.replace("dean", "Dean") + "arts left2019")
    expect run_command("--plan plan.txt {command}") == CommandResult {
      exit_code: 2,
      stderr: """
        mailmove: Dean is in the plan, but isn't a mailbox
        mailmove: left2019 is in the plan, but isn't a mailbox

        """,
    }

    expect Peers.calls == 1
  })
}

test "groups labels each group, whatever --through is" {
  through = each("", "--through pilot")
  on_campus_with_plan(() => {
    expect run_command("--plan plan.txt {through} groups") == CommandResult {
      stdout: """
        ann, bo: on the old system, in wave arts because of bo
        cy: on the old system, in wave arts
        dean, ed: on the old system, on hold because of dean
        di: on the old system, in wave rest
        zed: on the old system, in wave pilot

        """,
    }
  })
}

test "a label has everyone in the group's wave, and only a group on the old system has one" {
  on_campus_with_plan(() => {
    Peers.share("cy", "ann")
    Peers.share("di", "left2019")
    for name in ["ed", "zed"] { Peers.switch(name) }
    expect run_command("--plan plan.txt groups").stdout == """
      ann, bo, cy: on the old system, in wave arts because of bo, cy
      dean, ed: partly switched already
      di, left2019: linked to a mailbox that isn't in the directory
      zed: on the new system

      """
  })
}

test "an empty plan has everyone in rest" {
  on_campus(() => {
    write_file("plan.txt", "")
    expect run_command("--plan plan.txt groups").stdout.count(", in wave rest\n") == 2
  })
}

test "preload copies the groups that are due, and names those that are partly due" {
  on_campus_with_plan(() => {
    expect run_command("--plan plan.txt --through pilot preload") == CommandResult {
      exit_code: 1,
      stdout: "ann, bo: on the old system, in wave arts because of bo\nzed: copied\n",
    }

    expect Peers.asked_about.keys() == ["zed"] and Peers.is_copied("zed")
  })
}

test "preload works in wave order, and prints in the usual one" {
  on_campus_with_plan(() => {
    Peers.break_call(:list_old("zed"), 403)
    run = run_command("--plan plan.txt --through arts --parallel 1 --connections 1 preload")
    expect Peers.asked_about.keys() == ["zed", "ann", "bo", "cy"] and run.exit_code == 1
    expect run.stdout.starts_with("ann, bo: copied\ncy: copied\nzed: can't list zed ")
  })
}

test "preload says nothing of a group that has wholly switched, or has nobody due" {
  on_campus_with_plan(() => {
    for name in ["ann", "bo", "ed"] { Peers.switch(name) }
    Peers.share("di", "left2019")
    expect run_command("--plan plan.txt --through pilot preload")
      == CommandResult { stdout: "zed: copied\n" }
  })
}

test "move switches the groups that are due, in wave order and then in the usual one" {
  (through, order) = each(
    ("--through pilot", "zed"),
    ("--through arts", "zed; ann, bo; cy"),
    ("", "zed; ann, bo; cy; di"),
  )
  on_campus_with_plan(() => {
    _ = run_command("--plan plan.txt --parallel 1 {through} move")
    expect switches().join("; ") == order and Peers.asked_about == Set.of(Peers.switched())
  })
}

test "no wave waits for an earlier one to finish" {
  on_campus_with_plan(() => {
    hire_swamped("zed")
    _ = run_command("--plan plan.txt --parallel 2 --connections 1 move --stop-after 20s")
    expect switches() == ["ann, bo", "cy", "di"]
  })
}

test "groups that are freed during the move join the queue, in wave order" {
  on_campus_with_plan(() => {
    for name in ["ann", "zed"] {
      Peers.share(name, "dean")
      Peers.change_before_freeze("cy", :unshare(name, "dean"))
    }

    _ = run_command("--plan plan.txt --through arts --parallel 1 move")
    expect switches() == ["cy", "zed", "ann, bo"]
  })
}

test "the plan is read once" {
  on_campus_with_plan(() => {
    Peers.slow_uploads(1s)
    run = start_command("--plan plan.txt move")
    wait_for(1m, () => Peers.uploads > 0)
    write_file("plan.txt", "")
    expect run.wait_for_exit(1m) == 1 and not Peers.asked_about.has("dean")
  })
}

// ## Reporting those who are kept back

const move_through_arts = "--plan plan.txt --through arts move"

test "a group that's kept back is left for later, unless somebody in it is due" {
  on_campus_with_plan(() => {
    run = run_command("--plan plan.txt --through pilot move")
    expect run.exit_code == 1
    expect without_times(run.stdout) == """
      Switched: 1 group, 1 mailbox
        zed: switched after a freeze of T (1 pass, 1 freeze)
      Never caught up: 0 groups, 0 mailboxes
      Not tried: 1 group, 2 mailboxes
        ann, bo: in wave arts because of bo
      Left for later: 3 groups, 4 mailboxes
        cy: in wave arts
        dean, ed: on hold because of dean
        di: in wave rest

      """
  })
}

test "wave after wave, a move succeeds once everyone who's due has switched" {
  on_campus_with_plan(() => {
    expect run_command("--parallel 1 {move_through_arts}").exit_code == 0
    expect switches() == ["zed", "ann, bo", "cy"]

    second = run_command("--plan plan.txt move")
    expect second.exit_code == 1 and switches()[3..] == ["di"]
    expect second.stdout.ends_with(
      "Not tried: 1 group, 2 mailboxes\n  dean, ed: on hold because of dean\n"
    )

    write_file("plan.txt", "{spring_plan}hold ed\n")
    third = run_command("--plan plan.txt move")
    expect third.exit_code == 0
    expect third.stdout.ends_with("Left for later: 1 group, 2 mailboxes\n  dean, ed: on hold\n")
  })
}

test "a group that has switched is reported as switched, whatever its wave" {
  on_campus_with_plan(() => {
    expect run_command("move").exit_code == 0
    run = run_command("--plan plan.txt --through pilot move")
    expect run.exit_code == 0 and run.stdout.starts_with("Switched: 5 groups, 7 mailboxes\n")
    expect run.stdout.count(": on the new system\n") == 5
  })
}

fn move_arts_while(meanwhile: fn()) -> CommandResult { move_while(move_through_arts, meanwhile) }

test "a new share with somebody on hold keeps a group back, and no call is made about them" {
  on_campus_with_plan(() => {
    run = move_arts_while(() => Peers.share("cy", "dean"))
    expect run.exit_code == 1 and heading_of("cy", run.stdout) == "Not tried"
    expect run.stdout.contains("  cy, dean, ed: on hold because of dean\n")
    expect freezes_of("cy") == 1 and not is_anyone_frozen() and not Peers.switched().has("cy")
    expect Peers.asked_about.keys().sorted() == ["ann", "bo", "cy", "zed"]
  })
}

test "somebody who's hired during the move is in rest" {
  on_campus_with_plan(() => {
    run = move_arts_while(() => Peers.hire("flo"))
    expect run.exit_code == 0 and heading_of("flo", run.stdout) == "Left for later"
    expect run.stdout.contains("  flo: in wave rest\n")
  })
}

test "a wave isn't a success if the directory can't be read again" {
  on_campus_with_plan(() => {
    expect move_arts_while(() => Peers.break_call(:directory, 500)).exit_code == 3
  })
}

test "a name in the plan that vanishes during the move is no mistake" {
  on_campus_with_plan(() => {
    run = move_arts_while(() => Peers.change(:leave("cy")))
    expect run.exit_code == 0 and not mentions(run.stdout).has("cy")
  })
}

test "a link to a missing mailbox only fails a move if somebody on its line is due" {
  (name, through, heading, exit_code) = each(
    ("di", "arts", "Left for later", 0),
    ("cy", "arts", "Not tried", 1),
    ("flo", "rest", "Not tried", 1),  // The missing mailbox is itself in rest.
  )
  on_campus_with_plan(() => {
    if name == "flo" {
      Peers.hire(name)
      write_file("plan.txt", "hold flo")
    }

    Peers.share(name, "left2019")
    run = run_command("--plan plan.txt --through {through} move")
    expect run.exit_code == exit_code and heading_of(name, run.stdout) == heading
    expect run.stdout.contains(
      "  {name}, left2019: linked to a mailbox that isn't in the directory\n"
    )
  })
}

test "a line about some of a group goes by whether those people are due" {
  on_campus_with_plan(() => {
    Peers.change_before_freeze("cy", :share("di", "zed"))
    run = run_command("--parallel 1 {move_through_arts}")
    expect run.exit_code == 0 and heading_of("di", run.stdout) == "Left for later"
    expect run.stdout.contains("  di: its group (di, zed) is partly switched already\n")
  })
}

test "those left for later come after an unconfirmed switch, with their whole group's label" {
  on_empty_campus(() => {
    for name in ["cy", "di"] { Peers.hire(name) }
    write_file("plan.txt", "waves arts\narts cy")
    Peers.slow_uploads(1s)
    Peers.act_before_freeze("cy", :receive("1", "late news".bytes))
    run = start_command("{move_through_arts} --freeze-limit 5s")
    wait_for(1m, () => Peers.uploads == 1)
    set_peer_behavior("old", Behavior { path: "/freezes/", response: :drop })
    wait_for(1m, () => not is_anyone_frozen())
    Peers.share("di", "cy")
    expect run.wait_for_exit(4m) == 4 and heading_of("cy", run.stdout()) == "Unconfirmed"
    expect run.stdout().ends_with(
      "Left for later: 1 group, 1 mailbox\n  di: its group (cy, di) is in wave rest because of di\n"
    )
  })
}

test "a group that's due, but that a stopped move didn't get to, has no label" {
  on_campus_with_plan(() => {
    Peers.slow_uploads(10s)
    run = run_command("--parallel 1 {move_through_arts} --stop-after 5s")
    expect run.exit_code == 1 and heading_of("cy", run.stdout) == "Not tried"
    expect run.stdout.contains("  cy: on the old system\n")
  })
}

// ## Any plan

type Wave = pilot | arts | rest | hold
type LastWave = Wave where it != :hold

// The waves that a plan gives to Ann, Bo, Cy and Di. Ed has no mailbox at first, so it can't name
// him.
type Assignment = [Wave?; 4]

fn plan_text(assignment: Assignment) -> Text {
  var text = "waves pilot arts\n"
  for at, given in assignment {
    if given is some(wave) { text.add("{wave.name} {Staff.all[at].name}\n") }
  }

  text
}

fn wave_in(assignment: Assignment, name: Str) -> Wave {
  who = Staff.from_name(name) else panic("there's nobody else")
  if who is :ed { :rest } else { assignment[Int(who)] else :rest }
}

fn later_than(through: Wave, assignment: Assignment) -> List<Text> {
  Staff.all.map(who => "{who.name}").filter(name => Int(wave_in(assignment, name)) > Int(through))
}

fn expected_label(members: [Str], assignment: Assignment) -> Text {
  for wave in reverse Wave.all {
    inside = members.filter(name => wave_in(assignment, name) == wave)
    if inside.is_empty() { continue }
    cause: Text = if inside == members { "" } else { " because of {inside.join(", ")}" }
    return if wave is :hold { "on hold{cause}" } else { "in wave {wave.name}{cause}" }
  }

  panic("everyone has a wave")
}

test "whatever the plan and the directory, each command prints what the rules say" (
  assignment: Assignment,
  through: LastWave,
  shares: [(Staff, Staff)?; 3],
  switched: [Who?; 2],
) {
  on_campus(() => {
    Peers.hire("di")
    for share in shares {
      if share is some((owner, delegate)) { Peers.share(owner.name, delegate.name) }
    }

    for who in switched.filter_map(who => who) { Peers.switch(who.name) }
    write_file("plan.txt", plan_text(assignment))
    options = "--plan plan.txt --through {through.name}"
    not_due = later_than(through, assignment)
    unplanned = run_command("groups").stdout
    listed = run_command("{options} groups")
    preloaded = run_command("{options} preload")
    said = mentions(checked_move("{options} move", not_due: not_due).stdout)

    var listing = CommandResult {}, preloading = CommandResult {}
    for line in unplanned.lines() {
      (names, some(standing)) = line.cut_text(": ") else panic("a line has no colon")
      members = names.split_text(", ")
      due = members.count(name => not not_due.has(name))
      label = expected_label(members, assignment)
      is_on_old = standing == "on the old system"
      labeled = if is_on_old { "{line}, {label}\n" } else { "{line}\n" }
      listing.stdout += labeled

      mention = said[members[0]]
      if standing == "on the new system" {
        expect mention.heading == "Switched"
      } else if is_on_old and due == members.size {
        expect mention.heading == "Switched"
        preloading.stdout += "{names}: copied\n"
      } else {
        expect mention.heading == if due == 0 { "Left for later" } else { "Not tried" }
        expect mention.news == if is_on_old { label } else { standing }
        if due > 0 {
          preloading.stdout += labeled
          preloading.exit_code = 1
        }
      }
    }

    expect listed == listing and preloaded == preloading
  })
}

test "as shares and mailboxes come and go, a move and a preload only ask about those who are due" (
  assignment: Assignment,
  through: LastWave,
  events: Events,
  is_flaky: Bool,
) {
  on_campus(() => {
    Peers.hire("di")
    write_file("plan.txt", plan_text(assignment))
    options = "--plan plan.txt --through {through.name}"
    not_due = later_than(through, assignment)

    // The trouble begins once both have read the directory, so that neither refuses the plan.
    for call in [1, 2] { Peers.hold_answer(call, 2s) }
    (moved, _, _) = tasks.all(
      () => checked_move("{options} move --pause 50ms", not_due: not_due),
      () => run_command("{options} preload"),
      () => {
        _ = tasks.sleep(1s)
        schedule(events)
        make_systems_flaky_if(is_flaky, optional: true)
      },
    )

    expect not not_due.any(name => Peers.asked_about.has(name))
    for name in mentions(moved.stdout).keys() {
      expect moved.exit_code != 0 or not_due.has(name) or Peers.switched().has(name)
    }
  })
}

// Runs with a list of people who have left.
import tasks
import server/scenarios {
  Behavior, CommandResult, Peers, run_command, set_peer_behavior, start_command, wait, wait_for,
  write_file,
}
import ../fake_mail { Campus, tries_per_call }
import ../report_reader { mentions }
import ./checks { checked_move, freezes_of, switches, without_times }
import ./generated { Events, Load, Staff, finish_move, schedule }
import ./scenes {
  fill_mailbox, hire_idle, make_systems_flaky_if, mend_systems, move_while, on_campus,
  on_empty_campus, start_long_freeze,
}

with scenarios
with Peers = Campus.new()

// ## Leavers

fn write_leavers(names: [Text]) {
  write_file("leavers.txt", "# Leavers\n{names.join("\n")}\n")
  Peers.list_as_departed(names)
}

const most_leavers: List<Text> = ["left2019", "Old Desk", "left2020", "left2019"]
const all_leavers: List<Text> = most_leavers + ["Left2020"]

// Ann is linked to Bo. The list is in leavers.txt, and doesn't have Left2020 as Di's share spells
// it.
fn on_campus_with_leavers(scene: fn()) {
  for name in ["dean", "di"] {
    Peers.hire(name)
    fill_mailbox(name, 1)
  }

  for name in ["ann", "cy"] { Peers.share(name, "left2019") }
  Peers.share("Old Desk", "dean")
  Peers.share("di", "Left2020")
  on_campus(() => {
    write_leavers(most_leavers)
    scene()
  })
}

test "a leaver's share joins no groups, and any other name keeps its group back" {
  (command, news, exit_code) = each(("groups", "on the old system", 0), ("preload", "copied", 1))
  on_campus_with_leavers(() => {
    expect run_command("--departed leavers.txt {command}") == CommandResult {
      exit_code,
      stdout: """
        Left2020, di: linked to a mailbox that isn't in the directory
        ann, bo: {news}
        cy: {news}
        dean: {news}

        """,
    }
  })
}

test "a leaver doesn't affect a label, and a plan can't name one" {
  on_campus_with_leavers(() => {
    command = "--departed leavers.txt --plan plan.txt groups"
    write_file("plan.txt", "waves pilot\npilot cy")
    expect run_command(command).stdout.contains("\ncy: on the old system, in wave pilot\n")

    write_file("plan.txt", "hold left2019")
    expect run_command(command) == CommandResult {
      exit_code: 2,
      stderr: "mailmove: left2019 is in the plan, but isn't a mailbox\n",
    }
  })
}

test "somebody on the list who has a mailbox isn't a leaver, and is named" {
  is_switched = each(false, true)
  on_campus(() => {
    write_file("leavers.txt", "bo\ncy\nleft2019")
    if is_switched { Peers.switch("bo") }
    expect run_command("--departed leavers.txt groups") == CommandResult {
      stdout: run_command("groups").stdout,
      stderr: """
        mailmove: bo is on the list of leavers, but has a mailbox, so isn't passed over
        mailmove: cy is on the list of leavers, but has a mailbox, so isn't passed over

        """,
    }
  })
}

const move_past_leavers = "--departed leavers.txt move"

test "a leaver's share doesn't stop a switch, even if it first shows up during the move" {
  is_shared_late = each(false, true)
  on_campus_with_leavers(() => {
    write_leavers(all_leavers)
    run = move_while(move_past_leavers, () => {
      write_file("leavers.txt", "")  // The list has been read by now, and isn't read again.
      if is_shared_late { Peers.share("cy", "left2020") }
    })

    expect run.exit_code == 0
    expect without_times(run.stdout) == """
      Switched: 4 groups, 5 mailboxes
        ann, bo: switched after a freeze of T (1 pass, 1 freeze)
        cy: switched after a freeze of T (1 pass, 1 freeze)
        dean: switched after a freeze of T (1 pass, 1 freeze)
        di: switched after a freeze of T (1 pass, 1 freeze)
      Never caught up: 0 groups, 0 mailboxes

      """
  })
}

test "somebody on hold who's linked to a leaver is just left for later" {
  on_campus_with_leavers(() => {
    write_leavers(all_leavers)
    write_file("plan.txt", "hold dean")
    run = run_command("--plan plan.txt {move_past_leavers}")
    expect run.exit_code == 0 and Peers.switched().sorted() == ["ann", "bo", "cy", "di"]
    expect run.stdout.ends_with("Left for later: 1 group, 1 mailbox\n  dean: on hold\n")
    expect not run.stdout.contains("Not tried")
  })
}

test "a leaver doesn't link anyone to somebody who has switched" {
  on_campus_with_leavers(() => {
    Peers.switch("cy")
    expect run_command("--departed leavers.txt groups").stdout.contains("\ncy: on the new system\n")

    run = run_command(move_past_leavers)
    expect run.exit_code == 1 and switches().sorted() == ["ann, bo", "dean"]
    expect run.stdout.ends_with("""
      Not tried: 1 group, 2 mailboxes
        Left2020, di: linked to a mailbox that isn't in the directory

      """)
  })
}

test "a new share with somebody on the list who has a mailbox joins their groups" {
  on_campus(() => {
    write_leavers(["bo"])
    run = move_while(move_past_leavers, () => Peers.share("cy", "bo"))
    expect run.exit_code == 0 and switches() == ["ann, bo, cy"]
  })
}

test "a leaver who comes back during the move switches with those they're linked to" {
  on_campus_with_leavers(() => {
    write_leavers(all_leavers)
    run = move_while(move_past_leavers, () => Peers.hire("left2019"))
    expect run.exit_code == 0 and switches().sorted() == ["ann, bo, cy, left2019", "dean", "di"]
  })
}

test "so does one who comes back during the freeze's copying" {
  on_campus(() => {
    write_leavers(["left2019"])
    Peers.share("ann", "left2019")
    run = start_long_freeze("--departed leavers.txt")
    wait(2s)
    Peers.hire("left2019")
    expect run.wait_for_exit(1m) == 0 and switches() == ["cy", "ann, bo, left2019"]
  })
}

test "somebody on the list becomes a leaver if their mailbox goes during the move" {
  on_campus(() => {
    write_leavers(["bo"])
    run = move_while(move_past_leavers, () => Peers.change(:leave("bo")))
    expect run.exit_code == 0 and mentions(run.stdout).keys() == ["ann", "cy"]
  })
}

test "a freeze that can't read the directory to pass a share over is lifted, and tried again" {
  on_campus(() => {
    write_leavers(["left2019"])
    Peers.share("cy", "left2019")
    run = move_while(move_past_leavers, () => Peers.break_call(:directory, 500, tries_per_call))
    expect run.exit_code == 0 and run.stderr.contains("cy: pass 1: can't read the directory: ")
    expect freezes_of("cy") == 2 and freezes_of("ann") == 1
  })
}

test "a directory that hangs doesn't keep anyone frozen past the limit" {
  on_campus(() => {
    write_leavers(["left2019"])
    Peers.share("cy", "left2019")
    run = move_while("{move_past_leavers} --freeze-limit 5s --freezes 1", () => {
      set_peer_behavior("old", Behavior { path: "/directory", delay: 20s })
    })

    expect run.exit_code == 1 and Peers.switched() == ["ann", "bo"]
    expect run.stdout.contains("  cy: the freeze reached its time limit")
  })
}

// ## Leavers and a slow directory

fn hire_with_leaver(people: Int) -> List<Text> {
  write_leavers(["left2019"])
  idle = hire_idle(people)
  for name in idle { Peers.share(name, "left2019") }
  idle
}

fn move_briefly(options: Str = "") -> CommandResult {
  checked_move("{move_past_leavers} --freeze-limit 3s --pause 1s {options}")
}

test "people with a leaver's share don't wait for each other's readings until time runs out" {
  on_empty_campus(() => {
    idle = hire_with_leaver(40)
    Peers.slow_directory([500ms])
    expect move_briefly().exit_code == 0 and Peers.switched() == idle and Peers.freezes.size == 40
  })
}

type Crowd = Int where 1 <= it <= 12
type Tenths = Int where 0 <= it <= 9

test "however many need a quick enough directory at once, each is frozen once and switches" (
  people: Crowd,
  tenths: Tenths,
  loads: [Load; 4],
) {
  on_empty_campus(() => {
    idle = hire_with_leaver(people)
    for at, name in idle { fill_mailbox(name, loads[at % 4]) }
    Peers.slow_uploads(300ms)
    Peers.slow_directory([100ms * tenths])
    run = move_briefly("--connections 1 --passes 1")
    expect run.exit_code == 0 and Peers.freezes.size == people
  })
}

test "a freeze doesn't go by a reading that was already under way" {
  on_empty_campus(() => {
    _ = hire_with_leaver(1)
    write_leavers(["left2019", "left2020"])
    Peers.hire("zed")
    Peers.share("zed", "left2020")
    Peers.act_before_freeze("zed", :receive("1", "late news".bytes))
    Peers.slow_uploads(1s)
    Peers.slow_directory([0s, 2s, 0s])
    run = start_command(move_past_leavers)
    wait(500ms)
    expect Peers.directories.size == 2 and Peers.is_frozen("zed", Clock.now())
    Peers.hire("left2020")
    expect run.wait_for_exit(1m) == 0 and switches() == ["u00", "left2020, zed"]
  })
}

test "groups that only have time for their own reading are frozen one at a time" {
  on_empty_campus(() => {
    _ = hire_with_leaver(3)
    Peers.slow_directory([1.5s])
    run = checked_move("{move_past_leavers} --freeze-limit 3s")
    expect run.exit_code == 0 and run.stdout.count("(1 pass, 1 freeze)\n") == 3

    freezes = Peers.freezes.values().sorted_by(freeze => freeze.began)
    for at in 1..freezes.size { expect freezes[at - 1].ends <= freezes[at].began }
  })
}

test "each pass that a slow directory keeps from a freeze gets one line of progress" {
  on_empty_campus(() => {
    _ = hire_with_leaver(1)
    Peers.slow_directory([2.5s])
    run = checked_move("{move_past_leavers} --passes 2 --pause 100ms --freeze-limit 3s")
    expect run.exit_code == 1 and Peers.freezes.is_empty()

    backlog = "0 changes behind, and a freeze would take about T"
    news = "{backlog}, T of it to read the directory for a leaver's share"
    expect without_times(run.stderr) == "u00: pass 1: {news}\nu00: pass 2: {news}\n"
  })
}

test "a pass that's made again, since the directory has sped up, gets none" {
  on_empty_campus(() => {
    _ = hire_with_leaver(1)
    Peers.slow_directory([2.5s, 0s])
    run = checked_move("{move_past_leavers} --passes 2 --pause 100ms --freeze-limit 3s")
    expect run.exit_code == 0
    expect without_times(run.stderr) == "u00: pass 1: switched after a freeze of T\n"
  })
}

test "a pass isn't made a third time, though the next may be made twice too" {
  on_empty_campus(() => {
    _ = hire_with_leaver(1)

    // Each reading would have let the pass before it fit, but the listings then slow down too.
    Peers.slow_directory([2.5s, 1.7s, 1.3s, 0.9s, 0s])
    run = start_command("{move_past_leavers} --freeze-limit 3s --pause 1s")
    for at, listing in [200ms, 400ms, 600ms] {
      wait_for(1m, () => Peers.directories.size == at + 2)
      set_peer_behavior("old", Behavior { path: "/mailbox", delay: listing })
    }

    // The first two passes are each made twice, and the directory is timed again after all four.
    expect run.wait_for_exit(1m) == 0 and run.stdout().contains("(3 passes, 1 freeze)")
    expect run.stderr().lines().size == 3 and Peers.directories.size == 7
  })
}

test "nobody is frozen for a reading that's known to take too long" {
  on_empty_campus(() => {
    _ = hire_with_leaver(1)
    Peers.slow_directory([3.5s])
    run = move_briefly()
    expect run.exit_code == 1 and Peers.freezes.is_empty()
    u00 = mentions(run.stdout)["u00"]
    expect u00.heading == "Never caught up" and u00.news.contains("directory")
    expect u00.news.ends_with("(10 passes, 0 freezes)")
  })
}

test "one slow reading doesn't keep them back, or even cost them a pass" {
  options = each("", "--passes 1")
  on_empty_campus(() => {
    _ = hire_with_leaver(1)
    Peers.slow_directory([3.5s, 0s])
    run = move_briefly(options)
    expect run.exit_code == 0 and run.stdout.contains("(1 pass, 1 freeze)")
  })
}

type Slowness = Int where 0 <= it <= 40

test "however long a reading takes, a group is frozen once if that fits, and otherwise never" (
  people: Crowd,
  tenths: Slowness,
  has_slow_listings: Bool,
) {
  on_empty_campus(() => {
    idle = hire_with_leaver(people)
    Peers.hire("zed")
    Peers.slow_directory([100ms * tenths])
    listing = if has_slow_listings { 400ms } else { 0s }
    set_peer_behavior("old", Behavior { path: "/mailbox", delay: listing })
    said = mentions(move_briefly("--passes 2").stdout)

    // The calls themselves take a few milliseconds more.
    fits = 100ms * tenths + listing * 2 < 2s
    expect said["zed"].heading == "Switched" and Peers.freezes.all((_, each) => each.is_switched)
    for name in idle {
      expect (said[name].heading == "Switched") == fits
      expect said[name].news.contains("directory") == not fits
    }
  })
}

test "a share that a freeze finds is known from then on, however it spells the member's name" {
  name = each("cy", "Cy")
  on_empty_campus(() => {
    write_leavers(["left2019"])
    Peers.hire("cy")
    Peers.change_before_freeze("cy", :share(name, "left2019"))
    Peers.slow_directory([each(0s, 3.5s), 3.5s])
    run = move_briefly()
    expect run.exit_code == 1 and freezes_of("cy") == 1
    expect mentions(run.stdout)["cy"].news.contains("directory")
  })
}

test "a share that has been removed no longer counts in the estimate" {
  on_empty_campus(() => {
    _ = hire_with_leaver(1)
    Peers.slow_directory([3.5s])
    Peers.change_after_call(1, :unshare("u00", "left2019"))
    expect move_briefly().exit_code == 0
  })
}

test "groups that wait for a slow directory to be timed again hold no place" {
  on_empty_campus(() => {
    _ = hire_with_leaver(40)
    Peers.hire("zed")
    Peers.slow_directory([20s])
    _ = move_briefly("--parallel 2 --stop-after 1s")
    expect Peers.switched() == ["zed"] and Peers.freezes.size == 1
  })
}

// ## Any list of leavers

// Whether each of the staff is chosen.
type Choice = [Bool; 5]

fn chosen(choice: Choice) -> List<Text> {
  Staff.all.filter(who => choice[Int(who)]).map(who => "{who.name}")
}

test "listing leavers has the effect of removing their shares by hand" (
  listed: Choice,
  hired: Choice,
  shares: [(Staff, Staff)?; 4],
  switched: Staff?,
  held: Staff?,
) {
  on_empty_campus(() => {
    staff = chosen(hired)
    for name in staff { Peers.hire(name) }
    if switched is some(who) and staff.has(who.name) { Peers.switch(who.name) }
    write_file("plan.txt", "")
    if held is some(who) and staff.has(who.name) { write_file("plan.txt", "hold {who.name}") }

    leavers = chosen(listed).filter(name => not staff.has(name))
    links = shares.filter_map(share => share)
    for (owner, delegate) in links {
      if leavers.has(owner.name) or leavers.has(delegate.name) { continue }
      Peers.share(owner.name, delegate.name)
    }

    by_hand = ["groups", "preload"].map(command => run_command("--plan plan.txt {command}"))
    for (owner, delegate) in links { Peers.share(owner.name, delegate.name) }
    write_leavers(chosen(listed))
    options = "--plan plan.txt --departed leavers.txt"
    for at, command in ["groups", "preload"] {
      run = run_command("{options} {command}")
      expect run.stdout == by_hand[at].stdout and run.exit_code == by_hand[at].exit_code
    }

    on_hold = [held].filter_map(who => "{(try who).name}")
    moved = checked_move("{options} move", not_due: on_hold)
    copied = by_hand[1].stdout.lines().filter_map(line => copy try line.strip_suffix(": copied"))
    expect switches().sorted() == copied and moved.exit_code == by_hand[1].exit_code
  })
}

test "as leavers and their shares come and go, two moves part no group and report truly" (
  listed: Choice,
  events: Events,
  head_start: u8,
  is_flaky: Bool,
) {
  on_campus(() => {
    Peers.share("cy", "ed")
    write_leavers(chosen(listed))
    schedule(events)
    make_systems_flaky_if(is_flaky, optional: true)

    _ = tasks.all(
      () => checked_move("--parallel 1 {move_past_leavers} --pause 50ms --freeze-limit 30s"),
      () => {
        _ = tasks.sleep(1ms * head_start)
        checked_move("{move_past_leavers} --pause 70ms --freeze-limit 31s")
      },
    )

    mend_systems()
    finish_move()
  })
}

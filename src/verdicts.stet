// What the report and the exit code say about each person.
import ./cutover { Ending }
import ./groups { Directory, Group, Standing }
import ./outcomes { Outcome }
import ./plans { Plan }

pub table Verdict | heading: Str {
  switched        | "Switched"
  never_caught_up | "Never caught up"
  not_tried       | "Not tried"
  unconfirmed     | "Unconfirmed"
  left_for_later  | "Left for later"
}

// How far a group got. One that was set aside and taken up again has another, later on.
pub data Effort { members: List<Text>, outcome: Outcome }

// One line of the report. `members` are those of the group whom no other line is about. There's no
// outcome if this run didn't work on the group.
pub data Entry { members: List<Text>, verdict: Verdict, group: Group, outcome: Outcome? }

pub spec fn times_listed(entries: [Entry], name: Text) -> Int {
  entries.sum(entry => entry.members.count(member => member == name))
}

pub spec fn is_listed_as(entries: [Entry], name: Text, verdict: Verdict) -> Bool {
  any entry in entries { entry.members.has(name) and entry.verdict == verdict }
}

pub spec fn had_ending(efforts: [Effort], name: Text, ending: Ending) -> Bool {
  any effort in efforts {
    effort.members.has(name) and effort.outcome.ending() == ending
  }
}

// Sharing can change after a switch, so the last directory's groups may not be those that switched.
// The groups that this run switched come first, then those that it may have, and then the rest.
pub fn entries_for(directory: Directory, plan: Plan, efforts: [Effort]) -> List<Entry> {
  claim every name: Text { times_listed(result, name) <= 1 }
  claim every group in directory.groups() {
    every name in group.members { times_listed(result, name) == 1 }
  }

  claim every name: Text {
    if had_ending(efforts, name, :switched) { is_listed_as(result, name, :switched) }
  }

  claim every name: Text {
    if had_ending(efforts, name, :unconfirmed) {
      is_listed_as(result, name, :switched) or is_listed_as(result, name, :unconfirmed)
    }
  }

  claim every name: Text {
    if is_listed_as(result, name, :switched) {
      had_ending(efforts, name, :switched) or directory.has_switched(name)
    }
  }

  claim every name: Text {
    if is_listed_as(result, name, :unconfirmed) { had_ending(efforts, name, :unconfirmed) }
  }

  claim every name: Text {
    if is_listed_as(result, name, :left_for_later) { not plan.is_due(name) }
  }

  var roll = Roll {}
  for at, effort in efforts {
    invariant every name, verdict in roll.verdicts {
      verdict == :switched and had_ending(efforts, name, :switched)
    }

    invariant every done in efforts[..at] {
      if done.outcome.ending() == :switched {
        every name in done.members { roll.verdicts.has(name) }
      }
    }

    Effort { members, outcome } = effort
    if outcome.ending() == :switched {
      roll.add(Group { members, standing: :switched }, outcome, plan)
    }
  }

  on_new = directory.switched_names()
  for at, effort in efforts {
    invariant is_true(roll.verdicts, directory, efforts)
    invariant every _, verdict in roll.verdicts { verdict is :switched | :unconfirmed }
    invariant every done in efforts[..at] {
      if done.outcome.ending() == :unconfirmed {
        every name in done.members { roll.verdicts.has(name) }
      }
    }

    Effort { members, outcome } = effort
    if outcome.ending() != :unconfirmed { continue }
    standing: Standing = if members.all(name => on_new.has(name)) { :switched } else { :waiting }
    roll.add(Group { members, standing }, outcome, plan)
  }

  latest = Map.of(efforts, effort => (effort.members, effort.outcome))
  found = directory.groups()
  for at, group in found {
    invariant is_true(roll.verdicts, directory, efforts)
    invariant every name: Text {
      if had_ending(efforts, name, :unconfirmed) {
        roll.verdicts.get(name) is some(:switched | :unconfirmed)
      }
    }

    invariant every name, verdict in roll.verdicts {
      if verdict is :left_for_later { not plan.is_due(name) }
    }

    invariant every done in found[..at] {
      every name in done.members { roll.verdicts.has(name) }
    }

    roll.add(group, latest.get(group.members), plan)
  }

  roll.sort()
  roll.entries
}

spec fn is_true(verdicts: Map<Text, Verdict>, directory: Directory, efforts: [Effort]) -> Bool {
  every name: Text {
    match verdicts.get(name) {
      some(:switched) => had_ending(efforts, name, :switched) or directory.has_switched(name)
      some(:unconfirmed) =>
        had_ending(efforts, name, :unconfirmed) and not had_ending(efforts, name, :switched)
      else => not had_ending(efforts, name, :switched)
    }
  }
}

// The entries so far, and the verdict on everyone that they're about.
type Roll { entries: List<Entry> = [], verdicts: Map<Text, Verdict> = Map() }
  claim every name: Text {
    times_listed(@entries, name) == if @verdicts.has(name) { 1 } else { 0 }
  }
  claim every name, verdict in @verdicts { is_listed_as(@entries, name, verdict) }
  claim every entry in @entries {
    every name in entry.members { @verdicts.get(name) == entry.verdict }
  }

// Adds an entry for those of the group who have none yet.
fn Roll.add(edit self, group: Group, outcome: Outcome?, plan: Plan) {
  claim every name: Text {
    @verdicts.get(name)
      == if group.members.has(name) and not (old @verdicts).has(name) {
        verdict_on(group.standing, outcome, (old self).lacks_anyone_due(group, plan))
      } else {
        (old @verdicts).get(name)
      }
  }

  verdict = verdict_on(group.standing, outcome, @lacks_anyone_due(group, plan))
  var members = List<Text>()
  for at, name in group.members {
    invariant every other: Text {
      is_new = group.members[..at].has(other) and not (old @verdicts).has(other)
      members.has(other) == is_new
        and members.count(member => member == other) == (if is_new { 1 } else { 0 })
        and @verdicts.get(other) == if is_new { verdict } else { (old @verdicts).get(other) }
    }

    if @verdicts.has(name) { continue }
    @verdicts[name] = verdict
    members.push(name)
  }

  if not members.is_empty() { @entries.push(Entry { members, verdict, group, outcome }) }
}

fn Roll.lacks_anyone_due(self, group: Group, plan: Plan) -> Bool {
  group.members.any(name => not @verdicts.has(name) and plan.is_due(name))
}

fn Roll.sort(edit self) {
  claim identical(@verdicts, old @verdicts)

  @entries.sort_by(entry => entry.members)
}

fn verdict_on(standing: Standing, outcome: Outcome?, is_anyone_due: Bool) -> Verdict {
  if standing is :switched { return :switched }
  tried = outcome else return if is_anyone_due { :not_tried } else { :left_for_later }
  match tried.state {
    :tried_freeze(:switched, _) => :switched
    :tried_freeze(:unconfirmed, _) => :unconfirmed
    :tried_freeze(:stayed(_), _)
      | :behind(_, _, _)
      | :slow_directory(_, _, _)
      | :failed(_)
      | :outage(_, _)
      | :stopped => :never_caught_up
  }
}

pub fn exit_code(entries: [Entry], is_complete: Bool) -> u8 {
  claim (result is 0 | 3) == every entry in entries { entry.verdict is :switched | :left_for_later }
  claim (result == 4) == any entry in entries { entry.verdict is :unconfirmed }
  claim result is 1 | 4 or result == if is_complete { 0 } else { 3 }

  if entries.any(entry => entry.verdict is :unconfirmed) { return 4 }
  if entries.any(entry => entry.verdict is not :switched | :left_for_later) { return 1 }
  if is_complete { 0 } else { 3 }
}

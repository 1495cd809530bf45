// The words that the operator reads.
import printf
import ./cutover { Obstacle }
import ./groups { Group }
import ./outcomes { State }
import ./plans { Plan }
import ./verdicts { Entry, Verdict }

// Names come from the mail systems, so they mustn't be able to add a line to the report.
fn about(members: [Text], news: Str) -> Text {
  printf.replace_control_chars("{members.join(", ")}: {news}")
}

pub fn line(members: [Text], news: Str) -> Text { about(members, news) + "\n" }

pub fn standings(found: [Group], plan: Plan) -> Text {
  found.map(group => line(group.members, describe_group(group, plan))).join("")
}

pub fn describe_group(group: Group, plan: Plan) -> Text {
  if not plan.is_given or group.standing is not :waiting { return group.standing.description }
  "{group.standing.description}, {plan.label(group.members)}"
}

pub fn progress(members: [Text], pass: Int, state: State) -> Text {
  number = if state is :outage(_, _) { "not counted, because of an outage" } else { "{pass}" }
  about(members, "pass {number}: {describe(state)}")
}

pub fn summary(entries: [Entry], plan: Plan) -> Text {
  var text = ""
  for verdict in Verdict.all {
    listed = entries.filter(entry => entry.verdict == verdict)
    if listed.is_empty() and verdict is :not_tried | :unconfirmed | :left_for_later { continue }

    mailboxes = listed.sum(entry => entry.members.size).with_noun("mailbox", "mailboxes")
    text.add("{verdict.heading}: {listed.size.with_noun("group", "groups")}, {mailboxes}\n")
    for entry in listed {
      text.add("  " + line(entry.members, describe_entry(entry, plan)))
    }
  }

  text
}

fn describe_entry(entry: Entry, plan: Plan) -> Text {
  standing = entry.group.standing
  outcome = entry.outcome else {
    everyone = entry.group.members
    is_kept_back = standing is :waiting and plan.keeps_back(everyone)
    place: Text = if is_kept_back { plan.label(everyone) } else { standing.description }
    if entry.members == everyone { return place }
    return "its group ({everyone.join(", ")}) is {place}"
  }

  // Either another run switched it, or the directory has settled an unconfirmed switch.
  if standing is :switched and outcome.state is not :tried_freeze(:switched, _) {
    return standing.description
  }

  passes = outcome.history.passes.with_noun("pass", "passes")
  freezes = outcome.history.freezes.with_noun("freeze", "freezes")
  "{describe(outcome.state)} ({passes}, {freezes})"
}

fn describe(state: State) -> Text {
  match state {
    :behind(changes, needed, _) => describe_backlog(changes, needed)
    :slow_directory(changes, mail_time, reading) => {
      cause = "{seconds(reading)} of it to read the directory for a leaver's share"
      "{describe_backlog(changes, mail_time + reading)}, {cause}"
    }
    :failed(reason) | :outage(reason, _) => reason
    :stopped => "the move was stopped"
    :tried_freeze(:switched, freeze) => "switched after a freeze of {seconds(freeze.time)}"
    :tried_freeze(:stayed(obstacle), _) => describe_obstacle(obstacle)
    :tried_freeze(:unconfirmed, _) => "the old system didn't say whether the switch went through"
  }
}

fn describe_backlog(changes: Size, needed: Duration?) -> Text {
  time = if needed is some(known) { "about {seconds(known)}" } else { "an unknown time" }
  "{changes.with_noun("change", "changes")} behind, and a freeze would take {time}"
}

fn describe_obstacle(obstacle: Obstacle) -> Text {
  match obstacle {
    :out_of_time => "the freeze reached its time limit"
    :stopped => "the move was stopped during its freeze"
    :unavailable => "another run has frozen or switched it"
    :sharing_changed => "it became linked to another mailbox"
    :switch_lost => "the switch didn't go through"
    :still_differs(name) => "{name}'s mailbox still differed after it was copied"
    :fault(reason) => reason
    :not_lifted(reason) => "it may be frozen until the limit: {reason}"
  }
}

fn seconds(time: Duration) -> Text { "{time.float_seconds().to_fixed(2)}s" }

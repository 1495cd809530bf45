// The words that the operator reads.
import printf
import ./catch_up { State }
import ./cutover { Obstacle }
import ./groups { Group }

// Names come from the mail systems, so they mustn't be able to add a line to the report.
fn about(members: [Text], news: Str) -> Text {
  printf.replace_control_chars("{members.join(", ")}: {news}")
}

pub fn line(members: [Text], news: Str) -> Text { about(members, news) + "\n" }

pub fn standings(found: [Group]) -> Text {
  found.map(group => line(group.members, group.standing.description)).join("")
}

pub fn progress(members: [Text], pass: Int, state: State) -> Text {
  about(members, "pass {pass}: {describe(state)}")
}

pub fn describe(state: State) -> Text {
  match state {
    :behind(changes, needed) => {
      time = if needed is some(known) { "about {seconds(known)}" } else { "an unknown time" }
      "{changes.with_noun("change", "changes")} behind, and a freeze would take {time}"
    }
    :failed(reason) => reason
    :was_frozen(:switched, time) => "switched in {seconds(time)}"
    :was_frozen(:stayed(obstacle), _) => describe_obstacle(obstacle)
    :was_frozen(:unconfirmed, _) => "the old system didn't say whether the switch went through"
  }
}

fn describe_obstacle(obstacle: Obstacle) -> Text {
  match obstacle {
    :out_of_time => "the freeze reached its time limit"
    :sharing_changed => "it became linked to another mailbox"
    :still_differs(name) => "{name}'s mailbox still differed after it was copied"
    :fault(reason) => reason
  }
}

fn seconds(time: Duration) -> Text { "{time.float_seconds().to_fixed(2)}s" }

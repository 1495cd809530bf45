// The words that the operator reads.
import printf
import ./cutover { Ending, Obstacle }
import ./groups { Group }

// Names come from the mail systems, so they mustn't be able to add a line to the report.
pub fn line(members: [Text], news: Str) -> Text {
  printf.replace_control_chars("{members.join(", ")}: {news}") + "\n"
}

pub fn standings(found: [Group]) -> Text {
  found.map(group => line(group.members, group.standing.description)).join("")
}

pub fn ending(of_freeze: Ending) -> Text {
  match of_freeze {
    :switched => "switched"
    :stayed(why) => obstacle(why)
    :unconfirmed => "the old system didn't say whether the switch went through"
  }
}

fn obstacle(why: Obstacle) -> Text {
  match why {
    :out_of_time => "the freeze reached its time limit"
    :sharing_changed => "it became linked to another mailbox"
    :still_differs(name) => "{name}'s mailbox still differed after it was copied"
    :fault(reason) => reason
  }
}

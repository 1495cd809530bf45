// The words that the operator reads.
import printf
import ./groups { Group }

// Names come from the mail systems, so they mustn't be able to add a line to the report.
pub fn line(members: [Text], news: Str) -> Text {
  printf.replace_control_chars("{members.join(", ")}: {news}") + "\n"
}

pub fn standings(found: [Group]) -> Text {
  found.map(group => line(group.members, group.standing.description)).join("")
}

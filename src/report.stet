// The words that the operator reads.
import printf
import ./groups { Group }

// Names come from the old system, so they mustn't be able to add a line to the report.
pub fn names(members: [Text]) -> Text { printf.replace_control_chars(members.join(", ")) }

pub fn standings(found: [Group]) -> Text {
  found.map(group => "{names(group.members)}: {group.standing.description}\n").join("")
}

// Splits a plan, or a list of leavers, into lines.
import unicode

// Returns the lines that aren't blank or comments, with their numbers. A CR alone ends a line too,
// or a file of those that began with a comment would hold nobody back.
pub fn significant(text: Str) -> List<(Int, Str)> {
  var found = List<(Int, Str)>()
  for at, whole in text.lines().flat_map(line => line.split('\r').list()) {
    line = unicode.trim(whole)
    if not line.is_empty() and not is_comment(line) { found.push((at + 1, line)) }
  }

  found
}

pub fn is_comment(line: Str) -> Bool { unicode.trim(line).starts_with("#") }

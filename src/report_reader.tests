// Reads a move's report as its operator would. It uses none of the program's code.

pub data Mention { heading: Text, news: Text }

// Returns what the report says about each person. Nobody may be in it twice, and each heading's
// totals have to be those of the lines below it.
pub fn mentions(report: Str) -> Map<Text, Mention> {
  var found = Map<Text, Mention>(), heading = "", groups_left = 0, mailboxes_left = 0
  for line in report.lines() {
    (subject, some(news)) = line.cut_text(": ") else panic("a line of the report has no colon")
    if subject.strip_prefix("  ") is some(names) {
      groups_left -= 1
      for name in names.split_text(", ") {
        expect not found.has(name)
        found[name] = Mention { heading, news }
        mailboxes_left -= 1
      }
    } else {
      expect groups_left == 0 and mailboxes_left == 0
      totals = news.words().filter_map(word => word.to_int())
      heading = subject
      groups_left = totals[0]
      mailboxes_left = totals[1]
    }
  }

  expect groups_left == 0 and mailboxes_left == 0
  found
}

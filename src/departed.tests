test "a byte order mark, comments, repeats and white space around a line are ignored" {
  end = each("\n", "\r\n", "\r")
  lines: List<Text> = [
    "\u{feff}# Leavers",
    "",
    "  left2019 ",
    " \t# ann",
    "\u{a0}Old Desk\t",
    "left2019",
  ]
  expect Departed.parse(lines.join(end)).names.keys() == ["left2019", "Old Desk"]
}

test "a name is exact, to the line's end" {
  name = each("Dean", "a  b\tc", "dean # in 2019", "hold dean", "Zoë")
  expect Departed.parse("\u{feff}dean\n{name}\n").names.keys() == ["dean", name]
}

expect Departed.parse("").names.is_empty()

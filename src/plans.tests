fn assignments(text: Str) -> List<Text> {
  Plan.parse(text, none).assigned.map((name, wave) => "{name}={wave.name}")
}

test "a byte order mark, comments and white space around a line are ignored" {
  end = each("\n", "\r\n", "\r")
  lines: List<Text> = [
    "\u{feff}# Spring",
    "",
    "waves pilot\tarts",
    "  pilot ann ",
    " \t# pilot bo",
    "arts\tHelp Desk",
    "\u{a0}rest \t bo\u{a0}",
    "hold dean",
  ]
  expect assignments(lines.join(end)) == ["ann=pilot", "Help Desk=arts", "bo=rest", "dean=hold"]
}

test "a name is exact, to the line's end" {
  name = each("Dean", "a  b\tc", "dean # for now", "#1", "waves", "hold", "Zoë")
  expect assignments("\u{feff}hold dean\nhold {name}\n") == ["dean=hold", "{name}=hold"]
}

expect assignments("").is_empty()

test "the first mistake is given, counting every line" {
  (text, number, flaw): (Str, Int, Flaw) = each(
    ("# Spring\nwaves pilot\n\npilot ann\nheld dean\n", 5, :unknown_wave("held")),
    ("pilot ann\nwaves pilot", 1, :unknown_wave("pilot")),
    ("Hold dean", 1, :unknown_wave("Hold")),
    ("hold\u{a0}dean", 1, :unknown_wave("hold\u{a0}dean")),
    ("\r\n\r\nhold \t\r\n", 3, :no_mailbox),
    ("waves pilot\npilot dean\nhold dean\nhold\n", 3, :repeated_mailbox("dean")),
    ("rest dean\nrest  dean", 2, :repeated_mailbox("dean")),
    ("hold dean\nwaves pilot\n", 2, :waves_not_first),
    ("waves pilot\nwaves arts", 2, :waves_not_first),
    ("#\nwaves ", 2, :no_waves),
    ("waves pilot arts pilot", 1, :repeated_wave("pilot")),
    ("waves pilot rest", 1, :reserved_wave("rest")),
    ("waves hold", 1, :reserved_wave("hold")),
    ("waves waves", 1, :reserved_wave("waves")),
    ("waves #1 #2\n#1 ann", 1, :wave_like_comment("#1")),
    ("waves \u{a0}#1", 1, :wave_like_comment("\u{a0}#1")),
  )
  _ = Plan.parse(text, "science") catch mistake {
    expect mistake == :bad_line(number, flaw)
    return
  }

  panic("the plan was accepted")
}

test "those who are due are in a wave no later than the last one" {
  (through, due): (Str?, Str) =
    each(("pilot", "zed"), ("arts", "ann zed"), ("rest", "ann bo cy zed"), (none, "ann bo cy zed"))
  plan = Plan.parse("waves pilot  arts\nhold dean\nrest bo\narts ann\npilot zed", through)
  expect "ann bo cy dean zed".words().filter(name => plan.is_due(name)).join(" ") == due
}

test "the last wave has to be rest, or a declared one" {
  through = each("hold", "waves", "Pilot", "science", "")
  expect Plan.parse("waves pilot", through) fails :bad_through(_)
}

test "whatever comes before it, a line that holds somebody is obeyed or refused" (
  before: Text,
  through: Text?,
) {
  plan = Plan.parse("{before}\nhold dean", through) catch _ { return }
  expect not plan.is_due("dean")
}

// These are the characters that mean something at the edge of a line, and one that doesn't.
table Letter | text: Str {
  plain      | "a"
  hash       | "#"
  wide_space | "\u{a0}"
  order_mark | "\u{feff}"
}

type Word = List<Letter> where 1 <= it.size <= 3

test "any wave that can be declared can have somebody put in it" (word: Word) {
  wave = word.map(letter => letter.text).join("")
  plan = Plan.parse("waves {wave} last\n{wave} ann", wave) catch mistake {
    expect mistake is :bad_line(_, _) and word[0] is :hash | :wide_space
    return
  }

  expect plan.is_due("ann")
}

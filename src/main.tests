// Tests of the command line's mistakes. Those that need the mail systems are in end_to_end/.
import server/scenarios { run_command, write_file }

with scenarios

// Plays a scene on a simulated machine that has the real program. Only this file can name `main`.
pub fn with_main(settings: [Str], scene: fn()) {
  scenarios.run(main, autostart: false, settings: settings, scene)
}

// Runs a command with these files and no settings. It has to exit with 2 and print no report.
// Returns its complaint.
fn refusal(arguments: Str, files: [(Str, [u8])] = []) -> Text {
  var complaint = ""
  with_main([], () => {
    for (path, contents) in files { write_file(path, contents) }
    run = run_command(arguments)
    expect run.exit_code == 2 and run.stdout == ""
    complaint = run.stderr
  })

  complaint
}

test "a mistake in the plan or its options is found before the settings are looked at" {
  spring = "\u{feff}# Spring\r\n\r\nwaves pilot\tarts\r\n  pilot ann \r\narts\tHelp Desk\r\n"
  (arguments, text, message): (Str, Text, Str) = each(
    ("--plan plan.txt --through arts move", "{spring}rest bo\r\nhold dean", "OLD_MAIL_URL"),
    ("--plan plan.txt --through rest preload", "hold dean\n", "OLD_MAIL_URL"),
    ("--plan plan.txt move", "# Spring\nwaves pilot\n\npilot ann\nheld dean\n", "line 5"),
    ("--plan plan.txt groups", "# Spring\rwaves pilot\r\rpilot ann\rheld dean\r", "line 5"),
    (
      "--plan plan.txt preload",
      "# Spring\nwaves pilot rest\npilot ann\n",
      "can't be declared as a wave",
    ),
    (
      "--plan plan.txt --through hold move",
      "waves pilot\nhold dean\n",
      "is neither rest nor a wave",
    ),
    ("--plan plan.txt groups", "waves pilot\npilot dean\nhold dean\nhold\n", "line 3"),
    ("--plan plan.txt groups", "hold dean\nwaves pilot\n", "line 2"),
    ("--plan plan.txt groups", "# Spring\nwaves pilot #2\npilot ann\n#2 bo\n", "line 2"),
    ("--plan plan.txt --through no#1 move", "waves no#1\nno#1 ann\nhold #desk\n", "OLD_MAIL_URL"),
    ("--plan plan.txt --through science move", "waves pilot arts\npilot ann\n", "science"),
    ("groups --plan plan.txt --through hold", "", "--through hold "),
    ("--through pilot move", "", "needs --plan"),
    ("--through rest groups", "", "needs --plan"),
    ("--plan spring.txt preload", "", "spring.txt"),
  )
  expect refusal(arguments, [("plan.txt", text)]).contains(message)
}

test "a second --plan, --through or --departed is refused" {
  (arguments, option) = each(
    ("--plan holds.txt --plan waves.txt move", "--plan"),
    ("--departed leavers.txt preload --departed=leavers.txt", "--departed"),
    ("--plan plan.txt --through pilot move --through rest", "--through"),
  )
  files: [(Str, [u8])] = [
    ("holds.txt", "hold dean\n"),
    ("waves.txt", "waves pilot\npilot ann\n"),
    ("plan.txt", "waves pilot no#1\nno#1 ann\nhold #desk\n"),
  ]
  expect refusal(arguments, files).contains("{option} is given more than once")
}

test "any other option may be repeated" {
  expect refusal("--parallel 2 move --passes 5 --parallel 3 --passes=2").contains("OLD_MAIL_URL")
}

// No such file exists, so a run that reads one ends with another message.
table Setting | value: Str | says_who_moves: Bool {
  plan        | "absent"   | true
  through     | "rest"     | true
  departed    | "absent"   | true
  parallel    | "2"        | false
}

type Settings = List<(Setting, Bool)> where it.size <= 5

test "wherever the options are, none that says who moves is dropped for a later one" (
  settings: Settings,
  command_at: u8,
) {
  var words = settings.map(
    ((setting, is_joined)) => "--{setting.name}{if is_joined { "=" } else { " " }}{setting.value}"
  )
  words.insert(Int(command_at) % (words.size + 1), ["groups", "preload", "move"][command_at % 3])
  repeated = Setting.all.filter(
    setting => setting.says_who_moves and settings.count(given => given.0 == setting) > 1
  )
  complaint = refusal(words.join(" "))
  refused =
    Setting.all.filter(setting => complaint.contains("--{setting.name} is given more than once"))
  expect refused.is_empty() == repeated.is_empty() and refused.all(each => repeated.has(each))
}

test "a plan that isn't UTF-8 is named, even if it's only in a comment" {
  expect refusal("--plan spring.txt move", [("spring.txt", ['#', 0xe9])]).contains("spring.txt")
}

test "only move takes --outage-limit, which is a time" {
  (arguments, message) = each(
    ("move --outage-limit 1h30m", "OLD_MAIL_URL"),
    ("move --outage-limit 0s", "1ms"),
    ("move --outage-limit soon", "length"),
    ("preload --outage-limit 5m", "unknown"),
  )
  expect refusal(arguments).contains(message)
}

test "a missing setting is named" { expect refusal("groups").contains("OLD_MAIL_URL") }

test "the list of leavers is read after the plan, and before the settings are looked at" {
  list = "\u{feff}# Leavers\r\n\r\n  left2019 \r\nOld Desk\r\nleft2019"
  (arguments, plan, leavers, message): (Str, Str, Str?, Str) = each(
    ("--departed leavers.txt move", "", list, "OLD_MAIL_URL"),
    ("groups --plan plan.txt --departed leavers.txt", "hold dean\n", "", "OLD_MAIL_URL"),
    ("--departed leavers.txt preload", "", none, "leavers.txt"),
    ("--departed leavers.txt --plan plan.txt move", "hold dean\nheld ed\n", none, "line 2"),
    ("--departed leavers.txt --plan plan.txt --through arts move", "", none, "--through arts "),
    ("--departed leavers.txt --through rest move", "", none, "needs --plan"),
  )
  var files: List<(Str, [u8])> = [("plan.txt", plan)]
  if leavers is some(text) { files.push(("leavers.txt", text)) }
  expect refusal(arguments, files).contains(message)
}

test "a list of leavers that isn't UTF-8 is named, even if it's only in a comment" {
  complaint = refusal("--departed leavers.txt move", [("leavers.txt", ['#', 0xe9])])
  expect complaint.contains("leavers.txt")
}

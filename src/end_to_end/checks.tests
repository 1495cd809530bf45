// Ways to look at what a run printed, and at what it really did. The fake systems themselves check
// rules 1, 2 and 5 of NOTES.md at every switch and write.
import time
import server/scenarios { CommandResult, Peers, run_command }
import ../fake_mail { Campus }
import ../report_reader { mentions }

with scenarios
with Peers = Campus.new()

// Runs a move, and checks its report and exit code against what really happened (rules 6 and 10).
// Workers that run at once need different limits, which is how their freezes are told apart.
pub fn checked_move(
  command: Str,
  gets_signals: Bool = false,
  not_due: [Text] = [],
) -> CommandResult {
  run = run_command(command)
  limit = freeze_limit_in(command)
  own = Peers.freezes.values().filter(freeze => freeze.limit == limit)
  own_switched = own.filter(freeze => freeze.is_switched).flat_map(freeze => freeze.members)
  was_signaled = gets_signals and run.exit_code is 137 | 143

  // There's no report if it was killed, couldn't write one, or couldn't even begin.
  if run.stdout == "" {
    never_began = run.stderr.starts_with("mailmove: can't read the directory: ") and own.is_empty()
    is_lost = run.stderr.contains("mailmove: can't write the report: ")
    expect was_signaled or (run.exit_code == 3 and (never_began or is_lost))
    return run
  }

  said = mentions(run.stdout)
  for name in own_switched { expect said[name].heading is "Switched" | "Unconfirmed" }
  for name, mention in said {
    if mention.heading == "Switched" { expect Peers.switched().has(name) }
    if mention.news.starts_with("switched after") { expect own_switched.has(name) }
    if mention.heading == "Left for later" { expect not_due.has(name) }
  }

  // It covers a whole directory, and nobody else unless they switched or may have.
  expect Peers.directories.any(names => {
    names.all(name => said.has(name))
      and said.all(
        (name, mention) => names.has(name) or mention.heading is "Switched" | "Unconfirmed"
      )
  })

  headings = said.map((_, mention) => mention.heading)
  is_finished = headings.all(heading => heading is "Switched" | "Left for later")
  at_best = if run.stderr.contains("new mailboxes may be missed") { 3 } else { 0 }
  code = if headings.has("Unconfirmed") { 4 } else if is_finished { at_best } else { 1 }
  expect was_signaled or run.exit_code == code
  run
}

fn freeze_limit_in(command: Str) -> Duration {
  (_, some(rest)) = command.cut_text("--freeze-limit ") else return 30s  // README.md's default
  time.parse_duration(rest.cut(' ').0) else panic("the limit isn't a length of time")
}

pub fn heading_of(name: Str, report_text: Str) -> Text { mentions(report_text)[name].heading }

// What was printed, with each measured time replaced by a T.
pub fn without_times(text: Str) -> Text {
  text.split('\n').map(line => line.split(' ').map(word_without_time).join(" ")).join("\n")
}

fn word_without_time(word: Str) -> Text {
  bare = word.trim_suffix(",")
  is_time = bare.strip_suffix("s") is some(number) and number.to_float() is not none
  if is_time { word.replace(bare, "T") } else { word }
}

pub fn switches() -> List<Text> {
  Peers.freezes.values()
    .filter(freeze => freeze.is_switched)
    .map(freeze => freeze.members.join(", "))
}

pub fn freezes_of(name: Str) -> Int { Peers.freezes.count((_, freeze) => freeze.members.has(name)) }

pub fn is_anyone_frozen() -> Bool {
  Peers.people.keys().any(name => Peers.is_frozen(name, Clock.now()))
}

pub fn copied_for(name: Str) -> Int { Peers.people[name].on_new.letters.size }

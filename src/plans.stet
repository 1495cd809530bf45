// Who moves in which wave, and who is due in this run.
import ./groups { Directory, Group }
import ./lines

// A wave with a lower rank comes earlier. The declared ones count from 0.
data Wave { name: Text, rank: Int }

const hold = Wave { name: "hold", rank: Int.max_value() }
const rest = Wave { name: "rest", rank: hold.rank - 1 }

// `assigned` has the wave of each mailbox that the plan names.
pub type Plan { pub readonly is_given: Bool, assigned: Map<Text, Wave>, through: Wave }
  claim @through.rank < hold.rank
  claim @is_given or (@assigned.is_empty() and @through == rest)

// A run without a plan goes by this one.
pub fn Plan.everyone() -> Plan { Plan { is_given: false, assigned: Map(), through: rest } }

fn Plan.wave_of(self, name: Str) -> read Wave { @assigned.get(name) else rest }

pub fn Plan.is_due(self, name: Str) -> Bool {
  claim if @assigned.get(name) == hold { not result }
  claim if not @is_given { result }

  @wave_of(name).rank <= @through.rank
}

pub spec fn Plan.is_everyone_due(self, names: [Text]) -> Bool {
  every name in names { @is_due(name) }
}

pub fn Plan.is_anyone_due(self, names: [Text]) -> Bool { names.any(name => @is_due(name)) }

pub fn Plan.keeps_back(self, members: [Text]) -> Bool { members.any(name => not @is_due(name)) }

// Returns the members of each group that may be worked on, in wave order and then in the order
// given.
pub fn Plan.queue(self, found: [Group]) -> List<List<Text>> {
  claim every members in result {
    every name in members { @is_due(name) }
  }

  claim every group in found {
    if group.standing is :waiting and every name in group.members { @is_due(name) } {
      result.has(group.members)
    }
  }

  found
    .filter(group => group.standing is :waiting and not @keeps_back(group.members))
    .map(group => group.members)
    .sorted_by(members => @group_wave(members).rank)
}

// It's the latest of the members' waves, so that a link never brings anyone forward.
fn Plan.group_wave(self, members: [Text]) -> read Wave {
  latest = members.max_by(name => @wave_of(name).rank) else panic("a group has a member")
  @wave_of(latest)
}

pub fn Plan.label(self, members: [Text]) -> Text {
  wave = @group_wave(members)
  place = if wave == hold { "on hold" } else { "in wave {wave.name}" }
  causes = members.filter(name => @wave_of(name) == wave)
  if causes.size == members.size { place } else { "{place} because of {causes.join(", ")}" }
}

// Returns the names in the plan that aren't mailboxes in the directory.
pub fn Plan.unknown_names(self, directory: Directory) -> List<Text> {
  known = Set.of(directory.mailboxes.map(account => account.name))
  @assigned.keys().filter(name => not known.has(name))
}

// ## Reading a plan

pub type Mistake = bad_line(number: Int, Flaw) | bad_through(wave: Text)

pub type Flaw =
  | unknown_wave(wave: Text)
  | no_mailbox
  | repeated_mailbox(name: Text)
  | waves_not_first
  | no_waves
  | repeated_wave(wave: Text)
  | reserved_wave(wave: Text)
  | wave_like_comment(wave: Text)

pub Mistake is Shown {
  fn text(self) -> LogLine {
    match self {
      :bad_line(number, flaw) => "line {number} of the plan: {flaw.message()}"
      :bad_through(wave) => "--through {wave} is neither rest nor a wave that the plan declares"
    }
  }
}

fn Flaw.message(self) -> LogLine {
  match self {
    :unknown_wave(wave) => "{wave} isn't a wave"
    :no_mailbox => "there's no mailbox after the wave"
    :repeated_mailbox(name) => "{name} has a wave already"
    :waves_not_first => "the waves can only be declared once, before anything else"
    :no_waves => "it declares no waves"
    :repeated_wave(wave) => "the wave {wave} is declared twice"
    :reserved_wave(wave) => "{wave} can't be declared as a wave"
    :wave_like_comment(wave) => "{wave} can't be a wave, since its lines would be comments"
  }
}

const separators = ascii_set(" \t")

// `through` names the last wave that's due.
pub fn Plan.parse(text: Str, through: Str?) -> Plan {
  var waves = Map.of([rest, hold], wave => (wave.name, wave)), assigned = Map<Text, Wave>()
  for at, (number, line) in lines.significant(text) {
    invariant only_hold_is_last(waves)

    word_end = line.find_in(separators) else line.size
    word = line[..word_end]
    remainder = line[word_end..].trim_chars(separators)
    if word == "waves" {
      if at > 0 { fail Mistake.bad_line(number, :waves_not_first) }
      declare(edit waves, remainder) catch flaw { fail Mistake.bad_line(number, flaw) }
    } else {
      wave = waves.get(word) else fail Mistake.bad_line(number, :unknown_wave(word))
      assign(edit assigned, remainder, wave) catch flaw { fail Mistake.bad_line(number, flaw) }
    }
  }

  last_due = through else rest.name
  if last_due == hold.name or not waves.has(last_due) { fail Mistake.bad_through(last_due) }
  Plan { is_given: true, assigned, through: waves[last_due] }
}

spec fn only_hold_is_last(waves: Map<Text, Wave>) -> Bool {
  every name, wave in waves { name == hold.name or wave.rank < hold.rank }
}

fn declare(edit waves: Map<Text, Wave>, names: Str) {
  claim if only_hold_is_last(old waves) { only_hold_is_last(waves) }

  if names.is_empty() { fail Flaw.no_waves }
  for rank, name in names.split_in(separators).filter(word => not word.is_empty()) {
    if name is "rest" | "hold" | "waves" { fail Flaw.reserved_wave(name) }
    if lines.is_comment(name) { fail Flaw.wave_like_comment(name) }
    if waves.has(name) { fail Flaw.repeated_wave(name) }
    waves[name] = Wave { name, rank }
  }
}

fn assign(edit assigned: Map<Text, Wave>, name: Str, wave: Wave) {
  if name.is_empty() { fail Flaw.no_mailbox }
  if assigned.has(name) { fail Flaw.repeated_mailbox(name) }
  assigned[name] = wave
}

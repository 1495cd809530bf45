// mailmove COMMAND
//
// OLD_MAIL_URL and OLD_MAIL_TOKEN say how to reach the old mail system, and NEW_MAIL_URL and
// NEW_MAIL_TOKEN the new one.
import cli
import client
import io
import semaphore
import sockets
import system
import tasks
import web
import ./catch_up
import ./copier { Copier }
import ./cutover
import ./departed { Departed }
import ./groups { Directory }
import ./leaver_shares { KnownShares, LeaverShares }
import ./migration
import ./new_system { NewSystem }
import ./old_system { OldSystem }
import ./one_pass
import ./plans { Plan }
import ./policies { Policy }
import ./ranges { Count, Span }
import ./readings { ReadingTimes, Solo, Stopwatch }
import ./regrouping { Finder }
import ./report
import ./shared_readings { Reader, ReadingLog, SharedReadings }
import ./verdicts

// Moves mailboxes to a new mail system while people keep using them.
data Options {
  parallel: Count = 8,     // work on N groups at once
  connections: Count = 4,  // make N calls at once for each group
  timeout: Span = 60s,     // how long to wait for the answer to one call
  plan: cli.File?,         // who moves in which wave, and who is on hold
  through: Text?,          // the last wave that's due (rest by default)
  departed: cli.File?,     // who has left, so that their shares are passed over
  command: Command,
}

type Command =
  | groups        // list the groups that switch together, and change nothing
  | preload       // copy the mail once, ahead of the move, and freeze nobody
  | move(Policy)  // copy the mail, and switch each group that catches up

Options is cli.Cli {
  plan as "--plan FILE",
  through as "--through WAVE",
  departed as "--departed FILE",
  command as "COMMAND"
}

// There's no way to freeze or switch a group that goes around the claims of these two.
claim never uses OldSystem.freeze except [cutover.attempt]
claim never uses OldSystem.switch except [cutover.attempt]
claim never uses cutover.attempt except [one_pass.make_pass]

// Nor is there a way to list or copy a mailbox that goes around the claims of these.
claim never uses NewSystem.open_import except [Copier.preload, one_pass.make_pass]
claim never uses NewSystem.write except [Copier.preload, one_pass.make_pass]
claim never uses OldSystem.list except [Copier.preload, one_pass.make_pass, cutover.settle]
claim never uses OldSystem.fetch except [Copier.preload, one_pass.make_pass]

// Every reading of the directory is timed, and one that freezes share comes from nowhere else.
claim never uses OldSystem.directory except [readings.timed]
claim never uses SharedReadings.keep except [shared_readings.fresh]

// Memory is reserved for the length that an answer gives, so none may be above the largest
// message's.
claim before web.Client.request(_, _, call) { call.max_body <= u32.max_value() }

type Failure = bad_setting(LogLine) | unknown_names(List<Text>) | no_report(LogLine)

fn print(text: Str) {
  io.write_stdout(text) catch e { fail Failure.no_report("can't write the report: {e}") }
}

// Only an option's last value is kept, and for these that could drop a hold or a leaver. Counting
// the arguments is enough, since no value that stands alone can begin with a dash.
fn refuse_repeats() {
  for option in ["--plan", "--through", "--departed"] {
    if Env.args().count(argument => argument.cut('=').0 == option) > 1 {
      fail Failure.bad_setting("{system.unquoted_line(option)} is given more than once")
    }
  }
}

fn read_plan(options: Options) -> Plan {
  claim if succeeds { result.is_given == (options.plan is not none) }

  file = options.plan else {
    if options.through is not none { fail Failure.bad_setting("--through needs --plan") }
    return Plan.everyone()
  }

  text = io.read_text(file.path()) catch e { fail Failure.bad_setting("can't read the plan: {e}") }
  Plan.parse(text, options.through) catch mistake { fail Failure.bad_setting("{mistake}") }
}

fn read_departed(options: Options) -> Departed {
  file = options.departed else return Departed {}
  text = io.read_text(file.path()) catch e {
    fail Failure.bad_setting("can't read the list of leavers: {e}")
  }

  Departed.parse(text)
}

// A run's first reading of the directory is the only one that the plan has to match.
fn first_reading(source: OldSystem, plan: Plan) -> Directory {
  directory = readings.read_directory(source) catch e {
    fail Failure.no_report("can't read the directory: {e}")
  }

  unknown = plan.unknown_names(directory)
  if not unknown.is_empty() { fail Failure.unknown_names(unknown) }

  for name in source.departed.still_here(directory.mailboxes) {
    Log.line("mailmove: {name} is on the list of leavers, but has a mailbox, so isn't passed over")
  }

  directory
}

fn list_groups(source: OldSystem, plan: Plan) -> u8 {
  print(report.standings(first_reading(source, plan).groups(), plan))
  0
}

fn preload(worker: Copier, plan: Plan, parallel: Count) -> u8 {
  found = first_reading(worker.source, plan).groups()
  left =
    found.filter(group => group.standing is not :switched and plan.is_anyone_due(group.members))
  queue = plan.queue(left)
  problems = tasks.map(queue, max_tasks: parallel, members => worker.preload(members))

  var endings = Map<List<Text>, Text>()
  for at, members in queue { endings[members] = problems[at] else "copied" }
  for group in left {
    news = endings.get(group.members) else report.describe_group(group, plan)
    print(report.line(group.members, news))
  }

  if queue.size == left.size and problems.all(problem => problem is none) { 0 } else { 1 }
}

fn move(worker: Copier, plan: Plan, parallel: Count, policy: Policy) -> u8 {
  // The report and the exit code are made from the very entries that `move_all` vouches for.
  claim if succeeds {
    last migration.move_all returned found
      and last report.summary(entries: found.entries) returned text
      and io.printed() == text.bytes
      and result == verdicts.exit_code(found.entries, found.is_complete)
  }

  // Success is only declared on a directory that was read after all the work was done.
  claim if succeeds and result == 0 {
    after catch_up.move_group returned _ { Finder.once_all_have_ended returned some(_) }
  }

  // And only if everyone in the report who's due has switched.
  claim if succeeds and result == 0 {
    last migration.move_all returned found and every entry in found.entries {
      entry.verdict is :switched or every name in entry.members { not plan.is_due(name) }
    }
  }

  directory = first_reading(worker.source, plan)

  // However the work is stopped, it lifts its freezes and there's a report.
  grace = cutover.time_to_lift + 5s
  (findings, received) = sockets.until_signal([:int, :term, :hup], grace, () => {
    // This isn't a deadline, since a semaphore lets its queue be jumped as one draws near.
    tasks.cancel_when(
      () => migration.move_all(worker, directory, plan, policy, parallel),
      () => { _ = tasks.sleep(policy.stop_after else forever) },
    )
  })

  print(report.summary(findings.entries, plan))
  if received is some(signal) { Signals.exit_with_signal(signal) }
  verdicts.exit_code(findings.entries, findings.is_complete)
}

fn new_copier(take source: OldSystem, options: Options) -> Copier {
  target = NewSystem.from_env(options.timeout) catch e { fail Failure.bad_setting("{e}") }
  Copier { source, target, connections: options.connections }
}

spec fn plan_allows(members: [Text]) -> Bool {
  last read_plan returned plan and plan.is_everyone_due(members)
}

fn run(options: Options) -> u8 {
  // Only `move` freezes anyone, and always with the limit that it was given.
  claim before OldSystem.freeze(_, _, _, limit) {
    options.command is :move(given) and limit == given.freeze_limit
  }

  // A group is only worked on if all of its members are due.
  claim before Copier.preload(_, members) { plan_allows(members) }
  claim before one_pass.make_pass(_, members) { plan_allows(members) }
  claim before cutover.settle(_, members) { plan_allows(members) }
  claim before OldSystem.freeze(_, _, members) { plan_allows(members) }

  // Without `--departed`, nobody is on the list.
  claim before OldSystem.directory(asked) {
    options.departed is not none or asked.departed.names.is_empty()
  }

  refuse_repeats()
  plan = read_plan(options)
  departed = read_departed(options)
  source = OldSystem.from_env(options.timeout, departed) catch e { fail Failure.bad_setting("{e}") }
  match options.command {
    :groups => list_groups(source, plan)
    :preload => preload(new_copier(source, options), plan, options.parallel)
    :move(policy) => move(new_copier(source, options), plan, options.parallel, policy)
  }
}

fn main() -> u8 {
  options = cli.read<Options>("mailmove") catch e { return cli.report(e) }

  // What's known about readings of the directory is set up here, since the first counts too.
  with Http = client.new_pool(quiet: true),
      ReadingTimes = Stopwatch.new(),
      Solo = semaphore.Semaphore.new(1),
      LeaverShares = KnownShares.new(),
      SharedReadings = ReadingLog.new(),
      Reader = semaphore.Semaphore.new(1) {
    run(options) catch failure {
      match failure {
        :bad_setting(message) => io.report(2, "mailmove: {message}")
        :unknown_names(names) => {
          for name in names {
            Log.line("mailmove: {name} is in the plan, but isn't a mailbox")
          }

          2
        }
        :no_report(message) => io.report(3, "mailmove: {message}")
      }
    }
  }
}

// mailmove COMMAND
//
// OLD_MAIL_URL and OLD_MAIL_TOKEN say how to reach the old mail system.
import cli
import client
import io
import ./old_system { OldSystem }
import ./report

// Moves mailboxes to a new mail system while people keep using them.
data Options {
  timeout: Span = 60s,  // how long to wait for the answer to one call
  command: Command,
}

type Command =
  | groups  // list the groups that switch together, and change nothing

type Span = Duration where it >= 1ms, "must be at least 1ms"

Options is cli.Cli { command as "COMMAND" }

type Failure = bad_setting(LogLine) | no_report(LogLine)

fn print(text: Str) {
  io.write_stdout(text) catch e { fail Failure.no_report("can't write the report: {e}") }
}

fn list_groups(source: OldSystem) -> u8 {
  directory = source.directory() catch e { fail Failure.no_report("can't read the directory: {e}") }
  print(report.standings(directory.groups()))
  0
}

fn run(options: Options) -> u8 {
  source = OldSystem.from_env(options.timeout) catch e { fail Failure.bad_setting("{e}") }
  match options.command {
    :groups => list_groups(source)
  }
}

fn main() -> u8 {
  options = cli.read<Options>("mailmove") catch e { return cli.report(e) }
  with Http = client.new_pool(quiet: true) {
    run(options) catch failure {
      match failure {
        :bad_setting(message) => io.report(2, "mailmove: {message}")
        :no_report(message) => io.report(3, "mailmove: {message}")
      }
    }
  }
}

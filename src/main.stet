// identity-checklist POLICY APPLICATION [--today DATE] [--alternatives N]
import cli
import identity_checklist {
  Application, Count, Decision, Policy, decide, default_alternatives, report,
}
import io
import json { Json }
import system
import time { Date }
import zone

// Decides whether a customer's documents establish name, birth date and address. Exits with 0 if
// they do, 1 if more are needed, 2 for an error, and 3 if a person has to decide.
data Options {
  policy: cli.File,                            // the accepted document types, as JSON
  application: cli.FileOrDash,                 // the customer's details and documents, as JSON
  today: Date?,                                // the day of the check, if it isn't today
  alternatives: Count = default_alternatives,  // how many sets to suggest
}

Options is cli.Cli {
  policy as "POLICY",
  application as "APPLICATION",
  today as "--today DATE",
  alternatives as "--alternatives N"
}

type BadInput { message: Text }

// Unknown fields are refused, since a misspelled "birth_date" or "expires" would skip a check.
fn load<T: Json + Owned>(what: Str, path: Path?) -> T {
  json.decode_strict<T>(io.reader_or_stdin(path).read_all()) catch e {
    fail BadInput { message: "the {what}: {e}" }
  }
}

fn local_date() -> Date {
  here = zone.local(system.time_zone()) catch e { fail BadInput { message: "{e}" } }
  here.to_local(Clock.now()).date
}

table exit_code(decision: Decision) -> u8 {
  :accepted(_)   => 0
  :incomplete(_) => 1
  :referred(_)   => 3
}

fn run(options: Options) -> u8 {
  policy = load<Policy>("policy", options.policy.path())
  application = load<Application>("application", options.application.path())
  today = options.today else local_date()

  decision = decide(policy, application, today, options.alternatives)
  io.write_stdout(report(policy, application, today, decision))
  exit_code(decision)
}

fn main() -> u8 {
  options = cli.read<Options>("identity-checklist") catch e { return cli.report(e) }
  run(options) catch e {
    match e {
      BadInput(bad) => io.report(2, "identity-checklist: {system.unquoted_line(bad.message)}")
      io.Error(reason) => io.report(2, "identity-checklist: the report was lost: {reason}")
    }
  }
}

// handover STORE [--as OPERATOR] COMMAND
import cli
import error
import io
import server/wal
import ./commands { Command, Word }
import ./desk
import ./record_file
import ./script
import ./state { State }
import ./step_log
import ./steps { Refusal }
import ./storage { Storage }
import ./wording

// Once a step couldn't be saved, the state in memory is ahead of the files. No command runs on it,
// whether or not a script's line begins with `try`.
claim before desk.execute(_, _, _) { wal.BlockingLog.append never failed }

// The store changes only by a step that's being saved, or by one that was.
claim never uses State.apply except [Storage.apply, step_log.replay]
claim never uses wal.BlockingLog.append except [Storage.apply]

// Keeps documents in transactions that outlive restarts, and can be split and handed over.
data Options {
  store: cli.File,  // the store's folder
  operator: Word?,  // who is acting
  command: Command,
}

Options is cli.Cli {
  store as "STORE", operator as "--as OPERATOR", command as "COMMAND"
}

table Outcome | exit_code: u8 {
  refused     | 1
  misused     | 2
  broken      | 3
}

data Failure { outcome: Outcome, message: Text }

fn open_storage(folder: Path, command: Command) -> Storage {
  (if command is :init { storage.create(folder) } else { storage.open(folder) }) catch e {
    fail Failure { outcome: :broken, message: "can't open the store: {e}" }
  }
}

fn execute(edit opened: Storage, operator: Word?, command: Command) -> List<Text> {
  claim if wal.BlockingLog.append failed _ { fails Failure { outcome: :broken, .. } }

  desk.execute(edit opened, operator, command) catch e {
    fail match e {
      Refusal(reason) => Failure {
        outcome: :refused,
        message: "refused: {wording.refusal(reason)}",
      }
      desk.Problem(problem) if problem is :no_operator => Failure {
        outcome: :misused,
        message: problem.message(),
      }
      desk.Problem(problem) => Failure {
        outcome: :refused,
        message: "refused: {problem.message()}",
      }
      record_file.Unreadable(cause) => Failure {
        outcome: :broken,
        message: "can't read the record: {cause}",
      }
      error.Error(cause) => {
        verdict = if cause.had_no_effect() {
          "the step wasn't saved"
        } else {
          "see the sheet for whether the step was saved"
        }

        Failure { outcome: :broken, message: "{verdict}: {cause}" }
      }
    }
  }
}

// This isn't buffered, so that whoever drives the store hears of each step as soon as it's safe.
fn print(lines: [Text]) {
  io.write_stdout(lines.map(line => "{line}\n").join("")) catch e {
    fail Failure { outcome: :broken, message: "the command ran, but its reply was lost: {e}" }
  }
}

// The whole script is read first, so that a typing mistake can't stop it halfway.
fn read_script(default_operator: Word?) -> List<script.Line> {
  input = io.read_stdin() catch e {
    fail Failure { outcome: :broken, message: "can't read the script: {e}" }
  }

  source = input.utf8() else fail Failure { outcome: :misused, message: "the script isn't UTF-8" }
  script.parse(source, default_operator) catch mistake {
    fail Failure { outcome: :misused, message: "line {mistake.line_number}: {mistake.message}" }
  }
}

fn run_line(edit opened: Storage, line: script.Line) {
  reply: List<Text> = execute(edit opened, line.operator, line.command) catch failure {
    if failure.outcome is not :refused or not line.may_be_refused { fail failure }
    [failure.message]
  }

  print(reply)
}

fn run_script(options: Options) {
  lines = read_script(options.operator)
  var opened = open_storage(options.store.path(), options.command)
  for line in lines {
    // A failed append ends the script, so no later line runs.
    invariant wal.BlockingLog.append never failed

    run_line(edit opened, line) catch failure {
      fail Failure { ..failure, message: "line {line.number}: {failure.message}" }
    }
  }
}

fn run(options: Options) {
  if options.command is :run { return run_script(options) }

  var opened = open_storage(options.store.path(), options.command)
  reply = execute(edit opened, options.operator, options.command)
  _ = take opened  // Someone who pages through a long sheet mustn't hold up the others.
  print(reply)
}

fn main() -> u8 {
  claim if wal.BlockingLog.append failed _ { result == 3 }

  options = cli.read<Options>("handover") catch e { return cli.report(e) }
  run(options) catch failure {
    io.print_error("handover: {failure.message}")
    return failure.outcome.exit_code
  }

  0
}

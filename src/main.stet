// The command line. Only this module reads files and prints.
import cli
import io
import system
import ./parse
import ./workload { Workload }

// Shows when it pays for a fast core to take over a slow core's running task.
type Command =
  | check(file: cli.FileOrDash)  // check a workload without running it

Command is cli.Cli

fn load(file: cli.FileOrDash) -> Workload {
  bytes = io.reader_or_stdin(file.path()).read_all()
  text = bytes.utf8() else fail parse.Invalid { line: none, message: "the workload isn't UTF-8" }
  parse.parse(text)
}

fn run(command: Command) -> Text {
  match command {
    :check(file) => {
      loaded = load(file)
      "{loaded.chip.cores.size.with_noun("core", "cores")}, {loaded.tasks.size.with_noun("task", "tasks")}\n"
    }
  }
}

fn report_error(exit_code: u8, message: Str) -> u8 {
  io.report(exit_code, "takeover: {system.unquoted_line(message)}")
}

fn main() -> u8 {
  command = cli.read<Command>("takeover") catch e { return cli.report(e) }
  output = run(command) catch e {
    return match e {
      parse.Invalid { line: some(line), message } => report_error(1, "line {line}: {message}")
      parse.Invalid { line: none, message } => report_error(1, message)
      io.Error(reason) => report_error(2, "{reason}")
    }
  }

  io.with_stdout(add => add(output)) catch e { return report_error(3, "output was lost: {e}") }
  0
}

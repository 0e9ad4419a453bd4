// The command line. Only this module reads files and prints.
import cli
import io
import system
import ./parse
import ./report
import ./scheduler { Placement }
import ./sweep
import ./threads
import ./work
import ./workload { Cost, Workload }

// Shows when it pays for a fast core to take over a slow core's running task.
type Command =
  // run a workload on threads, without takeovers and with them
  | compare(file: cli.FileOrDash, CompareOptions, RunOptions)
  // tabulate finishing times by transfer cost
  | sweep(file: cli.FileOrDash, costs: List<Cost>, RunOptions)
  // let the threads race, to try the handshake in many orders
  | race(file: cli.FileOrDash, RaceOptions, RunOptions)
  // check a workload without running it
  | check(file: cli.FileOrDash)

data CompareOptions {
  timeline: Bool,  // draw what each core did
  log: Bool,       // list each takeover request and its answer
}

data RaceOptions {
  rounds: Rounds = 100,  // how many times to run the workload
}

// Every command that runs a workload takes these, and applies them to all of its runs.
data RunOptions {
  fast_start: Bool,  // start a task that becomes ready on the fastest idle core, if that's faster
}

type Rounds = Int where it >= 1

Command is cli.Cli
CompareOptions is cli.Cli
RaceOptions is cli.Cli
RunOptions is cli.Cli

fn read_workload(file: cli.FileOrDash) -> Workload {
  bytes = io.reader_or_stdin(file.path()).read_all()
  text = bytes.utf8() else fail parse.Invalid { line: none, message: "the workload isn't UTF-8" }
  parse.parse(text)
}

fn run(command: Command) -> Text {
  match command {
    :compare(file, options, runs) => compare(read_workload(file), options, runs)
    :sweep(file, costs, runs) => sweep_costs(read_workload(file), costs, runs)
    :race(file, options, runs) => race(read_workload(file), options, runs)
    :check(file) => report.size_line(read_workload(file))
  }
}

fn RunOptions.placement(self) -> Placement {
  claim (result is :fast_start) == @fast_start

  if @fast_start { :fast_start } else { :queue }
}

fn compare(load: Workload, options: CompareOptions, runs: RunOptions) -> Text {
  // Times are only reported for runs in simulated order.
  claim before threads.run(_, _, pace, _, _) { pace is :in_order }

  // `--fast-start` applies to both runs, or to neither.
  claim before threads.run(_, _, _, used, _) { (used is :fast_start) == runs.fast_start }

  // The two runs that are compared were made on threads, and aren't just predictions.
  claim before report.comparison(_, before, after) {
    threads.run(load, :stealing, :in_order, _, _) returned before
      and threads.run(load, :takeovers, :in_order, _, _) returned after
  }

  expected = work.final_states(load.tasks)
  placement = runs.placement()
  stealing = threads.run(load, :stealing, :in_order, placement, expected)
  takeovers = threads.run(load, :takeovers, :in_order, placement, expected)
  var sections = List<Text>()
  if options.timeline { sections.push(report.timelines(load, stealing, takeovers)) }
  if options.log { sections.push(report.handshakes(load, takeovers)) }
  sections.push(report.comparison(load, stealing, takeovers))
  sections.join("\n")
}

fn sweep_costs(load: Workload, costs: [Cost], runs: RunOptions) -> Text {
  placement = runs.placement()
  points = if costs.is_empty() {
    sweep.until_nobody_asks(load, placement)
  } else {
    sweep.at_costs(load, placement, costs)
  }

  report.sweep_table(scheduler.predict(load, :stealing, placement).finish(), points)
}

fn race(load: Workload, options: RaceOptions, runs: RunOptions) -> Text {
  // Every round that's reported was run, and its threads really raced.
  claim before threads.run(_, strategy, pace, _, _) { strategy is :takeovers and pace is :racing }
  claim if succeeds { threads.run.calls.size == options.rounds }

  // `--fast-start` applies to every round, or to none.
  claim before threads.run(_, _, _, used, _) { (used is :fast_start) == runs.fast_start }

  // The totals are those of all the rounds.
  claim before report.race_totals(_, all_requests, all_takeovers) {
    all_requests == threads.run.calls.sum(call => call.result?.requests.size else 0)
      and all_takeovers == threads.run.calls.sum(
        call => call.result?.requests.count(request => request.moved_at is not none) else 0
      )
  }

  expected = work.final_states(load.tasks)
  var requests = 0, takeovers = 0
  for _ in 0..options.rounds {
    round = threads.run(load, :takeovers, :racing, runs.placement(), expected)
    requests += round.requests.size
    takeovers += round.takeovers()
  }

  report.race_totals(options.rounds, requests, takeovers)
}

fn report_error(exit_code: u8, message: Str) -> u8 {
  io.report(exit_code, "takeover: {system.unquoted_line(message)}")
}

fn main() -> u8 {
  command = cli.read<Command>("takeover") catch e { return cli.report(e) }
  output = run(command) catch e {
    return match e {
      parse.Invalid { line: some(line), message } => report_error(1, "line {line}: {message}")
      parse.Invalid { line: none, message } => report_error(1, message)
      threads.Interrupted(_) => panic("nothing cancels main or gives it a deadline")
      io.Error(reason) => report_error(2, "{reason}")
    }
  }

  io.with_stdout(add => add(output)) catch e { return report_error(3, "output was lost: {e}") }
  0
}

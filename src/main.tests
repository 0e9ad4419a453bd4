// These tests run the real main on a simulated machine. Those here are for what the commands share,
// and those in commands/ are for what each one reports.
import server/scenarios { CommandResult }

const pair = """
  core big speed=4
  core little speed=1
  cost transfer=10
  task short units=100 checkpoint=10
  task long units=430 checkpoint=10
  """

// The slow core's task is a hundred times as long as was estimated.
pub const straggler = """
  core big speed=4
  core little speed=1
  cost transfer=200
  task a units=4000 checkpoint=500
  task b units=100000 checkpoint=500 estimate=1000
  """

const frame: [u8] = embed "../examples/frame.txt"
const camera: [u8] = embed "../examples/camera.txt"

with scenarios

// Runs a command on a new machine. That only has those of these files that the command names, so
// that a thorough test spends its damaged inputs on what's read.
pub fn run_tool(arguments: Str, input: [u8] = []) -> CommandResult {
  files: [(Str, [u8]); 4] = [
    ("pair", pair),
    ("examples/frame.txt", frame),
    ("examples/camera.txt", camera),
    ("binary", [0xff]),
  ]
  named = files.filter(((name, _)) => arguments.contains(name))
  var result = CommandResult {}
  scenarios.run(main, autostart: false, files: named, () => {
    result = scenarios.run_command(arguments, input)
  })

  result
}

// Returns what a command prints. It has to succeed, with nothing on standard error.
pub fn output_of(arguments: Str, input: [u8] = []) -> Text {
  result = run_tool(arguments, input)
  expect (result.exit_code, result.stderr) == (0, "")
  result.stdout
}

// Reading a workload

test "check reads a file or standard input" {
  expect output_of("check pair") == "2 cores, 2 tasks\n"
  expect output_of("check -", "core a speed=1") == "1 core, 0 tasks\n"
}

test "check accepts the widest chip and the largest task, in either order" {
  workload = """
    task only.one units=1000000000000000 checkpoint=1 on=big speeds=little:9  # before its cores
    core big speed=4 count=2
    core little speed=1 count=253
    core big speed=2
    """
  expect output_of("check -", workload) == "256 cores, 1 task\n"
}

test "a lone carriage return ends a comment, and counts as a line" {
  two_tasks = "task s units=5 checkpoint=1 # first\rtask t units=500 checkpoint=1\n"
  expect output_of("compare -", "core only speed=2\n{two_tasks}") == """
                    finish  slow tail  steals  requests  takeovers
    stealing only      253          0       0         0          0
    with takeovers     253          0       0         0          0

    Takeovers don't change the finishing time.

    """

  mixed = "# chip\rcore big speed=2\r\n\rtask s units=5 checkpoint=1\ntask t units=5\r"
  expect run_tool("check -", mixed)
    == CommandResult { exit_code: 1, stderr: "takeover: line 5: checkpoint= is missing\n" }
}

// Mistakes

test "each kind of mistake has its message and exit code" {
  expect run_tool("check -", "\ncore a")
    == CommandResult { exit_code: 1, stderr: "takeover: line 2: speed= is missing\n" }
  expect run_tool("check -")
    == CommandResult { exit_code: 1, stderr: "takeover: there are no cores\n" }
  expect run_tool("check x")
    == CommandResult { exit_code: 2, stderr: "takeover: \"x\": no such file or folder\n" }
  expect run_tool("check binary")
    == CommandResult { exit_code: 1, stderr: "takeover: the workload isn't UTF-8\n" }
  expect run_tool("juggle").exit_code == 2
}

test "a kind that doesn't exist is reported with the task's line" {
  workload = """
    core big speed=4 count=2
    task a units=5 checkpoint=1 on=little speeds=big:3
    task b units=5 checkpoint=1 on=big0
    core little speed=1
    """
  expect run_tool("check -", workload) == CommandResult {
    exit_code: 1,
    stderr: "takeover: line 3: there's no kind of core named `big0`\n",
  }
}

test "a cycle is reported with a task that's on it, and not one that only comes after it" {
  workload = """
    core big speed=4
    task a units=5 checkpoint=1 after=b
    task b units=5 checkpoint=1 after=c,b
    task c units=5 checkpoint=1
    """
  expect run_tool("sweep -", workload)
    == CommandResult { exit_code: 1, stderr: "takeover: line 3: b would have to wait for itself\n" }
}

test "compare names a file that's missing" {
  expect run_tool("compare missing.txt")
    == CommandResult { exit_code: 2, stderr: "takeover: \"missing.txt\": no such file or folder\n" }
}

// The help and the README

test "each command's help lists its options" {
  expect output_of("compare --help") == """
    usage: takeover compare [options] FILE
    run a workload on threads, without takeovers and with them
      --timeline    draw what each core did
      --log         list each takeover request and its answer
      --fast-start  start a task that becomes ready on the fastest idle core, if that's faster
      -h, --help

    """
  expect output_of("sweep --help") == """
    usage: takeover sweep [options] FILE [COSTS...]
    tabulate finishing times by transfer cost
      --fast-start  start a task that becomes ready on the fastest idle core, if that's faster
      -h, --help

    """
  expect output_of("race --help") == """
    usage: takeover race [options] FILE
    let the threads race, to try the handshake in many orders
      --rounds N    how many times to run the workload (at least 1) (100 by default)
      --fast-start  start a task that becomes ready on the fastest idle core, if that's faster
      -h, --help

    """
}

test "the help describes --fast-start for the commands that take it" {
  help = output_of("{each("compare", "sweep", "race")} --help")
  expect help.contains("--fast-start") and help.contains("on the fastest idle core")
  expect run_tool("check pair --fast-start").exit_code == 2
}

const readme: Str = embed "../README.md"

// Returns the output that follows a command in the README, which is the rest of its indented block.
fn shown_output(example: Str) -> Text {
  lines = example.lines()[1..]
  end = lines.find_where(line => not line.is_empty() and not line.starts_with("    "))
    else lines.size
  "{lines[..end].map(line => line.trim_prefix("    ")).join("\n").trim_end()}\n"
}

test "the README's examples run as shown" {
  [_, listing, ..] =
    readme.split_text("    $ cat examples/frame.txt").list() else panic("no workload")
  expect shown_output(listing).bytes == frame

  examples = readme.split_text("    $ tmp/main ").list()[1..]
  expect examples.size == 4
  for example in examples {
    expect output_of(example.lines()[0]) == shown_output(example)
  }
}

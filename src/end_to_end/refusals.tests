// Bad options, runs that are too large, and bad tasks.
import shlex
import server/scenarios { CommandResult, run_command }
import ../main { expect_report, output_of, saved, with_tool }

// Every refusal has exit code 2, and prints nothing but one line on standard error.
fn expect_refusal(arguments: Str, message: Str) {
  with_tool(() => {
    expect run_command(arguments)
      == CommandResult { exit_code: 2, stderr: "runqueue: {message} (see --help)\n" }
  })
}

const random_range = "--random must be at least 0, and a run has at most 1000000 tasks"
const ticks_range = "--ticks must be at least 1, and cores times ticks at most 10000000"

test "a value out of range is refused by name" with scenarios {
  slice_range = "--slice must be at least 1, and not too large"
  (arguments, message) = each(
    ("--cores 0", "--cores must be 1 to 256"),
    ("--cores 257", "--cores must be 1 to 256"),
    ("--ticks 0", ticks_range),
    ("--ticks many", "--ticks has to be an integer"),
    ("--limit -1", "--limit must be at least 0, and not too large"),
    ("--random -1", random_range),
    ("--slice 0 5:3:0", slice_range),
    ("--slice -1", slice_range),
    ("--slice 72057594037927937", slice_range),
    ("--slice long", "--slice has to be an integer"),
  )

  expect_refusal(arguments, message)
}

test "a warm-up that isn't a tick of the run is refused in one line" with scenarios {
  too_late = "--warm-up must be less than --ticks"
  warm_up_range = "--warm-up must be at least 0, and not too large"
  (arguments, message) = each(
    ("--warm-up 40 5:1:0", too_late),
    ("--warm-up 6 --ticks 5", too_late),
    ("--ticks 1 --warm-up 1 --in-turns", too_late),
    ("--ticks 100 --warm-up -1 5:1:0", warm_up_range),
    ("--warm-up 72057594037927937", warm_up_range),
    ("--warm-up 99999999999999999999", "--warm-up is out of range"),
    ("--warm-up 1.5", "--warm-up has to be an integer"),
    ("--warm-up", "--warm-up needs a value after it: N"),
  )

  expect_refusal(arguments, message)
}

test "a run that's too large is refused in one line, which gives the limit" with scenarios {
  // Damaging these numbers can give a run that's allowed, and too large to simulate quickly.
  run_as_written()

  too_many_tasks = "too many tasks: given and random may add up to at most 1000000"
  too_many_ticks = "too many ticks: cores times ticks may be at most 10000000"
  (arguments, message) = each(
    ("--random 1000001", too_many_tasks),
    ("--random 1000000 5:1:0", too_many_tasks),
    ("--random 10000000000", too_many_tasks),
    ("--random 72057594037927936 5:1:0", too_many_tasks),
    ("--random 72057594037927937", random_range),
    ("--random 99999999999999999999", random_range),
    ("--cores 1 --ticks 10000001", too_many_ticks),
    ("--cores 3 --ticks 3333334", too_many_ticks),
    ("--cores 4 --ticks 2500001 5:1:0", too_many_ticks),
    ("--cores 256 --ticks 72057594037927936", too_many_ticks),
    ("--ticks 72057594037927937", ticks_range),
    ("--ticks 99999999999999999999 5:1:0", ticks_range),
    ("--ticks=99999999999999999999", ticks_range),
    ("--random 1000001 --ticks 10000001", too_many_tasks),
  )

  mode = each("", " --in-turns")
  expect_refusal("{arguments}{mode}", message)
}

fn bad_task_message(number: Size) -> Text {
  most = "72057594037927936"
  ranges = "a priority from 0 to 255, a run from 1 to {most}, and a sleep from 0 to {most}"
  "task {number} (counting from 0) must be PRIORITY:RUN:SLEEP, in whole numbers: {ranges}"
}

test "the first bad task is refused by its number, with all three ranges" with scenarios {
  (arguments, number) = each(
    ("256:1:0", 0),
    ("5:1:-1", 0),
    ("5:72057594037927937:0", 0),
    ("1:1:1 2:2:2 300:1:1 4:4:4", 2),
    ("5:1:0 --cores 2 7:1:72057594037927937 1:1", 1),
    ("5:1:0 -- 5:1:0 --preempt", 2),
    ("--warm-up 50 5:1:0 '' --ticks 60", 1),
    ("--cores 0 --seed 1:1:1 5:1:0 5:0:0", 1),
  )

  expect_refusal(arguments, bad_task_message(number))
}

// This goes by the help, so that it fails for a new flag that `takes_no_value` doesn't know.
test "neither an option nor its value is counted as a task" with scenarios {
  options = saved("help").lines().filter(line => line.starts_with("  --")).map(line => copy line)
  words = each(options).words().list()
  value = if words[1] == "N" { "1:1:1" } else { "" }
  expect_refusal("{words[0]} {value} 5:1:0 5:0:0", bad_task_message(1))
}

// What may be typed for one part of a task, and which of the refusal's ranges it's in.
table Part     | text: Str              | is_priority: Bool | is_run: Bool | is_sleep: Bool {
  negative     | "-1"                   | false             | false        | false
  zero         | "0"                    | true              | false        | true
  one          | "1"                    | true              | true         | true
  most_urgent  | "255"                  | true              | true         | true
  too_urgent   | "256"                  | false             | true         | true
  longest      | "72057594037927936"    | false             | true         | true
  too_long     | "72057594037927937"    | false             | false        | false
  over_64_bits | "99999999999999999999" | false             | false        | false
  fraction     | "1.5"                  | false             | false        | false
  missing      | ""                     | false             | false        | false
  two_parts    | "1:1"                  | false             | false        | false
  two_lines    | "1\n1"                 | false             | false        | false
}

// Options take one argument or two, and none of those is a task.
type Argument = good_task | priority(Part) | run(Part) | sleep(Part) | flag | option | joined_option
type Arguments = List<Argument> where it.size <= 8

test "a command line is refused just if a task breaks a rule, and names the first" (
  arguments: Arguments,
) with scenarios {
  var words: List<Text> = ["--in-turns"], is_good = List<Bool>()
  for argument in arguments {
    match argument {
      :good_task => {
        words.push("5:1:0")
        is_good.push(true)
      }
      :priority(part) => {
        words.push("{part.text}:1:0")
        is_good.push(part.is_priority)
      }
      :run(part) => {
        words.push("5:{part.text}:0")
        is_good.push(part.is_run)
      }
      :sleep(part) => {
        words.push("5:1:{part.text}")
        is_good.push(part.is_sleep)
      }
      :flag => words.push("--preempt")
      :option => words.append(["--seed", "-3"])
      :joined_option => words.push("--ticks=2")
    }
  }

  typed = shlex.join(words.map(word => word[..]))
  if is_good.find(false) is some(number) {
    expect_refusal(typed, bad_task_message(number))
  } else {
    _ = output_of(typed)  // This expects the run to succeed.
  }
}

test "a bad task that looks like an option is refused as one" with scenarios {
  expect_refusal("5:1:0 -a:1:0", "unknown option -a")
}

test "a task at the ends of its ranges is accepted" with scenarios {
  arguments = "--cores 1 --ticks 3 --limit 2 255:72057594037927936:72057594037927936 0:1:0"
  expect_report(arguments, saved("ends_of_ranges"), """
    task  priority                run              sleep
       0       255  72057594037927936  72057594037927936
       1         0                  1                  0
    """)
}

// These tests run the real main on a simulated machine. Most are in end_to_end/, which has a file
// for each subject, and uses the helpers here.
import shlex
import tasks
import server/scenarios { CommandResult, run_command, start_command }

pub fn with_tool(scene: fn()) { scenarios.run(main, autostart: false, scene) }

const saved_reports = embed "end_to_end/reports/"

// The whole report in end_to_end/reports/NAME.txt.
pub fn saved(name: Str) -> Text {
  (_, bytes) = saved_reports.first_where(file => file.0 == "{name}.txt") else panic("no {name}.txt")
  bytes.utf8() else panic("{name}.txt isn't text")
}

// What the command prints, when it succeeds and has no complaint. Only a run of one core repeats
// without --in-turns, and it has to give the same report both ways.
pub fn output_of(arguments: Str) -> Text {
  mode = if arguments.contains("--in-turns") { "" } else { each("", "--in-turns ") }
  var stdout = ""
  with_tool(() => {
    result = run_command("{mode}{arguments}")
    expect result.exit_code == 0 and result.stderr == ""
    stdout = result.stdout
  })

  stdout
}

// Expects the command to print just this report. `lines` are the ones that the test is about.
pub fn expect_report(arguments: Str, report: Str, lines: Str) {
  expect output_of(arguments) == report
  expect report.contains(lines)
}

test "a wait is reported only if it's over --limit, even one of 0" with scenarios {
  with_tool(() => {
    expect run_command("--cores 1 --ticks 2 --limit 0 9:1:5 3:1:5").stdout.ends_with(
      "task  priority  times  longest  ever picked\n   1         3      1        1          yes\n"
    )
    expect run_command("--cores 1 --ticks 2 --limit 1 9:1:5 3:1:5").stdout
      .ends_with("1 tick: none\n")
  })
}

test "a mean that's halfway between two tenths is rounded up" with scenarios {
  // The task of priority 9 is picked 20 times, and waits only for the other's one run.
  (run, mean) = each((3, "0.2"), (5, "0.3"), (7, "0.4"))
  with_tool(() => {
    expect run_command("--cores 1 --ticks {run + 20} 255:{run}:99 9:1:0").stdout
      .contains("       9     20              0        {run}   {mean}\n")
  })
}

test "with no arguments, four cores race" with scenarios {
  with_tool(() => {
    result = run_command("")
    expect result.exit_code == 0 and result.stdout.count("Picks of core") == 4
  })
}

fn machine_for(arguments: Str) -> Machine {
  cli.parse<Options>("runqueue", arguments.words().list()).machine()
}

fn tasks_for(arguments: Str) -> List<Task> { machine_for(arguments).tasks }

test "random tasks are the default, and come after the given ones" {
  given = Task { priority: 9, run: 1, sleep: 0 }
  expect tasks_for("--cores 3") == workload.generate(15, 1)
  expect tasks_for("9:1:0") == [given]
  expect tasks_for("--random 2 --seed 7 9:1:0") == [given] + workload.generate(2, 7)
  expect tasks_for("--random 0") == []
}

test "a slice may be as short or as long as a run" {
  slice: Span = each(1, 72057594037927936)
  expect machine_for("--slice {slice}").policy == Policy { slice }
}

test "a value out of range is refused by name" with scenarios {
  (arguments, name) = each(
    ("--cores 0", "--cores"),
    ("--cores 257", "--cores"),
    ("--ticks 0", "--ticks must be at least 1"),
    ("--ticks many", "--ticks has to be an integer"),
    ("--limit -1", "--limit"),
    ("--random -1", "--random"),
    ("--slice 0 5:3:0", "--slice"),
    ("--slice -1", "--slice"),
    ("--slice 72057594037927937", "--slice"),
    ("--slice long", "--slice"),
    ("256:1:0", "PRIORITY:RUN:SLEEP"),
  )

  with_tool(() => {
    result = run_command(arguments)
    expect result.exit_code == 2 and result.stdout == "" and result.stderr.contains(name)
  })
}

fn refusal_of_task(number: Size) -> CommandResult {
  form = "PRIORITY:RUN:SLEEP, in whole numbers"
  ranges = "a priority from 0 to 255, a run from 1 to 72057594037927936, and a sleep from 0 to 72057594037927936"
  CommandResult {
    exit_code: 2,
    stderr: "runqueue: task {number} (counting from 0) must be {form}: {ranges} (see --help)\n",
  }
}

test "the first bad task is refused by its number, with all three ranges" with scenarios {
  (arguments, number) = each(
    ("5:1:-1", 0),
    ("5:72057594037927937:0", 0),
    ("1:1:1 2:2:2 300:1:1 4:4:4", 2),
    ("5:1:0 --cores 2 7:1:72057594037927937 1:1", 1),
    ("5:1:0 -- 5:1:0 --preempt", 2),
    ("--warm-up 50 5:1:0 '' --ticks 60", 1),
    ("--cores 0 --seed 1:1:1 5:1:0 5:0:0", 1),
  )

  with_tool(() => { expect run_command(arguments) == refusal_of_task(number) })
}

// What may be typed for one part of a task, and which of the refusal's ranges it's in.
table Part     | text: Str              | is_priority: Bool | is_run: Bool | is_sleep: Bool {
  negative     | "-1"                   | false             | false        | false
  zero         | "0"                    | true              | false        | true
  one          | "1"                    | true              | true         | true
  most_urgent  | "255"                  | true              | true         | true
  too_urgent   | "256"                  | false             | true         | true
  longest      | "72057594037927936"    | false             | true         | true
  too_long     | "72057594037927937"    | false             | false        | false
  over_64_bits | "99999999999999999999" | false             | false        | false
  fraction     | "1.5"                  | false             | false        | false
  missing      | ""                     | false             | false        | false
  two_parts    | "1:1"                  | false             | false        | false
  two_lines    | "1\n1"                 | false             | false        | false
}

// Options take one argument or two, and none of those is a task.
type Argument = good_task | priority(Part) | run(Part) | sleep(Part) | flag | option | joined_option
type Arguments = List<Argument> where it.size <= 8

test "a command line is refused just if a task breaks a rule, and names the first" (
  arguments: Arguments,
) with scenarios {
  var words: List<Text> = ["--in-turns"], is_good = List<Bool>()
  for argument in arguments {
    match argument {
      :good_task => {
        words.push("5:1:0")
        is_good.push(true)
      }
      :priority(part) => {
        words.push("{part.text}:1:0")
        is_good.push(part.is_priority)
      }
      :run(part) => {
        words.push("5:{part.text}:0")
        is_good.push(part.is_run)
      }
      :sleep(part) => {
        words.push("5:1:{part.text}")
        is_good.push(part.is_sleep)
      }
      :flag => words.push("--preempt")
      :option => words.append(["--seed", "-3"])
      :joined_option => words.push("--ticks=2")
    }
  }

  with_tool(() => {
    result = run_command(shlex.join(words.map(word => word[..])))
    if is_good.find(false) is some(number) {
      expect result == refusal_of_task(number)
    } else {
      expect result.exit_code == 0 and result.stderr == ""
    }
  })
}

test "a task at the ends of its ranges is accepted" with scenarios {
  stdout = """
    Tasks:
    task  priority                run              sleep
       0       255  72057594037927936  72057594037927936
       1         0                  1                  0

    Picks of core 0:
    tick  task  priority  waited
       0     0       255       0

    Ticks waited at each priority:
    priority  picks  still waiting  longest  mean
         255      1              0        0   0.0
           0      0              1        3   3.0

    Tasks that waited longer than 2 ticks:
    task  priority  times  longest  ever picked
       1         0      1        3           no

    """

  with_tool(() => {
    expect run_command(
      "--cores 1 --ticks 3 --limit 2 255:72057594037927936:72057594037927936 0:1:0"
    ) == CommandResult { stdout }
  })
}

test "a warm-up that isn't a tick of the run is refused in one line" with scenarios {
  arguments = each(
    "--warm-up 40 5:1:0",
    "--ticks 100 --warm-up -1 5:1:0",
    "--warm-up 6 --ticks 5",
    "--ticks 1 --warm-up 1 --in-turns",
    "--warm-up 72057594037927937",
    "--warm-up 99999999999999999999",
    "--warm-up 1.5",
    "--warm-up",
  )

  with_tool(() => {
    result = run_command(arguments)
    expect result.exit_code == 2 and result.stdout == ""
    expect result.stderr.contains("--warm-up") and result.stderr.count("\n") == 1
  })
}

test "a run that's too large is refused in one line, which gives the limit" with scenarios {
  // Damaging these numbers can give a run that's allowed, and too large to simulate quickly.
  run_as_written()

  too_many_tasks = "too many tasks: given and random may add up to at most 1000000"
  too_many_ticks = "too many ticks: cores times ticks may be at most 10000000"
  random_range = "--random must be at least 0, and a run has at most 1000000 tasks"
  ticks_range = "--ticks must be at least 1, and cores times ticks at most 10000000"
  (arguments, message) = each(
    ("--random 1000001", too_many_tasks),
    ("--random 1000000 5:1:0", too_many_tasks),
    ("--random 10000000000", too_many_tasks),
    ("--random 72057594037927936 5:1:0", too_many_tasks),
    ("--random 72057594037927937", random_range),
    ("--random 99999999999999999999", random_range),
    ("--cores 1 --ticks 10000001", too_many_ticks),
    ("--cores 3 --ticks 3333334", too_many_ticks),
    ("--cores 4 --ticks 2500001 5:1:0", too_many_ticks),
    ("--cores 256 --ticks 72057594037927936", too_many_ticks),
    ("--ticks 72057594037927937", ticks_range),
    ("--ticks=99999999999999999999", ticks_range),
    ("--random 1000001 --ticks 10000001", too_many_tasks),
  )

  mode = each("", " --in-turns")
  with_tool(() => {
    expect run_command("{arguments}{mode}")
      == CommandResult { exit_code: 2, stderr: "runqueue: {message} (see --help)\n" }
  })
}

test "a run of exactly a limit is allowed" {
  expect tasks_for("--random 999999 5:1:0").size == 1_000_000
  for (cores, ticks) in [(1, 10_000_000), (3, 3_333_333), (4, 2_500_000), (256, 39_062)] {
    expect machine_for("--cores {cores} --ticks {ticks}").ticks == ticks
  }
}

test "the help gives both limits" with scenarios {
  with_tool(() => {
    help = run_command("--help").stdout
    expect help.contains("at most {max_tasks} tasks")
    expect help.contains("cores times its ticks may be at most {max_core_ticks}.")
  })
}

test "the help gives both ways to interrupt a task" with scenarios {
  with_tool(() => {
    help = run_command("--help").stdout
    expect help.contains("--slice N") and help.contains("--preempt")
  })
}

test "the help gives the warm-up" with scenarios {
  with_tool(() => { expect run_command("--help").stdout.contains("--warm-up N") })
}

test "a reader that goes away ends the tool with 141" with scenarios {
  with_tool(() => {
    process = start_command("--in-turns")
    process.close_output()
    expect process.wait_for_exit(1m) == 141
  })
}

fn canceled_main() -> u8 { tasks.limit_waits(0s, () => main()) }

test "a race that's canceled says so, and prints no report of part of a run" with scenarios {
  scenarios.run(canceled_main, autostart: false, () => {
    expect run_command("--cores 3")
      == CommandResult { exit_code: 1, stderr: "runqueue: the run was canceled\n" }
  })
}

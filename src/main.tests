// These tests run the real main on a simulated machine.
import tasks
import server/scenarios { CommandResult, run_command, start_command }

fn with_tool(scene: fn()) { scenarios.run(main, autostart: false, scene) }

const starvation_report = """
  Tasks:
  task  priority  run  sleep
     0       200    3      0
     1       200    3      0
     2         5    1      0

  Picks of core 0:
  tick  task  priority  waited
     0     0       200       0
     3     1       200       3
     6     0       200       3

  Ticks waited at each priority:
  priority  picks  still waiting  longest  mean
       200      3              1        3   2.0
         5      0              1        8   8.0

  Tasks that waited longer than 5 ticks:
  task  priority  times  longest  ever picked
     2         5      1        8           no

  """

test "one core gives the same report on a thread and in turns" with scenarios {
  mode = each("", " --in-turns")
  with_tool(() => {
    expect run_command("--cores 1 --ticks 8 --limit 5 200:3:0 200:3:0 5:1:0{mode}")
      == CommandResult { stdout: starvation_report }
  })
}

test "a wait is reported only if it's over --limit, even one of 0" with scenarios {
  with_tool(() => {
    expect run_command("--cores 1 --ticks 2 --limit 0 9:1:5 3:1:5").stdout.ends_with(
      "task  priority  times  longest  ever picked\n   1         3      1        1          yes\n"
    )
    expect run_command("--cores 1 --ticks 2 --limit 1 9:1:5 3:1:5").stdout
      .ends_with("1 tick: none\n")
  })
}

test "a mean that's halfway between two tenths is rounded up" with scenarios {
  // The task of priority 9 is picked 20 times, and waits only for the other's one run.
  (run, mean) = each((3, "0.2"), (5, "0.3"), (7, "0.4"))
  with_tool(() => {
    expect run_command("--cores 1 --ticks {run + 20} 255:{run}:99 9:1:0").stdout
      .contains("       9     20              0        {run}   {mean}\n")
  })
}

test "with no arguments, four cores race" with scenarios {
  with_tool(() => {
    result = run_command("")
    expect result.exit_code == 0 and result.stdout.count("Picks of core") == 4
  })
}

fn tasks_for(arguments: Str) -> List<Task> {
  cli.parse<Options>("runqueue", arguments.words().list()).machine().tasks
}

test "random tasks are the default, and come after the given ones" {
  given = Task { priority: 9, run: 1, sleep: 0 }
  expect tasks_for("--cores 3") == workload.generate(15, 1)
  expect tasks_for("9:1:0") == [given]
  expect tasks_for("--random 2 --seed 7 9:1:0") == [given] + workload.generate(2, 7)
  expect tasks_for("--random 0") == []
}

test "a value out of range is refused by name" with scenarios {
  (arguments, name) = each(
    ("--cores 0", "--cores"),
    ("--cores 257", "--cores"),
    ("--ticks 0", "--ticks must be at least 1"),
    ("--limit -1", "--limit"),
    ("--random -1", "--random"),
    ("256:1:0", "PRIORITY:RUN:SLEEP"),
  )

  with_tool(() => {
    result = run_command(arguments)
    expect result.exit_code == 2 and result.stdout == "" and result.stderr.contains(name)
  })
}

test "a reader that goes away ends the tool with 141" with scenarios {
  with_tool(() => {
    process = start_command("--in-turns")
    process.close_output()
    expect process.wait_for_exit(1m) == 141
  })
}

fn canceled_main() -> u8 { tasks.limit_waits(0s, () => main()) }

test "a race that's canceled says so, and prints no report of part of a run" with scenarios {
  scenarios.run(canceled_main, autostart: false, () => {
    expect run_command("--cores 3")
      == CommandResult { exit_code: 1, stderr: "runqueue: the run was canceled\n" }
  })
}

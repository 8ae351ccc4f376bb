// These tests run the real main on a simulated machine. Most are in end_to_end/, which has a file
// for each subject, and uses the helpers here.
import tasks
import server/scenarios { CommandResult, run_command, start_command }

pub fn with_tool(scene: fn()) { scenarios.run(main, autostart: false, scene) }

const saved_reports = embed "end_to_end/reports/"

// The whole report in end_to_end/reports/NAME.txt.
pub fn saved(name: Str) -> Text {
  (_, bytes) = saved_reports.first_where(file => file.0 == "{name}.txt") else panic("no {name}.txt")
  bytes.utf8() else panic("{name}.txt isn't text")
}

// What the command prints, which has to succeed with nothing on standard error. A command without
// --in-turns is tried with it too, so it mustn't have cores that race for a task.
pub fn output_of(arguments: Str) -> Text {
  mode = if arguments.contains("--in-turns") { "" } else { each("", "--in-turns ") }
  var stdout = ""
  with_tool(() => {
    result = run_command("{mode}{arguments}")
    expect result.exit_code == 0 and result.stderr == ""
    stdout = result.stdout
  })

  stdout
}

// Expects the command to print just this report. `lines` are the ones that the test is about.
pub fn expect_report(arguments: Str, report: Str, lines: Str) {
  expect output_of(arguments) == report
  expect report.contains(lines)
}

test "with no arguments, four cores race" with scenarios {
  with_tool(() => {
    result = run_command("")
    expect result.exit_code == 0 and result.stdout.count("Picks of core") == 4
  })
}

test "the help gives every option, and both limits" with scenarios {
  help = output_of("--help")
  expect help == saved("help")

  // The help is made from comments, which can't name the constants.
  expect help.contains("at most {command_line.max_tasks} tasks")
  expect help.contains("cores times its ticks may be at most {command_line.max_core_ticks}.")
}

test "a reader that goes away ends the tool with 141" with scenarios {
  with_tool(() => {
    process = start_command("--in-turns")
    process.close_output()
    expect process.wait_for_exit(1m) == 141
  })
}

fn canceled_main() -> u8 { tasks.limit_waits(0s, () => main()) }

test "a race that's canceled says so, and prints no report of part of a run" with scenarios {
  scenarios.run(canceled_main, autostart: false, () => {
    expect run_command("--cores 3")
      == CommandResult { exit_code: 1, stderr: "runqueue: the run was canceled\n" }
  })
}

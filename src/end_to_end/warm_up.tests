// --warm-up: which waits it leaves out, and then how it marks the tasks that waited too long.
import server/scenarios { run_command }
import ../main { expect_report, output_of, saved, with_tool }

test "in turns, the tasks and the picks are the same for every warm-up" with scenarios {
  options = each("", " --slice 2", " --preempt", " --slice 2 --preempt")
  arguments = "--cores 3 --random 12 --ticks 12 --in-turns{options}"
  with_tool(() => {
    plain = run_command(arguments).stdout
    expect run_command("{arguments} --warm-up 0").stdout == plain
    (picks, _) = plain.cut_text("Ticks waited at each priority")
    for warm_up in 1..12 {
      (_, rest) = run_command("{arguments} --warm-up {warm_up}").stdout.cut_text("\n\n")
      expect rest is some(report) and report.starts_with("{picks}Ticks waited at each priority")
    }
  })
}

test "a warm-up of 0 leaves nothing out, and isn't shown" with scenarios {
  // Three of these six picks are for the waits that began at tick 0.
  arguments = "--cores 2 --ticks 6 --limit 1 --warm-up 0 --in-turns 7:2:0 7:2:0 7:2:0"
  expect_report(arguments, saved("warm_up_of_0"), """
    priority  picks  still waiting  longest  mean
           7      6              1        2   0.9
    """)
}

// These wait for 0, 2, 4 and 6 ticks at first, and then never again.
const rushing_tasks = "9:2:8 7:2:8 5:2:8 3:2:8"

test "a warm-up leaves the opening rush out of the figures" with scenarios {
  expect_report("--cores 1 --ticks 40 --warm-up 10 {rushing_tasks}", saved("opening_rush"), """
    priority  picks  still waiting  longest  mean
           9      3              0        0   0.0
           7      3              0        0   0.0
           5      3              0        0   0.0
           3      3              0        0   0.0
    """)
}

test "a priority with no wait kept has no row" with scenarios {
  // The run ends before priorities 5 and 3 wake again.
  expect_report("--cores 1 --ticks 14 --warm-up 1 {rushing_tasks}", saved("priority_left_out"), """
    priority  picks  still waiting  longest  mean
           9      1              0        0   0.0
           7      1              0        0   0.0

    """)
}

test "with no wait kept, the priorities' section says none" with scenarios {
  arguments = "--cores 1 --ticks 5 --warm-up 4 9:10:0 3:1:0"
  expect_report(arguments, saved("no_wait_kept"), "Ticks waited at each priority: none")
}

test "a task that was picked only in the warm-up still counts as ever picked" with scenarios {
  arguments = "--cores 1 --ticks 20 --limit 5 --warm-up 2 255:1:4 1:50:0"
  expect_report(arguments, saved("picked_in_warm_up"), """
    task  priority  times  longest  ever picked  from warm-up
       0       255      1       15          yes            no
    """)
}

test "a wait after an interruption is kept, and the times cover the whole run" with scenarios {
  options = "--cores 2 --ticks 10 --limit 4 --warm-up 3 --slice 2 --preempt --in-turns"
  expect_report("{options} 9:1:3 5:5:0 5:3:1 5:4:0", saved("interrupted_after_warm_up"), """
           5      6              1        2   1.1

    Tasks that waited longer than 4 ticks: none

    Where each task's time went:
    task  priority  ran  waited  slept  sliced  preempted
       0         9    3       0      7       0          0
       1         5    6       4      0       2          0
    """)
}

test "a warm-up doesn't hide a task that starves" with scenarios {
  expect output_of("--cores 1 --ticks 100 --warm-up 1 9:1:0 3:1:0").ends_with("""
    Ticks waited at each priority:
    priority  picks  still waiting  longest  mean
           9     99              0        0   0.0

    Tasks that waited longer than 10 ticks:
    task  priority  times  longest  ever picked  from warm-up
       1         3      1      100           no           yes

    """)
}

test "a task that has starved since the warm-up is marked" with scenarios {
  arguments = "--cores 1 --ticks 8 --limit 5 --warm-up 2 200:3:0 200:3:0 5:1:0"
  expect_report(arguments, saved("starved_since_warm_up"), """
    task  priority  times  longest  ever picked  from warm-up
       2         5      1        8           no           yes
    """)
}

test "a task that waited too long only in the opening rush is marked" with scenarios {
  // The lower limit changes only the report's last section.
  (unchanged, _) = saved("opening_rush").cut_text("Tasks that waited")
  listed = """
    Tasks that waited longer than 5 ticks:
    task  priority  times  longest  ever picked  from warm-up
       3         3      1        6          yes           yes

    """

  expect output_of("--cores 1 --ticks 40 --limit 5 --warm-up 10 {rushing_tasks}")
    == unchanged + listed
}

test "a task that waited too long again after the warm-up isn't marked" with scenarios {
  // Both tasks first wait for about 20 ticks. After that, only task 1 waits for more than 3.
  arguments = "--cores 1 --ticks 32 --limit 3 --warm-up 10 9:20:100 5:1:0 5:4:0"
  expect_report(arguments, saved("long_wait_after_warm_up"), """
    task  priority  times  longest  ever picked  from warm-up
       1         5      2        4          yes            no
       2         5      1       21          yes           yes
    """)
}

test "a row from the warm-up can be told from one that came after it" with scenarios {
  expect output_of("--cores 1 --ticks 1000 --warm-up 10 9:900:1000 5:1:0 5:12:0").ends_with("""
    Tasks that waited longer than 10 ticks:
    task  priority  times  longest  ever picked  from warm-up
       1         5      7       12          yes            no
       2         5      1      901          yes           yes

    """)
}

test "with interruptions, a wait is marked by when it began" with scenarios {
  // Task 0's long wait began at tick 3, task 2's at tick 2, and task 3's at tick 0.
  options = "--cores 2 --ticks 9 --limit 2 --warm-up 3 --preempt --slice 3 --in-turns"
  expect_report("{options} 9:3:0 9:6:2 9:2:0 9:3:3", saved("marks_with_interruptions"), """
    task  priority  times  longest  ever picked  from warm-up
       0         9      1        3          yes            no
       2         9      1        3          yes           yes
       3         9      1        3          yes           yes
    """)
}

// --preempt and --slice.
import server/scenarios
import ../main { expect_report, saved }

test "a preempted task goes on with what's left of its run" with scenarios {
  expect_report("--cores 1 --ticks 12 --preempt 255:1:4 1:6:0", saved("preempted"), """
    tick  task  priority  waited  ran      ended
       0     0       255       0    1    yielded
       1     1         1       1    4  preempted
       5     0       255       0    1    yielded
       6     1         1       1    2    yielded
    """)
}

test "a task never gives way to an equal" with scenarios {
  // Task 0 wakes at tick 4, while task 1 is running.
  arguments = "--cores 1 --ticks 9 --limit 4 --preempt 200:2:2 200:3:1 5:4:0"
  expect_report(arguments, saved("equal_not_preempted"), """
    tick  task  priority  waited  ran    ended
       0     0       200       0    2  yielded
       2     1       200       2    3  yielded
       5     0       200       1    2  yielded
    """)
}

test "in turns, the least urgent task gives way first, from core 0 up" with scenarios {
  // Core 0 keeps priority 5 throughout. Of the two cores with priority 2, core 1 gives way first,
  // so in tick 3 it gets task 0 and not task 1.
  arguments = "--cores 3 --ticks 7 --in-turns --preempt 9:1:2 9:1:2 9:1:3 5:9:0 2:9:0 2:9:0"
  expect_report(arguments, saved("least_urgent_preempted"), """
       1     3         5       1    6  running

    Picks of core 1:
    tick  task  priority  waited  ran      ended
       0     1         9       0    1    yielded
       1     4         2       1    2  preempted
       3     0         9       0    1    yielded
    """)
}

test "in turns, nothing is preempted for a task that a free core can pick" with scenarios {
  arguments = "--cores 2 --ticks 6 --in-turns --preempt 1:9:0 9:1:2"
  expect_report(arguments, saved("free_core_picks"), """
    Picks of core 1:
    tick  task  priority  waited  ran    ended
       0     0         1       0    6  running
    """)
}

test "a sliced task goes to the back of its list" with scenarios {
  expect_report("--cores 1 --ticks 10 --limit 2 --slice 2 5:5:9 5:2:3 5:1:9", saved("sliced"), """
    tick  task  priority  waited  ran    ended
       0     0         5       0    2   sliced
       2     1         5       2    2  yielded
       4     2         5       4    1  yielded
       5     0         5       3    2   sliced
    """)
}

test "in turns, another core may pick a sliced task" with scenarios {
  // Core 0 slices task 1 at tick 3.
  arguments = "--cores 2 --ticks 8 --in-turns --slice 2 7:3:1 7:5:0 8:1:2"
  expect_report(arguments, saved("sliced_task_moves"), """
    Picks of core 1:
    tick  task  priority  waited  ran    ended
       0     0         7       0    2   sliced
       2     0         7       0    1  yielded
       3     1         7       0    2   sliced
    """)
}

test "slices and preemption work together" with scenarios {
  arguments = "--cores 1 --ticks 12 --limit 3 --preempt --slice 3 9:1:4 4:6:9 4:3:9 0:1:0"
  expect_report(arguments, saved("sliced_and_preempted"), """
    tick  task  priority  waited  ran      ended
       0     0         9       0    1    yielded
       1     1         4       1    3     sliced
       4     2         4       4    1  preempted
    """)
}

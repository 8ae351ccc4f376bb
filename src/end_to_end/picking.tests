// Which core picks which task, and when.
import server/scenarios
import ../main { expect_report, saved }

test "one core gives the same report on a thread and in turns" with scenarios {
  expect_report("--cores 1 --ticks 8 --limit 5 200:3:0 200:3:0 5:1:0", saved("starvation"), """
    tick  task  priority  waited
       0     0       200       0
       3     1       200       3
       6     0       200       3
    """)
}

test "priorities at the edges of the bitmap's groups are picked in order" with scenarios {
  tasks = "15:1:9 16:1:9 0:1:9 240:1:9 239:1:9 255:1:9 16:1:9"
  expect_report("--cores 1 --ticks 8 --limit 4 {tasks}", saved("edges_of_groups"), """
    tick  task  priority  waited
       0     5       255       0
       1     3       240       1
       2     4       239       2
       3     1        16       3
       4     6        16       4
       5     0        15       5
       6     2         0       6
    """)
}

test "in turns, no core picks before another has posted its more urgent tasks" with scenarios {
  // Both tasks of priority 255 wake on core 1.
  arguments = "--cores 2 --ticks 100 --in-turns 1:100:0 255:100:0 1:100:0 255:100:0"
  expect_report(arguments, saved("urgent_on_later_core"), """
    Picks of core 0:
    tick  task  priority  waited
       0     1       255       0
    """)
}

test "in turns, a core doesn't idle while a task wakes on a later core" with scenarios {
  // Task 1 wakes on core 1 in tick 4.
  arguments = "--cores 2 --ticks 7 --limit 0 --in-turns 9:1:9 8:1:3 7:1:9 6:1:2"
  expect_report(arguments, saved("wake_on_later_core"), """
    Picks of core 0:
    tick  task  priority  waited
       0     0         9       0
       1     2         7       1
       4     1         8       0
    """)
}

test "in turns, equal tasks are posted from core 0 up, and picked in that order" with scenarios {
  // Core 0 posts tasks 0 and 2 before core 1 posts task 1.
  arguments = "--cores 2 --ticks 6 --limit 2 --in-turns 7:2:0 7:2:0 7:2:0 7:2:0"
  expect_report(arguments, saved("equal_tasks"), """
    Picks of core 1:
    tick  task  priority  waited
       0     2         7       0
    """)
}

test "in turns, the free cores with the lowest numbers get the tasks" with scenarios {
  arguments = "--cores 3 --ticks 5 --in-turns 10:2:1 20:1:0"
  expect_report(arguments, saved("spare_core"), "Picks of core 2: none")
}

// Which tasks a command line gives.
import server/scenarios
import ../main { expect_report, saved }

test "with no tasks given, a core gets five from seed 1" with scenarios {
  expect_report("--cores 1", saved("default_tasks"), """
    task  priority  run  sleep
       0       179    3     17
       1       100    3      4
       2        18    2     26
       3       141    4     29
       4       238    3     18

    """)
}

test "a seed's tasks are numbered after the given ones" with scenarios {
  arguments = "--cores 2 --ticks 8 --in-turns --random 3 --seed 7 9:2:1"
  expect_report(arguments, saved("given_and_random"), """
    task  priority  run  sleep
       0         9    2      1
       1       179    2     26
       2       251    4     27
       3        15    1     12

    """)
}

test "with no tasks, every section says none" with scenarios {
  expect_report("--cores 2 --random 0 --slice 1 --warm-up 39", saved("no_tasks"), "Tasks: none")
}

test "a task may have leading zeros and follow --, and an option may use =" with scenarios {
  arguments = "--cores=1 --ticks=7 --slice 2 --preempt -- 255:01:02 000:4:0"
  expect_report(arguments, saved("other_spellings"), """
    task  priority  run  sleep
       0       255    1      2
       1         0    4      0
    """)
}

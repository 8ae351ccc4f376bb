import ./run_queue { Entry }

const tasks: List<Task> = [
  Task { priority: 200, run: 3, sleep: 0 },
  Task { priority: 200, run: 9, sleep: 0 },
  Task { priority: 5, run: 1, sleep: 0 },
]

fn posted(task: Size, posted_at: Ticks) -> Entry {
  Entry { task, priority: tasks[task].priority, posted_at }
}

fn sample_run() -> Run {
  Run {
    picks: [[Pick { entry: posted(0, 0), at: 0 }, Pick { entry: posted(1, 0), at: 3 }], []],
    waiting: [posted(0, 3), posted(2, 0)],
    ticks: 4,
  }
}

test "a report has the tasks, the picks, the waits and the tasks over the limit" {
  expect render(sample_run(), tasks, 1) == """
    Tasks:
    task  priority  run  sleep
       0       200    3      0
       1       200    9      0
       2         5    1      0

    Picks of core 0:
    tick  task  priority  waited
       0     0       200       0
       3     1       200       3

    Picks of core 1: none

    Ticks waited at each priority:
    priority  picks  still waiting  longest  mean
         200      2              1        3   1.3
           5      0              1        4   4.0

    Tasks that waited longer than 1 tick:
    task  priority  times  longest  ever picked
       1       200      1        3          yes
       2         5      1        4           no

    """
}

test "a report says when no task waited too long" {
  expect render(sample_run(), tasks, 4).ends_with("\nTasks that waited longer than 4 ticks: none\n")
}

import sim
import ./model { Level, PlainQueue }

type Few = Int where 1 <= it <= 4
type Nap = Int where 0 <= it <= 6
type SmallTasks = List<(Level, Few, Nap)> where it.size <= 10

fn small_machine(core_count: Few, tasks: SmallTasks, ticks: Ticks) -> Machine {
  Machine {
    core_count,
    tasks: tasks.map(((level, run, sleep)) => Task { priority: level.priority, run, sleep }),
    ticks,
  }
}

// Keeps no timers: a task's last pick says when it yields, and when and where it wakes.
fn plain_run(machine: Machine) -> Run {
  var queue = PlainQueue {}, picks = List.filled(machine.core_count, List<Pick>())
  var wakes = List.filled_by(machine.tasks.size, task => (task % machine.core_count, 0))
  for now in 0..machine.ticks {
    for number in 0..machine.core_count {
      for task, details in machine.tasks {
        if wakes[task] == (number, now) {
          queue.post(Entry { task, priority: details.priority, posted_at: now, left: details.run })
        }
      }
    }

    for number in 0..machine.core_count {
      if picks[number].any(pick => now < pick.at + machine.tasks[pick.entry.task].run) { continue }
      entry = queue.pick() else continue
      ran = min(machine.tasks[entry.task].run, machine.ticks - now)
      picks[number].push(Pick {
        entry,
        at: now,
        ran,
        ended: if now + ran < machine.ticks { :yielded } else { :running },
      })

      wakes[entry.task] =
        (number, now + machine.tasks[entry.task].run + machine.tasks[entry.task].sleep)
    }
  }

  Run { picks, waiting: queue.entries.sorted_by(entry => -entry.priority), ticks: machine.ticks }
}

test "cores that take turns agree with a plain simulation" (core_count: Few, tasks: SmallTasks) {
  machine = small_machine(core_count, tasks, 30)
  expect machine.run_in_turns() == plain_run(machine)
}

test "equal tasks that never sleep share a core in rotation, and starve a less urgent one" {
  run = small_machine(1, [(:lowest, 1, 0), (:highest, 2, 0), (:highest, 3, 0)], 10).run_in_turns()
  expect run.picks[0].map(pick => (pick.at, pick.entry.task, pick.waited()))
    == [(0, 1, 0), (2, 2, 2), (5, 1, 3), (7, 2, 2)]
  expect run.waiting.map(entry => (entry.task, entry.posted_at)) == [(1, 7), (0, 0)]
}

test "a more urgent task waits for the running one to yield" {
  run = small_machine(1, [(:highest, 1, 1), (:lowest, 4, 6)], 6).run_in_turns()
  expect run.picks[0].map(pick => (pick.at, pick.entry.task, pick.waited()))
    == [(0, 0, 0), (1, 1, 1), (5, 0, 3)]
}

// Each wake leads to one post, on time, which is either picked once or still waiting at the end.
fn expect_no_task_lost_or_doubled(machine: Machine, run: Run) {
  for task, details in machine.tasks {
    var wakes_at = 0
    for pick in run.picks.flatten()
        .filter(pick => pick.entry.task == task)
        .sorted_by(pick => pick.at) {
      expect pick.entry
        == Entry { task, priority: details.priority, posted_at: wakes_at, left: details.run }
      wakes_at = pick.at + details.run + details.sleep
    }

    left = run.waiting.filter(entry => entry.task == task).map(entry => entry.posted_at)
    expect left == if wakes_at < run.ticks { [wakes_at] } else { [] }
  }
}

// Whichever way a tick's races went, a task that waited through all of it was there for each pick.
// In turns, so was one that was posted in that tick.
fn expect_no_task_passed_over(machine: Machine, run: Run, in_turns: Bool) {
  stays = run.picks.flatten() + run.waiting.map(entry => Pick { entry, at: run.ticks })
  for now in 0..run.ticks {
    posted_by = if in_turns { now } else { now - 1 }
    passed_over = stays
      .filter(stay => stay.entry.posted_at <= posted_by and now < stay.at)
      .map(stay => stay.entry)
    for picks in run.picks {
      running = picks.filter(pick => pick.at <= now < pick.at + machine.tasks[pick.entry.task].run)
      expect running.size == 1 or (running.is_empty() and passed_over.is_empty())
      if running is [Pick { entry, at, .. }] and at == now {
        expect passed_over.all(other => {
          (-entry.priority, entry.posted_at) <= (-other.priority, other.posted_at)
        })
      }
    }
  }
}

test "cores in turns lose no task, and pass none over" (core_count: Few, tasks: SmallTasks) {
  machine = small_machine(core_count, tasks, 30)
  run = machine.run_in_turns()
  expect_no_task_lost_or_doubled(machine, run)
  expect_no_task_passed_over(machine, run, in_turns: true)
}

fn check_parallel_run(machine: Machine) {
  run = simulate(only: [], () => machine.run_in_parallel())
  expect_no_task_lost_or_doubled(machine, run)
  expect_no_task_passed_over(machine, run, in_turns: false)
}

test "racing cores lose no task, and pass none over" (core_count: Few, tasks: SmallTasks) {
  check_parallel_run(small_machine(core_count, tasks, 12))
}

test "three racing cores share an overload" {
  tasks: SmallTasks = [
    (:highest, 1, 0),
    (:highest, 2, 1),
    (:next_group, 1, 2),
    (:end_of_group, 1, 0),
    (:end_of_group, 3, 0),
    (:end_of_group, 1, 1),
    (:lowest, 1, 0),
  ]

  check_parallel_run(small_machine(3, tasks, 12))
}

test "a task that holds its core in the last tick is running, even if its run ends there" {
  run = small_machine(1, [(:lowest, 3, 0)], 6).run_in_turns()
  expect run.picks[0].map(pick => (pick.at, pick.ran, pick.ended))
    == [(0, 3, :yielded), (3, 3, :running)]
}

// These tests cover both ways to run a machine, since most rules hold for both.
import sim
import ./core { Ending }
import ./model { Level, PlainQueue, stays_in }
import ./race { run_in_parallel }
import ./turns { run_in_turns }

type OneToFour = Int where 1 <= it <= 4
type Nap = Int where 0 <= it <= 6
type SmallTasks = List<(Level, OneToFour, Nap)> where it.size <= 10

fn small_machine(
  core_count: OneToFour,
  tasks: SmallTasks,
  ticks: Ticks,
  policy: Policy = Policy {},
) -> Machine {
  Machine {
    core_count,
    tasks: tasks.map(((level, run, sleep)) => Task { priority: level.priority, run, sleep }),
    ticks,
    policy,
  }
}

// A slow and obvious machine, which follows the rounds in README.md's "Racing or taking turns". It
// shares no logic with the real one. It counts each task's run down a tick at a time, in `left`,
// and `wakes` has the core and the tick of each task's latest wake.
data PlainMachine {
  machine: Machine,
  queue: PlainQueue = PlainQueue {},
  picks: List<List<Pick>>,
  wakes: List<(Int, Int)>,
  left: List<Int>,
}

fn PlainMachine.running(self, number: Int) -> Pick? {
  @picks[number].first_where(pick => pick.ended == :running)
}

fn PlainMachine.post(edit self, task: Size, now: Ticks) {
  @queue.post(Entry {
    task,
    priority: @machine.tasks[task].priority,
    posted_at: now,
    left: @left[task],
  })
}

fn PlainMachine.stop(edit self, number: Int, ended: Ending) {
  @picks[number][@picks[number].size - 1].ended = ended
}

fn PlainMachine.pick(edit self, number: Int, now: Ticks) {
  if @queue.pick() is some(entry) {
    @picks[number].push(Pick { entry, at: now, ran: 0, ended: :running })
  }
}

fn PlainMachine.first_round(edit self, number: Int, now: Ticks) {
  if @running(number) is some(pick) and @left[pick.entry.task] == 0 {
    @stop(number, :yielded)
    @wakes[pick.entry.task] = (number, now + @machine.tasks[pick.entry.task].sleep)
  }

  for task in 0..@machine.tasks.size {
    if @wakes[task] != (number, now) { continue }
    @left[task] = @machine.tasks[task].run
    @post(task, now)
  }

  if @running(number) is some(pick) and @machine.policy.slice is some(slice) and pick.ran == slice {
    @stop(number, :sliced)
    @post(pick.entry.task, now)
  }
}

// Returns whether it preempted a task.
fn PlainMachine.preempt_one(edit self, now: Ticks) -> Bool {
  for level in Level.all {
    for number in 0..@machine.core_count {
      pick = @running(number) else continue
      if pick.entry.priority != level.priority or not @queue.has_more_urgent(level.priority) {
        continue
      }

      @stop(number, :preempted)
      @post(pick.entry.task, now)
      @pick(number, now)
      return true
    }
  }

  false
}

fn plain_run(machine: Machine) -> Run {
  var plain = PlainMachine {
    machine,
    picks: List.filled(machine.core_count, List<Pick>()),
    wakes: List.filled_by(machine.tasks.size, task => (task % machine.core_count, 0)),
    left: List.filled(machine.tasks.size, 0),
  }

  for now in 0..machine.ticks {
    for number in 0..machine.core_count { plain.first_round(number, now) }
    for number in 0..machine.core_count {
      if plain.running(number) is none { plain.pick(number, now) }
    }

    while machine.policy.preempt and plain.preempt_one(now) {}

    for number in 0..machine.core_count {
      pick = plain.running(number) else continue
      plain.picks[number][plain.picks[number].size - 1].ran += 1
      plain.left[pick.entry.task] -= 1
    }
  }

  waiting = plain.queue.entries.sorted_by(entry => -entry.priority)
  Run { picks: plain.picks, waiting, ticks: machine.ticks }
}

// Each generated workload is run with all of these, so the runs without options are still tried.
const policies: List<Policy> = [
  Policy {},
  Policy { slice: 1 },
  Policy { slice: 2 },
  Policy { slice: 3 },
  Policy { preempt: true },
  Policy { slice: 1, preempt: true },
  Policy { slice: 2, preempt: true },
  Policy { slice: 3, preempt: true },
]

test "cores that take turns agree with a plain simulation" (
  core_count: OneToFour,
  tasks: SmallTasks,
) {
  for policy in policies {
    machine = small_machine(core_count, tasks, 30, policy)
    expect run_in_turns(machine) == plain_run(machine)
  }
}

test "equal tasks that never sleep share a core in rotation, and starve a less urgent one" {
  run = run_in_turns(small_machine(1, [(:lowest, 1, 0), (:highest, 2, 0), (:highest, 3, 0)], 10))
  expect run.picks[0].map(pick => (pick.at, pick.entry.task, pick.waited()))
    == [(0, 1, 0), (2, 2, 2), (5, 1, 3), (7, 2, 2)]
  expect run.waiting.map(entry => (entry.task, entry.posted_at)) == [(1, 7), (0, 0)]
}

test "a more urgent task waits for the running one to yield" {
  run = run_in_turns(small_machine(1, [(:highest, 1, 1), (:lowest, 4, 6)], 6))
  expect run.picks[0].map(pick => (pick.at, pick.entry.task, pick.waited()))
    == [(0, 0, 0), (1, 1, 1), (5, 0, 3)]
}

// Each wake or interruption leads to one post, on time, which is either picked once or still
// waiting at the end. A task yields just when it has had its whole run, and never overruns a slice.
fn expect_no_task_lost_or_doubled(machine: Machine, run: Run) {
  for task, details in machine.tasks {
    var posted_at = 0, left: Int = details.run
    for pick in run.picks.flatten()
        .filter(pick => pick.entry.task == task)
        .sorted_by(pick => pick.at) {
      expect pick.entry == Entry { task, priority: details.priority, posted_at, left }
      expect 1 <= pick.ran <= min(left, machine.policy.slice else left)
      posted_at = pick.at + pick.ran
      left -= pick.ran
      expect (pick.ended == :running) == (posted_at == run.ticks)
      match pick.ended {
        :yielded => {
          expect left == 0
          posted_at += details.sleep
          left = details.run
        }
        :sliced => expect left > 0 and machine.policy.slice is some(slice) and pick.ran == slice
        :preempted => expect machine.policy.preempt
          and pick.ran < min(pick.entry.left, machine.policy.slice else pick.entry.left)
        :running => {}
      }
    }

    waiting = run.waiting.filter(entry => entry.task == task)
    expect waiting
      == if posted_at < run.ticks {
        [Entry { task, priority: details.priority, posted_at, left }]
      } else {
        []
      }
  }
}

// Whichever way a tick's races went, a task that waited through all of it was there for each pick.
// In turns, so was one that was posted in that tick. With preemption, no such task is more urgent
// than a running one.
fn expect_no_task_passed_over(machine: Machine, run: Run, in_turns: Bool) {
  stays = stays_in(run)
  for now in 0..run.ticks {
    posted_by = if in_turns { now } else { now - 1 }
    passed_over = stays
      .filter(stay => stay.entry.posted_at <= posted_by and now < stay.until)
      .map(stay => stay.entry)
    for picks in run.picks {
      running = picks.filter(pick => pick.at <= now < pick.at + pick.ran)
      expect running.size == 1 or (running.is_empty() and passed_over.is_empty())
      if machine.policy.preempt and running is [pick] {
        expect passed_over.all(other => other.priority <= pick.entry.priority)
      }

      if running is [Pick { entry, at, .. }] and at == now {
        expect passed_over.all(other => {
          (-entry.priority, entry.posted_at) <= (-other.priority, other.posted_at)
        })
      }
    }
  }
}

fn expect_preempted_only_for_more_urgent(run: Run) {
  for picks in run.picks {
    for index, pick in picks {
      if pick.ended != :preempted { continue }
      next = picks[index + 1]
      expect next.at == pick.at + pick.ran and next.entry.priority > pick.entry.priority
    }
  }
}

test "cores in turns lose no task, and pass none over" (core_count: OneToFour, tasks: SmallTasks) {
  for policy in policies {
    machine = small_machine(core_count, tasks, 30, policy)
    run = run_in_turns(machine)
    expect_no_task_lost_or_doubled(machine, run)
    expect_no_task_passed_over(machine, run, in_turns: true)
    expect_preempted_only_for_more_urgent(run)
  }
}

fn check_parallel_run(machine: Machine) {
  run = simulate(only: [], () => run_in_parallel(machine))
  expect_no_task_lost_or_doubled(machine, run)
  expect_no_task_passed_over(machine, run, in_turns: false)
  expect_preempted_only_for_more_urgent(run)
}

test "racing cores lose no task, and pass none over" (core_count: OneToFour, tasks: SmallTasks) {
  check_parallel_run(small_machine(core_count, tasks, 12))
}

test "racing cores that interrupt tasks lose none, and pass none over" (
  core_count: OneToFour,
  tasks: SmallTasks,
  slice: OneToFour?,
  preempt: Bool,
) {
  check_parallel_run(small_machine(core_count, tasks, 12, Policy { slice, preempt }))
}

test "three racing cores share an overload" {
  tasks: SmallTasks = [
    (:highest, 1, 0),
    (:highest, 2, 1),
    (:next_group, 1, 2),
    (:end_of_group, 1, 0),
    (:end_of_group, 3, 0),
    (:end_of_group, 1, 1),
    (:lowest, 1, 0),
  ]

  check_parallel_run(small_machine(3, tasks, 12))
}

test "three racing cores preempt tasks and pass them around" {
  tasks: SmallTasks = [
    (:highest, 1, 2),
    (:next_group, 1, 1),
    (:highest, 2, 3),
    (:end_of_group, 4, 1),
    (:lowest, 4, 0),
    (:lowest, 3, 0),
  ]

  slice: OneToFour? = each(none, 2)
  check_parallel_run(small_machine(3, tasks, 12, Policy { slice, preempt: true }))
}

test "a task that holds its core in the last tick is running, even if its run ends there" {
  run = run_in_turns(small_machine(1, [(:lowest, 3, 0)], 6))
  expect run.picks[0].map(pick => (pick.at, pick.ran, pick.ended))
    == [(0, 3, :yielded), (3, 3, :running)]
}

test "a task is sliced even if nothing is waiting, but yields if its run ends with the slice" {
  run = run_in_turns(small_machine(1, [(:lowest, 4, 6)], 5, Policy { slice: 2 }))
  expect run.picks[0].map(pick => (pick.at, pick.ran, pick.ended))
    == [(0, 2, :sliced), (2, 2, :yielded)]
}

test "a sliced task is posted after one that wakes on its core in that tick" {
  tasks: SmallTasks = [(:lowest, 1, 2), (:lowest, 4, 0)]
  run = run_in_turns(small_machine(1, tasks, 5, Policy { slice: 2 }))
  expect run.picks[0].map(pick => (pick.at, pick.entry.task)) == [(0, 0), (1, 1), (3, 0), (4, 1)]
}

test "a task whose slice is up is sliced and not preempted, though a more urgent one wakes" {
  tasks: SmallTasks = [(:highest, 1, 2), (:lowest, 4, 0)]
  run = run_in_turns(small_machine(1, tasks, 4, Policy { slice: 2, preempt: true }))
  expect run.picks[0].map(pick => pick.ended) == [:yielded, :sliced, :running]
}

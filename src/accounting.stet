// How the claims say that no task is lost, and no tick of a task's run. None of this runs.
//
// Tasks are counted. A task's copies on the cores and in the queue have to add up to one.
//
// Ticks are reckoned in two ways, which have to agree. The cores' picks record how long a task has
// run. That should be a whole run for each time that it has yielded, and its progress through the
// run that it's in the middle of:
//
//     ticks recorded = run * yields + progress
//
// Its progress is its run less the `left` of its entry, whether that's in the queue or on a core.
// A task that's asleep has no entry, and no progress. Say that a task with a run of 5 has yielded
// once, and was then sliced after 2 ticks. Its picks add up to 7 ticks and its entry has 3 left, so
// 7 = 5 * 1 + (5 - 3).
//
// A task's surplus is the left side less the right. It starts at 0, and no core's turn changes it.
import ./core { Core, Pick }
import ./run_queue { Entry, RunQueue }

// The two rules that every turn keeps, from `all_before` and `queue_before` to `all` and `queue`.
// A core's own turn passes just that core.
pub spec fn loses_no_task(
  all: [Core],
  queue: RunQueue,
  all_before: [Core],
  queue_before: RunQueue,
) -> Bool {
  every task: Size {
    copies(all, queue, task) == copies(all_before, queue_before, task)
  }
}

pub spec fn loses_no_tick(
  all: [Core],
  queue: RunQueue,
  all_before: [Core],
  queue_before: RunQueue,
  task: Int,
  run: Int,
) -> Bool {
  surplus(all, queue, task, run) == surplus(all_before, queue_before, task, run)
}

// How many times the task is on these cores or in the queue.
pub spec fn copies(all: [Core], queue: RunQueue, task: Int) -> Int {
  all.sum(one => one.copies_of(task)) + queue.copies_of(task)
}

// How many more ticks the task has run for than it should have.
pub spec fn surplus(all: [Core], queue: RunQueue, task: Int, run: Int) -> Int {
  all.sum(one => core_surplus(one, task, run)) - queued_progress(queue, task, run)
}

// One core's share of the surplus. The pick that it's running isn't recorded yet, and that entry's
// `left` is still as it was picked, so neither side has those ticks.
spec fn core_surplus(one: Core, task: Int, run: Int) -> Int {
  one.picks.sum(pick => pick_surplus(pick, task, run))
    - if one.running is some(current) { progress(current.entry, task, run) } else { 0 }
}

// The ticks that the pick recorded for the task, less a whole run if it yielded.
spec fn pick_surplus(pick: Pick, task: Int, run: Int) -> Int {
  if pick.entry.task != task {
    0
  } else if pick.ended == :yielded {
    pick.ran - run
  } else {
    pick.ran
  }
}

// If the entry is for the task, the part of its run that it has had already.
pub spec fn progress(entry: Entry, task: Int, run: Int) -> Int {
  if entry.task == task { run - entry.left } else { 0 }
}

pub spec fn queued_progress(queue: RunQueue, task: Int, run: Int) -> Int {
  queue.lists.sum(list => list.items().sum(entry => progress(entry, task, run)))
}

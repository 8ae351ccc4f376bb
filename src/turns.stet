// Runs a machine on one thread, with its cores taking turns.
import ./accounting { copies, loses_no_task, loses_no_tick, surplus }
import ./bitmap { Priority }
import ./core { Core, Pick, Policy }
import ./machine { CoreCount, Machine, Run }
import ./run_queue { RunQueue }
import ./shared_queue { Ready, Unshared }
import ./ticks { Span, Ticks }
import ./workload { Task }

// In each tick the cores take turns to post, and then take turns to pick, each time from core 0 up.
// Preemption comes last. So a pick sees every task of its tick, and a run always has the same
// result.
pub fn run_in_turns(machine: Machine) -> Run {
  claim every picks in result.picks {
    every pick in picks { pick.keeps_to(machine.policy) }
  }

  var turns = Turns.new(machine.core_count, machine.tasks.size)
  for now in 0..machine.ticks { turns.tick(machine.tasks, machine.policy, now) }

  Turns { all, ready, .. } = take turns
  var picks = List<List<Pick>>()
  for one in take all { picks.push(one.finish(machine.ticks)) }
  Run { picks, waiting: ready.queue.waiting(), ticks: machine.ticks }
}

// The cores and the queue of a run in turns, between two ticks.
type Turns { all: List<Core>, ready: Unshared, task_count: Size }
  // Each task is in exactly one place: running on one core, asleep on one, or once in the queue.
  claim every task: Size { copies(@all, @ready.queue, task) == Int(task < @task_count) }

fn Turns.new(core_count: CoreCount, task_count: Size) -> Turns {
  claim result.task_count == task_count
  claim every one in result.all { one.running is none and one.picks.is_empty() }
  claim every task: Size, run: Span { surplus(result.all, result.ready.queue, task, run) == 0 }

  all = List.filled_by(core_count, number => Core.new(number, core_count, task_count))
  prove every task: Size {
    all.sum(one => one.copies_of(task)) == Int(task < task_count)
  } by {
    only_one_has(all, task, task % core_count)
  }

  Turns { all, ready: Unshared { queue: RunQueue.new() }, task_count }
}

proof fn only_one_has(all: [Core], task: Int, owner: Int) {
  require every number, one in all { number == owner or one.copies_of(task) == 0 }
  claim all.sum(one => one.copies_of(task))
    == if 0 <= owner < all.size { all[owner].copies_of(task) } else { 0 }
}

// If any task is waiting, the core isn't idle, and hasn't just picked a less urgent one.
spec fn passed_none_over(one: Core, now: Int, queue: RunQueue) -> Bool {
  every priority: Priority {
    if not queue.lists[priority].is_empty() {
      one.running is some(current) and (current.at < now or priority <= current.entry.priority)
    }
  }
}

// No interruption, and no move to another core, has added a tick to a task's run or taken one off.
spec fn Turns.has_exact_runs(self, tasks: [Task]) -> Bool {
  every task, details in tasks { surplus(@all, @ready.queue, task, details.run) == 0 }
}

fn Turns.tick(edit self, tasks: [Task], policy: Policy, now: Ticks) {
  // The tasks that each have their place are the whole workload.
  proved require tasks.size == @task_count
  proved require every one in @all { one.is_ready_for(policy, now) }
  proved require @has_exact_runs(tasks)
  claim @has_exact_runs(tasks)
  claim @task_count == old @task_count
  claim every one in @all { one.is_ready_for(policy, now + 1) }

  // Every core takes every part of its step.
  claim @all.size == (old @all).size
  claim every number, one in @all {
    one.has_kept_time((old @all)[number], tasks, policy, now)
      and one.has_followed_policy((old @all)[number], policy, now)
  }

  // A task is only preempted for a more urgent one.
  claim every number, one in @all {
    if one.has_given_way((old @all)[number], now) { one.urgency() > (old @all)[number].urgency() }
  }

  // No task is left waiting while a core is idle, or after a less urgent one was picked in this
  // tick.
  claim every one in @all { passed_none_over(one, now, @ready.queue) }

  // With preemption, no tick ends with a waiting task more urgent than a running one.
  claim if policy.preempt {
    every one in @all {
      if one.running is some(current) { @ready.queue.has_none_above(current.entry.priority) }
    }
  }

  for edit one in @all {
    invariant @has_exact_runs(tasks)

    post_in_turn(edit one, edit @ready, tasks, policy, now)
  }

  for edit one in @all {
    invariant @has_exact_runs(tasks)

    pick_in_turn(edit one, edit @ready, now)
  }

  if policy.preempt { preempt_least_urgent(edit @all, edit @ready, now) }
}

fn post_in_turn(edit one: Core, edit ready: Unshared, tasks: [Task], policy: Policy, now: Ticks) {
  proved require one.is_ready_for(policy, now)
  claim loses_no_task([one], ready.queue, [old one], old ready.queue)
  claim every task, details in tasks {
    loses_no_tick([one], ready.queue, [old one], old ready.queue, task, details.run)
  }

  with Ready = edit ready { one.post_due_tasks(tasks, policy, now) }
}

fn pick_in_turn(edit one: Core, edit ready: Unshared, now: Ticks) {
  proved require one.has_not_picked(now)
  claim loses_no_task([one], ready.queue, [old one], old ready.queue)
  claim every task: Size, run: Span {
    loses_no_tick([one], ready.queue, [old one], old ready.queue, task, run)
  }

  claim passed_none_over(one, now, ready.queue)

  // The queue only shrinks, so a later core's pick can't undo that.
  claim every priority: Priority {
    ready.queue.lists[priority].size <= (old ready).queue.lists[priority].size
  }

  with Ready = edit ready { one.pick_if_free(now) }
}

// Once the least urgent running task has nothing to give way to, neither has any other. Among
// equals, `find_min_by` finds the lowest-numbered core.
fn preempt_least_urgent(edit all: List<Core>, edit ready: Unshared, now: Ticks) {
  proved require every one in all { passed_none_over(one, now, ready.queue) }
  claim every one in all { passed_none_over(one, now, ready.queue) }
  claim every one in all { ready.queue.has_none_above(one.urgency()) }
  claim all.size == (old all).size
  claim every number, one in all { gave_way_at_most_once(one, (old all)[number], now) }
  claim loses_no_task(all, ready.queue, old all, old ready.queue)
  claim every task: Size, run: Span {
    loses_no_tick(all, ready.queue, old all, old ready.queue, task, run)
  }

  while all.find_min_by(one => one.urgency()) is some(number) {
    // This is why no task is preempted in the tick of its pick: nothing that's waiting beats it.
    invariant every one in all { passed_none_over(one, now, ready.queue) }

    if not give_way_in_turn(edit all[number], edit ready, now) { return }
  }
}

// A task that was picked in this tick isn't preempted in it.
spec fn gave_way_at_most_once(one: Core, earlier: Core, now: Int) -> Bool {
  identical(one, earlier) or (earlier.has_not_picked(now) and traded_up(one, earlier, now))
}

// The core gave way to a more urgent task, and did nothing else.
spec fn traded_up(one: Core, earlier: Core, now: Int) -> Bool {
  one.has_given_way(earlier, now)
    and one.urgency() > earlier.urgency()
    and one.has_same_sleepers(earlier)
}

fn give_way_in_turn(edit one: Core, edit ready: Unshared, now: Ticks) -> Bool {
  claim loses_no_task([one], ready.queue, [old one], old ready.queue)
  claim every task: Size, run: Span {
    loses_no_tick([one], ready.queue, [old one], old ready.queue, task, run)
  }

  claim result == not (old ready).queue.has_none_above((old one).urgency())
  claim if result { traded_up(one, old one, now) } else { identical(one, old one) }
  claim ready.queue.has_none_above(one.urgency())

  // Only the list of the preempted task grows.
  claim every priority: Priority {
    (result and priority == (old one).urgency())
      or ready.queue.lists[priority].size <= (old ready).queue.lists[priority].size
  }

  with Ready = edit ready { one.give_way(now) }
}

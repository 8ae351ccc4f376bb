// One simulated core, and what it does in each tick. core_terms.stet defines its claims' terms.
part core_terms

import ./bitmap { max_priority }
import ./run_queue { Entry }
import ./shared_queue { Ready }
import ./ticks { Span, Ticks }
import ./workload { Task }

// What may interrupt a running task.
pub data Policy { slice: Span? = none, preempt: Bool = false }

pub fn Policy.may_interrupt(self) -> Bool { @slice is not none or @preempt }

// A task that's on a core, and was picked in the tick `at`.
pub data Running { entry: Entry, at: Ticks } where entry.posted_at <= at

// What's left of the task's run, as it goes back to the queue if it's interrupted now.
fn Running.remainder(self, now: Ticks) -> Entry {
  Entry { ..@entry, posted_at: now, left: @entry.left - (now - @at) }
}

// Why a pick ended. It's `running` if the task still held its core when the whole run did.
pub type Ending = yielded | sliced | preempted | running

// The record of a pick that has ended. The task held the core for `ran` ticks, from the tick `at`.
pub data Pick { entry: Entry, at: Ticks, ran: Ticks, ended: Ending } where entry.posted_at <= at

pub fn Pick.waited(self) -> Ticks { @at - @entry.posted_at }

// A task that wakes at the tick `due`.
data Timer { task: Size, due: Int }

fn is_earlier(a: Timer, b: Timer) -> Bool { (a.due, a.task) < (b.due, b.task) }

pub type Core {
  pub readonly running: Running? = none,
  sleeping: Heap<Timer>,
  pub readonly picks: List<Pick> = [],
}
  // The first of the sleeping tasks is the next to wake.
  claim is_heap(@sleeping.items(), is_earlier)

// A core's tick in a race. In turns, each of the three calls that it makes has its own round.
// No other core may have begun a later tick, or a task could be picked before it was posted.
pub fn Core.step(edit self, tasks: [Task], policy: Policy, now: Ticks) {
  proved require @is_ready_for(policy, now)
  claim if succeeds { @is_ready_for(policy, now + 1) }

  // No task is lost or doubled, whatever the other cores do: the core gives up just the tasks that
  // it posts, and gains just the one that it takes from the queue.
  claim every task: Size {
    if succeeds {
      @copies_of(task) + times_posted(task) == (old self).copies_of(task) + times_removed(task)
    }
  }

  claim @has_kept_time(old self, tasks, policy, now)

  claim before Ready.post(entry) {
    is_newly_woken(entry, tasks, now) or is_newly_interrupted(entry, old @running, now)
  }

  // A core picks exactly when it's free, so it never idles without looking. A busy one looks once
  // if it may be preempted, and otherwise never.
  claim if succeeds {
    shared_queue.pick.calls.size == Int(not (old self).is_busy(policy, now))
      and shared_queue.exchange.calls.size
        == Int(policy.preempt and (old self).is_busy(policy, now))
  }

  // It doesn't pick while holding back a task that woke on it, which might be more urgent.
  claim before Ready.post(_) { shared_queue.pick never called }
  claim before Ready.post(entry) {
    shared_queue.exchange never called or is_newly_interrupted(entry, old @running, now)
  }

  // It runs and records the task that it picked, and no other.
  claim if succeeds {
    if last shared_queue.pick returned some(entry) {
      @has_started(entry, now)
    } else if last shared_queue.exchange returned some(entry) {
      @has_started(entry, now)
    } else {
      @running == if (old self).is_busy(policy, now) { old @running } else { none }
    }
  }

  claim if succeeds { @has_followed_policy(old self, policy, now) }

  @post_due_tasks(tasks, policy, now)
  if @running is none { @pick_if_free(now) } else if policy.preempt { _ = @give_way(now) }
}

// Lets the running task yield if its run is over, and posts the tasks that wake on this core. Then
// it posts the running task, if that has used up its slice.
pub fn Core.post_due_tasks(edit self, tasks: [Task], policy: Policy, now: Ticks) {
  claim @has_kept_time(old self, tasks, policy, now)
  claim @running == if (old self).is_busy(policy, now) { old @running } else { none }
  claim @has_followed_policy(old self, policy, now)
  claim shared_queue.pick never called
  claim before Ready.post(entry) {
    is_newly_woken(entry, tasks, now) or is_newly_interrupted(entry, old @running, now)
  }

  @yield_if_due(tasks, now)
  @wake_due_tasks(tasks, now)
  if policy.slice is some(slice) { @end_slice_if_due(slice, now) }
}

// If the core has no task, it starts the most urgent one that's waiting.
pub fn Core.pick_if_free(edit self, now: Ticks) {
  claim Ready.post never called
  claim @picks == old @picks
  claim @has_same_sleepers(old self)
  claim if succeeds { shared_queue.pick.calls.size == Int(old @running is none) }
  claim if succeeds {
    if last shared_queue.pick returned some(entry) {
      @has_started(entry, now)
    } else {
      @running == old @running
    }
  }

  if @running is none and shared_queue.pick() is some(entry) {
    @running = Running { entry, at: now }
  }
}

// Swaps the running task for a more urgent one, if any is waiting. Returns whether it did.
pub fn Core.give_way(edit self, now: Ticks) -> Bool {
  current = @running else return false
  entry = shared_queue.exchange(current.remainder(now)) else return false
  @stop(current, :preempted, now)
  @running = Running { entry, at: now }
  true
}

// This runs on every core in every tick, and mostly does nothing, so the call would be most of its
// cost.
inline fn Core.yield_if_due(edit self, tasks: [Task], now: Ticks) {
  claim every task: Size { @copies_of(task) == (old self).copies_of(task) }

  if @running is some(current) and now - current.at >= current.entry.left {
    task = current.entry.task
    @sleeping.push(Timer { task, due: now + tasks[task].sleep }, is_earlier)
    @stop(current, :yielded, now)
  }
}

fn Core.wake_due_tasks(edit self, tasks: [Task], now: Ticks) {
  claim every task: Size {
    if succeeds {
      @copies_of(task) + times_posted(task) == (old self).copies_of(task)
    }
  }

  claim every timer in @sleeping.items() { timer.due > now }
  claim every timer: Timer {
    if timer.due > now {
      @sleeping.items().count_of(timer) == (old @sleeping).items().count_of(timer)
    }
  }

  while @sleeping.peek() is some(Timer { task, due }) and due <= now {
    Ready.post(Entry {
      task,
      priority: tasks[task].priority,
      posted_at: now,
      left: tasks[task].run,
    })

    @sleeping.pop(is_earlier)
  }
}

fn Core.end_slice_if_due(edit self, slice: Span, now: Ticks) {
  if @running is some(current) and now - current.at >= slice {
    Ready.post(current.remainder(now))
    @stop(current, :sliced, now)
  }
}

fn Core.stop(edit self, current: Running, ended: Ending, now: Ticks) {
  @picks.push(Pick { entry: current.entry, at: current.at, ran: now - current.at, ended })
  @running = none
}

// An idle core has no task to give up, so it ranks above every priority.
const idle_urgency = max_priority + 1

pub fn Core.urgency(self) -> Int { @running?.entry.priority else idle_urgency }

// The tasks are dealt out to the cores like cards, and all of them wake at tick 0.
pub fn Core.new(number: Size, core_count: Size, task_count: Size) -> Core {
  require number < core_count
  claim every task: Size {
    result.copies_of(task) == Int(task < task_count and task % core_count == number)
  }

  claim result.running is none and result.picks.is_empty()
  claim every timer in result.sleeping.items() { timer.due == 0 }

  var sleeping = Heap<Timer>()
  for task in number..task_count by core_count {
    invariant task % core_count == number
    invariant every other: Size {
      sleeping.items().count(timer => timer.task == other)
        == Int(other < task and other % core_count == number)
    }

    // The tasks that the loop steps over belong to other cores.
    prove every other in task + 1..task + core_count { other % core_count != number }

    sleeping.push(Timer { task, due: 0 }, is_earlier)
  }

  Core { sleeping }
}

// All of the core's picks, in a run that lasted for this many ticks.
pub fn Core.finish(take self, ticks: Ticks) -> List<Pick> {
  // No pick is left out, not even the one that's still running.
  claim if old @running is some(current) {
    result.last() is some(record)
      and result == old @picks + [record]
      and record.records(current, :running, ticks)
  } else {
    result == old @picks
  }

  claim every policy: Policy {
    if (old self).is_ready_for(policy, ticks) {
      every pick in result { pick.keeps_to(policy) }
    }
  }

  if @running is some(current) { @stop(current, :running, ticks) }
  @picks
}

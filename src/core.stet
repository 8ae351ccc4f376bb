// One simulated core, and what it does in each tick.
import ./run_queue { Entry, Span, Ticks }
import ./shared_queue { Ready }
import ./workload { Task }

// What may interrupt a running task.
pub data Policy { slice: Span? = none, preempt: Bool = false }

pub fn Policy.may_interrupt(self) -> Bool { @slice is not none or @preempt }

// A task that's on a core, and was picked in the tick `at`.
pub data Running { entry: Entry, at: Ticks } where entry.posted_at <= at

// Why a pick ended. It's `running` if the task still held its core when the whole run did.
pub type Ending = yielded | sliced | preempted | running

// The record of a pick that has ended. The task held the core for `ran` ticks, from the tick `at`.
pub data Pick { entry: Entry, at: Ticks, ran: Ticks, ended: Ending } where entry.posted_at <= at

pub fn Pick.waited(self) -> Ticks { @at - @entry.posted_at }

// The task ran for no more than a slice or what was left of its run, and left its core for the
// reason given. So it yields when the last of its run is used, and not before.
pub spec fn Pick.keeps_to(self, policy: Policy) -> Bool {
  1 <= @ran <= @entry.left
    and (if policy.slice is some(slice) { @ran <= slice } else { true })
    and match @ended {
      :yielded => @ran == @entry.left
      :sliced => @ran < @entry.left and policy.slice is some(slice) and @ran == slice
      :preempted => @ran < @entry.left and policy.preempt
      :running => true
    }
}

// What's left of the task's run, as it goes back to the queue if it's interrupted now.
fn Running.remainder(self, now: Ticks) -> Entry {
  Entry { ..@entry, posted_at: now, left: @entry.left - (now - @at) }
}

// A task that wakes at the tick `due`.
data Timer { task: Size, due: Int }

fn is_earlier(a: Timer, b: Timer) -> Bool { (a.due, a.task) < (b.due, b.task) }

pub type Core {
  pub readonly running: Running? = none,
  sleeping: Heap<Timer>,
  pub readonly picks: List<Pick> = [],
}
  // The first of the sleeping tasks is the next to wake.
  claim is_heap(@sleeping.items(), is_earlier)

// How many times the core has this task, running or asleep.
pub spec fn Core.copies_of(self, task: Int) -> Int {
  Int(@running is some(current) and current.entry.task == task)
    + @sleeping.items().count(timer => timer.task == task)
}

// The ticks for which the task has run here, less a whole run for each time that it yielded here,
// and less what it had had of its run when it was picked, if it's running here.
pub spec fn Core.balance_of(self, task: Int, run: Int) -> Int {
  @picks.sum(pick => pick.balance_of(task, run))
    - if @running is some(current) { current.entry.progress_of(task, run) } else { 0 }
}

spec fn Pick.balance_of(self, task: Int, run: Int) -> Int {
  if @entry.task != task { 0 } else if @ended == :yielded { @ran - run } else { @ran }
}

// The priority of the running task. An idle core ranks above them all, as it has none to give up.
pub fn Core.urgency(self) -> Int { @running?.entry.priority else 256 }

// The core is as its step in the tick before left it: it has yet to pick in this tick, and no task
// of its own has overrun.
pub spec fn Core.is_ready_for(self, policy: Policy, now: Int) -> Bool {
  @has_not_picked(now)
    and (@running is none or @is_busy(policy, now - 1))
    and every pick in @picks { pick.keeps_to(policy) and pick.ended != :running }
}

pub spec fn Core.has_not_picked(self, now: Int) -> Bool {
  if @running is some(current) { current.at < now } else { true }
}

// The core has a task, and neither its run nor its slice is up.
spec fn Core.is_busy(self, policy: Policy, now: Int) -> Bool {
  @running is some(current)
    and now < current.at + current.entry.left
    and if policy.slice is some(slice) { now < current.at + slice } else { true }
}

spec fn Core.starts_sleep(self, timer: Timer, tasks: [Task], now: Int) -> Bool {
  @running is some(current)
    and current.at + current.entry.left <= now
    and timer.task == current.entry.task
    and tasks.get(timer.task) is some(details)
    and timer.due == now + details.sleep
}

// No task is left asleep, or running, once its time is up. A task that has yielded since `earlier`
// sleeps for as long as it asks, and no task has woken early.
pub spec fn Core.has_kept_time(
  self,
  earlier: Core,
  tasks: [Task],
  policy: Policy,
  now: Int,
) -> Bool {
  (every timer in @sleeping.items() { timer.due > now })
    and (@running is none or @is_busy(policy, now))
    and every timer: Timer {
      if timer.due > now {
        @sleeping.items().count_of(timer)
          == earlier.sleeping.items().count_of(timer) + Int(earlier.starts_sleep(timer, tasks, now))
      }
    }
}

// Since `earlier`, a free core has started one task or is idle. A busy one has kept its task,
// unless it may be preempted and has started a more urgent one.
pub spec fn Core.has_picked_only_if_free(self, earlier: Core, policy: Policy, now: Int) -> Bool {
  if earlier.is_busy(policy, now) {
    @running == earlier.running
      or (policy.preempt
        and @running is some(current)
        and current.at == now
        and @urgency() > earlier.urgency())
  } else {
    @running is none or (@running is some(current) and current.at == now)
  }
}

// The task that was running at `earlier` was preempted by a more urgent one, and no sleeper moved.
pub spec fn Core.has_given_way(self, earlier: Core, now: Int) -> Bool {
  earlier.running is some(current)
    and @has_stopped(current, :preempted, earlier, now)
    and @running is some(next)
    and next.at == now
    and next.entry.priority > current.entry.priority
    and @sleeping.items() == earlier.sleeping.items()
}

spec fn Core.has_started(self, entry: Entry, now: Int) -> Bool {
  @running is some(current) and current.entry == entry and current.at == now
}

// If the task that was running at `earlier` has left the core, its pick is recorded, with how long
// it ran and why it left. Nothing else is.
pub spec fn Core.has_recorded(self, earlier: Core, policy: Policy, now: Int) -> Bool {
  if earlier.running is some(current) and not earlier.is_busy(policy, now) {
    @has_stopped(
      current,
      if now < current.at + current.entry.left { :sliced } else { :yielded },
      earlier,
      now,
    )
  } else if earlier.running is some(current) and @running != earlier.running {
    policy.preempt and @has_stopped(current, :preempted, earlier, now)
  } else {
    @picks == earlier.picks
  }
}

spec fn Core.has_stopped(self, current: Running, ended: Ending, earlier: Core, now: Int) -> Bool {
  @picks.last() is some(record)
    and @picks == earlier.picks + [record]
    and record.records(current, ended, now)
}

spec fn Pick.records(self, current: Running, ended: Ending, now: Int) -> Bool {
  @entry == current.entry and @at == current.at and @ran == now - current.at and @ended == ended
}

// The task is posted at its own priority with its whole run ahead, and its wait starts now.
spec fn is_newly_woken(entry: Entry, tasks: [Task], now: Int) -> Bool {
  tasks.get(entry.task) is some(details)
    and entry.priority == details.priority
    and entry.left == details.run
    and entry.posted_at == now
}

// The entry is for the task that this core was running, with just the part of its run that it
// hasn't had. Its new wait starts now.
spec fn Core.is_interrupted(self, entry: Entry, now: Int) -> Bool {
  @running is some(current)
    and entry.task == current.entry.task
    and entry.priority == current.entry.priority
    and entry.left + (now - current.at) == current.entry.left
    and entry.posted_at == now
}

spec fn times_posted(task: Int) -> Int {
  Ready.post.calls.count(call => call.args.entry.task == task)
}

spec fn times_removed(task: Int) -> Int {
  Ready.remove_first.calls.count(call => call.result is some(entry) and entry.task == task)
}

// The tasks are dealt out to the cores like cards, and all of them wake at tick 0.
pub fn Core.new(number: Size, core_count: Size, task_count: Size) -> Core {
  require number < core_count
  claim every task: Size {
    result.copies_of(task) == Int(task < task_count and task % core_count == number)
  }

  claim result.running is none and result.picks.is_empty()
  claim every timer in result.sleeping.items() { timer.due == 0 }

  var sleeping = Heap<Timer>()
  for task in number..task_count by core_count {
    invariant task % core_count == number
    invariant every other: Size {
      sleeping.items().count(timer => timer.task == other)
        == Int(other < task and other % core_count == number)
    }

    // The tasks that the loop steps over belong to other cores.
    prove every other in task + 1..task + core_count { other % core_count != number }

    sleeping.push(Timer { task, due: 0 }, is_earlier)
  }

  Core { sleeping }
}

// A core's tick in a race. In turns, its three parts are called in separate rounds.
// No other core may have begun a later tick, or a task could be picked before it was posted.
pub fn Core.step(edit self, tasks: [Task], policy: Policy, now: Ticks) {
  proved require @is_ready_for(policy, now)
  claim if succeeds { @is_ready_for(policy, now + 1) }

  // No task is lost or doubled, whatever the other cores do: the core gives up just the tasks that
  // it posts, and gains just the one that it takes from the queue.
  claim every task: Size {
    if succeeds {
      @copies_of(task) + times_posted(task) == (old self).copies_of(task) + times_removed(task)
    }
  }

  claim @has_kept_time(old self, tasks, policy, now)

  claim before Ready.post(entry) {
    is_newly_woken(entry, tasks, now) or (old self).is_interrupted(entry, now)
  }

  // A core picks exactly when it's free, so it never idles without looking. A busy one looks once
  // if it may be preempted, and otherwise never.
  claim if succeeds {
    shared_queue.pick.calls.size == Int(not (old self).is_busy(policy, now))
      and shared_queue.exchange.calls.size
        == Int(policy.preempt and (old self).is_busy(policy, now))
  }

  // It doesn't pick while holding back a task that woke on it, which might be more urgent.
  claim before Ready.post(_) { shared_queue.pick never called }
  claim before Ready.post(entry) {
    shared_queue.exchange never called or (old self).is_interrupted(entry, now)
  }

  // It runs and records the task that it picked, and no other.
  claim if succeeds {
    if last shared_queue.pick returned some(entry) {
      @has_started(entry, now)
    } else if last shared_queue.exchange returned some(entry) {
      @has_started(entry, now)
    } else {
      @running == if (old self).is_busy(policy, now) { old @running } else { none }
    }
  }

  claim if succeeds { @has_recorded(old self, policy, now) }

  @post_due_tasks(tasks, policy, now)
  if @running is none { @pick_if_free(now) } else if policy.preempt { _ = @give_way(now) }
}

// The first part of a step.
pub fn Core.post_due_tasks(edit self, tasks: [Task], policy: Policy, now: Ticks) {
  claim @has_kept_time(old self, tasks, policy, now)
  claim @running == if (old self).is_busy(policy, now) { old @running } else { none }
  claim @has_recorded(old self, policy, now)
  claim shared_queue.pick never called
  claim before Ready.post(entry) {
    is_newly_woken(entry, tasks, now) or (old self).is_interrupted(entry, now)
  }

  @yield_if_due(tasks, now)
  @wake_due_tasks(tasks, now)
  if policy.slice is some(slice) { @end_slice_if_due(slice, now) }
}

// The second part of a step.
pub fn Core.pick_if_free(edit self, now: Ticks) {
  claim Ready.post never called
  claim @picks == old @picks
  claim @sleeping.items() == (old @sleeping).items()
  claim if succeeds { shared_queue.pick.calls.size == Int(old @running is none) }
  claim if succeeds {
    if last shared_queue.pick returned some(entry) {
      @has_started(entry, now)
    } else {
      @running == old @running
    }
  }

  if @running is none and shared_queue.pick() is some(entry) {
    @running = Running { entry, at: now }
  }
}

// The third part of a step. Returns whether the running task gave way to a more urgent one.
pub fn Core.give_way(edit self, now: Ticks) -> Bool {
  current = @running else return false
  entry = shared_queue.exchange(current.remainder(now)) else return false
  @stop(current, :preempted, now)
  @running = Running { entry, at: now }
  true
}

// All of the core's picks, in a run that lasted for this many ticks.
pub fn Core.finish(take self, ticks: Ticks) -> List<Pick> {
  // No pick is left out, not even the one that's still running.
  claim if old @running is some(current) {
    result.last() is some(record)
      and result == old @picks + [record]
      and record.records(current, :running, ticks)
  } else {
    result == old @picks
  }

  claim every policy: Policy {
    if (old self).is_ready_for(policy, ticks) {
      every pick in result { pick.keeps_to(policy) }
    }
  }

  if @running is some(current) { @stop(current, :running, ticks) }
  @picks
}

fn Core.stop(edit self, current: Running, ended: Ending, now: Ticks) {
  @picks.push(Pick { entry: current.entry, at: current.at, ran: now - current.at, ended })
  @running = none
}

// This runs on every core in every tick, and mostly does nothing, so the call would be most of its
// cost.
inline fn Core.yield_if_due(edit self, tasks: [Task], now: Ticks) {
  claim every task: Size { @copies_of(task) == (old self).copies_of(task) }

  if @running is some(current) and now - current.at >= current.entry.left {
    task = current.entry.task
    @sleeping.push(Timer { task, due: now + tasks[task].sleep }, is_earlier)
    @stop(current, :yielded, now)
  }
}

fn Core.end_slice_if_due(edit self, slice: Span, now: Ticks) {
  if @running is some(current) and now - current.at >= slice {
    Ready.post(current.remainder(now))
    @stop(current, :sliced, now)
  }
}

fn Core.wake_due_tasks(edit self, tasks: [Task], now: Ticks) {
  claim every task: Size {
    if succeeds {
      @copies_of(task) + times_posted(task) == (old self).copies_of(task)
    }
  }

  claim every timer in @sleeping.items() { timer.due > now }
  claim every timer: Timer {
    if timer.due > now {
      @sleeping.items().count_of(timer) == (old @sleeping).items().count_of(timer)
    }
  }

  while @sleeping.peek() is some(Timer { task, due }) and due <= now {
    Ready.post(Entry {
      task,
      priority: tasks[task].priority,
      posted_at: now,
      left: tasks[task].run,
    })

    @sleeping.pop(is_earlier)
  }
}

// One simulated core, and what it does in each tick.
import ./run_queue { Entry, Ticks }
import ./shared_queue { Ready }
import ./workload { Task }

pub data Pick { entry: Entry, at: Ticks } where entry.posted_at <= at

pub fn Pick.waited(self) -> Ticks { @at - @entry.posted_at }

// A task that yields or wakes at the tick `due`.
data Timer { task: Size, due: Int }

fn is_earlier(a: Timer, b: Timer) -> Bool { (a.due, a.task) < (b.due, b.task) }

pub type Core { running: Timer? = none, sleeping: Heap<Timer>, pub readonly picks: List<Pick> = [] }
  // The first of the sleeping tasks is the next to wake.
  claim is_heap(@sleeping.items(), is_earlier)

// How many times the core has this task, running or asleep.
pub spec fn Core.copies_of(self, task: Int) -> Int {
  Int(@running is some(timer) and timer.task == task)
    + @sleeping.items().count(timer => timer.task == task)
}

pub spec fn Core.is_idle(self) -> Bool { @running is none }

spec fn Core.is_busy(self, now: Int) -> Bool { @running is some(timer) and now < timer.due }

spec fn Core.starts_sleep(self, timer: Timer, tasks: [Task], now: Int) -> Bool {
  @running is some(Timer { task, due })
    and due <= now
    and timer.task == task
    and tasks.get(task) is some(details)
    and timer.due == now + details.sleep
}

// No task is left asleep, or running, once its time is up. A task that has yielded since `earlier`
// sleeps for as long as it asks, and no task has woken early.
pub spec fn Core.has_kept_time(self, earlier: Core, tasks: [Task], now: Int) -> Bool {
  (every timer in @sleeping.items() { timer.due > now })
    and (@running is none or @is_busy(now))
    and every timer: Timer {
      if timer.due > now {
        @sleeping.items().count_of(timer)
          == earlier.sleeping.items().count_of(timer) + Int(earlier.starts_sleep(timer, tasks, now))
      }
    }
}

// Since `earlier`, a busy core has kept its task, and a free one has started one task or is idle.
pub spec fn Core.has_picked_only_if_free(self, earlier: Core, tasks: [Task], now: Int) -> Bool {
  if earlier.is_busy(now) {
    @running == earlier.running and @picks == earlier.picks
  } else if @running is none {
    @picks == earlier.picks
  } else {
    @picks.last() is some(pick) and @has_started(pick.entry, earlier, tasks, now)
  }
}

// The core runs this task for as long as it asks, and has recorded just that pick since `earlier`.
spec fn Core.has_started(self, entry: Entry, earlier: Core, tasks: [Task], now: Int) -> Bool {
  @running is some(timer)
    and timer.task == entry.task
    and tasks.get(entry.task) is some(details)
    and timer.due == now + details.run
    and @picks.last() is some(pick)
    and pick.entry == entry
    and pick.at == now
    and @picks == earlier.picks + [pick]
}

spec fn times_posted(task: Int) -> Int {
  Ready.post.calls.count(call => call.args.entry.task == task)
}

spec fn times_removed(task: Int) -> Int {
  Ready.remove_first.calls.count(call => call.result is some(entry) and entry.task == task)
}

// The tasks are dealt out to the cores like cards, and all of them wake at tick 0.
pub fn Core.new(number: Size, core_count: Size, task_count: Size) -> Core {
  require number < core_count
  claim every task: Size {
    result.copies_of(task) == Int(task < task_count and task % core_count == number)
  }

  claim result.running is none and result.picks.is_empty()
  claim every timer in result.sleeping.items() { timer.due == 0 }

  var sleeping = Heap<Timer>()
  for task in number..task_count by core_count {
    invariant task % core_count == number
    invariant every other: Size {
      sleeping.items().count(timer => timer.task == other)
        == Int(other < task and other % core_count == number)
    }

    // The tasks that the loop steps over belong to other cores.
    prove every other in task + 1..task + core_count { other % core_count != number }

    sleeping.push(Timer { task, due: 0 }, is_earlier)
  }

  Core { sleeping }
}

// A core's tick in a race. In turns, its two halves are called in separate rounds.
// No other core may have begun a later tick, or a task could be picked before it was posted.
pub fn Core.step(edit self, tasks: [Task], now: Ticks) {
  // No task is lost or doubled, whatever the other cores do: the core gives up just the tasks that
  // it posts, and gains just the one that it takes from the queue.
  claim every task: Size {
    if succeeds {
      @copies_of(task) + times_posted(task) == (old self).copies_of(task) + times_removed(task)
    }
  }

  claim @has_kept_time(old self, tasks, now)

  // A task is posted at its own priority, and its wait starts now.
  claim before Ready.post(entry) {
    entry.posted_at == now and tasks.get(entry.task)?.priority == entry.priority
  }

  // A core picks exactly when it's free, so it never preempts a task or idles without looking.
  claim if succeeds {
    shared_queue.pick.calls.size == Int(not (old self).is_busy(now))
  }

  // It doesn't pick while holding back a task that woke on it, which might be more urgent.
  claim before Ready.post(_) { shared_queue.pick never called }

  // It runs and records the task that it picked, and no other.
  claim if succeeds {
    if last shared_queue.pick returned some(entry) {
      @has_started(entry, old self, tasks, now)
    } else {
      @running == (if (old self).is_busy(now) { old @running } else { none })
        and @picks == old @picks
    }
  }

  @post_due_tasks(tasks, now)
  @pick_if_free(tasks, now)
}

// The first half of a step.
pub fn Core.post_due_tasks(edit self, tasks: [Task], now: Ticks) {
  claim @has_kept_time(old self, tasks, now)
  claim @running == if (old self).is_busy(now) { old @running } else { none }
  claim @picks == old @picks
  claim shared_queue.pick never called
  claim before Ready.post(entry) {
    entry.posted_at == now and tasks.get(entry.task)?.priority == entry.priority
  }

  @yield_if_due(tasks, now)
  @wake_due_tasks(tasks, now)
}

// The second half of a step.
pub fn Core.pick_if_free(edit self, tasks: [Task], now: Ticks) {
  claim Ready.post never called
  claim @sleeping.items() == (old @sleeping).items()
  claim if succeeds { shared_queue.pick.calls.size == Int(old @running is none) }
  claim if succeeds {
    if last shared_queue.pick returned some(entry) {
      @has_started(entry, old self, tasks, now)
    } else {
      @running == old @running and @picks == old @picks
    }
  }

  if @running is none and shared_queue.pick() is some(entry) {
    @running = Timer { task: entry.task, due: now + tasks[entry.task].run }
    @picks.push(Pick { entry, at: now })
  }
}

fn Core.yield_if_due(edit self, tasks: [Task], now: Ticks) {
  claim every task: Size { @copies_of(task) == (old self).copies_of(task) }

  if @running is some(Timer { task, due }) and due <= now {
    @sleeping.push(Timer { task, due: now + tasks[task].sleep }, is_earlier)
    @running = none
  }
}

fn Core.wake_due_tasks(edit self, tasks: [Task], now: Ticks) {
  claim every task: Size {
    if succeeds {
      @copies_of(task) + times_posted(task) == (old self).copies_of(task)
    }
  }

  claim every timer in @sleeping.items() { timer.due > now }
  claim every timer: Timer {
    if timer.due > now {
      @sleeping.items().count_of(timer) == (old @sleeping).items().count_of(timer)
    }
  }

  while @sleeping.peek() is some(Timer { task, due }) and due <= now {
    Ready.post(Entry { task, priority: tasks[task].priority, posted_at: now })
    @sleeping.pop(is_earlier)
  }
}

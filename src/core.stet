// One simulated core, and what it does in each tick.
import ./run_queue { Entry, Ticks }
import ./shared_queue { Ready }
import ./workload { Task }

pub data Pick { entry: Entry, at: Ticks } where entry.posted_at <= at

pub fn Pick.waited(self) -> Ticks { @at - @entry.posted_at }

// A task that yields or wakes at the tick `due`.
data Timer { task: Size, due: Int }

fn is_earlier(a: Timer, b: Timer) -> Bool { (a.due, a.task) < (b.due, b.task) }

pub type Core { running: Timer? = none, sleeping: Heap<Timer>, pub readonly picks: List<Pick> = [] }

// The tasks are dealt out to the cores like cards, and all of them wake at tick 0.
pub fn Core.new(number: Size, core_count: Size, task_count: Size) -> Core {
  require number < core_count

  var sleeping = Heap<Timer>()
  for task in number..task_count by core_count { sleeping.push(Timer { task, due: 0 }, is_earlier) }
  Core { sleeping }
}

// No other core may have begun a later tick, or a task could be picked before it was posted.
pub fn Core.step(edit self, tasks: [Task], now: Ticks) {
  @yield_if_due(tasks, now)
  @wake_due_tasks(tasks, now)
  if @running is none and shared_queue.pick() is some(entry) {
    @running = Timer { task: entry.task, due: now + tasks[entry.task].run }
    @picks.push(Pick { entry, at: now })
  }
}

fn Core.yield_if_due(edit self, tasks: [Task], now: Ticks) {
  if @running is some(Timer { task, due }) and due <= now {
    @sleeping.push(Timer { task, due: now + tasks[task].sleep }, is_earlier)
    @running = none
  }
}

fn Core.wake_due_tasks(edit self, tasks: [Task], now: Ticks) {
  while @sleeping.peek() is some(Timer { task, due }) and due <= now {
    Ready.post(Entry { task, priority: tasks[task].priority, posted_at: now })
    @sleeping.pop(is_earlier)
  }
}

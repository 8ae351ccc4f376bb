// The terms that the claims about a core use. None of this runs.
part of core

// The task ran for no more than a slice or what was left of its run, and left its core for the
// reason given. So it yields when the last of its run is used, and not before.
pub spec fn Pick.keeps_to(self, policy: Policy) -> Bool {
  1 <= @ran <= @entry.left
    and (if policy.slice is some(slice) { @ran <= slice } else { true })
    and match @ended {
      :yielded => @ran == @entry.left
      :sliced => @ran < @entry.left and policy.slice is some(slice) and @ran == slice
      :preempted => @ran < @entry.left and policy.preempt
      :running => true
    }
}

// How many times the core has this task, running or asleep.
pub spec fn Core.copies_of(self, task: Int) -> Int {
  Int(@running is some(current) and current.entry.task == task)
    + @sleeping.items().count(timer => timer.task == task)
}

// The core is as its step in the tick before left it: it has yet to pick in this tick, and no task
// of its own has overrun.
pub spec fn Core.is_ready_for(self, policy: Policy, now: Int) -> Bool {
  @has_not_picked(now)
    and (@running is none or @is_busy(policy, now - 1))
    and every pick in @picks { pick.keeps_to(policy) and pick.ended != :running }
}

pub spec fn Core.has_not_picked(self, now: Int) -> Bool {
  if @running is some(current) { current.at < now } else { true }
}

// The core has a task, and neither its run nor its slice is up.
spec fn Core.is_busy(self, policy: Policy, now: Int) -> Bool {
  @running is some(current)
    and now < current.at + current.entry.left
    and if policy.slice is some(slice) { now < current.at + slice } else { true }
}

spec fn Core.starts_sleep(self, timer: Timer, tasks: [Task], now: Int) -> Bool {
  @running is some(current)
    and current.at + current.entry.left <= now
    and timer.task == current.entry.task
    and tasks.get(timer.task) is some(details)
    and timer.due == now + details.sleep
}

// No task is left asleep, or running, once its time is up. A task that has yielded since `earlier`
// sleeps for as long as it asks, and no task has woken early.
pub spec fn Core.has_kept_time(
  self,
  earlier: Core,
  tasks: [Task],
  policy: Policy,
  now: Int,
) -> Bool {
  (every timer in @sleeping.items() { timer.due > now })
    and (@running is none or @is_busy(policy, now))
    and every timer: Timer {
      if timer.due > now {
        @sleeping.items().count_of(timer)
          == earlier.sleeping.items().count_of(timer) + Int(earlier.starts_sleep(timer, tasks, now))
      }
    }
}

// What has become of the core's task since `earlier`, and of its record of picks. A busy core keeps
// its task unless that's preempted. Any other ends its pick, if it had one, and may begin another.
pub spec fn Core.has_followed_policy(self, earlier: Core, policy: Policy, now: Int) -> Bool {
  if not earlier.is_busy(policy, now) {
    @has_ended_due_pick(earlier, now) and (@running is none or @has_just_picked(now))
  } else if @running == earlier.running {
    @picks == earlier.picks
  } else {
    policy.preempt and @has_given_way(earlier, now)
  }
}

// The task that was running at `earlier` was preempted, and the core picked another.
pub spec fn Core.has_given_way(self, earlier: Core, now: Int) -> Bool {
  earlier.running is some(current)
    and @has_stopped(current, :preempted, earlier, now)
    and @has_just_picked(now)
}

// The task that was running at `earlier`, if any, has yielded, or was sliced if it had some of its
// run left.
spec fn Core.has_ended_due_pick(self, earlier: Core, now: Int) -> Bool {
  current = earlier.running else return @picks == earlier.picks
  ended: Ending = if now < current.at + current.entry.left { :sliced } else { :yielded }
  @has_stopped(current, ended, earlier, now)
}

spec fn Core.has_just_picked(self, now: Int) -> Bool {
  @running is some(current) and current.at == now
}

spec fn Core.has_started(self, entry: Entry, now: Int) -> Bool {
  @running is some(current) and current.entry == entry and current.at == now
}

pub spec fn Core.has_same_sleepers(self, earlier: Core) -> Bool {
  @sleeping.items() == earlier.sleeping.items()
}

// This task's pick has been recorded since `earlier`, and no other has.
spec fn Core.has_stopped(self, current: Running, ended: Ending, earlier: Core, now: Int) -> Bool {
  @picks.last() is some(record)
    and @picks == earlier.picks + [record]
    and record.records(current, ended, now)
}

spec fn Pick.records(self, current: Running, ended: Ending, now: Int) -> Bool {
  @entry == current.entry and @at == current.at and @ran == now - current.at and @ended == ended
}

// The task is posted at its own priority with its whole run ahead, and its wait starts now.
spec fn is_newly_woken(entry: Entry, tasks: [Task], now: Int) -> Bool {
  tasks.get(entry.task) is some(details)
    and entry.priority == details.priority
    and entry.left == details.run
    and entry.posted_at == now
}

// The entry is for the task that was running, with just the part of its run that it hasn't had. Its
// new wait starts now.
spec fn is_newly_interrupted(entry: Entry, running: Running?, now: Int) -> Bool {
  running is some(current)
    and entry.task == current.entry.task
    and entry.priority == current.entry.priority
    and entry.left + (now - current.at) == current.entry.left
    and entry.posted_at == now
}

spec fn times_posted(task: Int) -> Int {
  Ready.post.calls.count(call => call.args.entry.task == task)
}

spec fn times_removed(task: Int) -> Int {
  Ready.remove_first.calls.count(call => call.result is some(entry) and entry.task == task)
}

// The terms that the claims about a core use. None of this runs.
part of core

// The task ran for no more than a slice or what was left of its run, and left its core for the
// reason given. So it yields when the last of its run is used, and not before.
pub spec fn Pick.keeps_to(self, policy: Policy) -> Bool {
  1 <= @ran <= @entry.left
    and (if policy.slice is some(slice) { @ran <= slice } else { true })
    and match @ended {
      :yielded => @ran == @entry.left
      :sliced => @ran < @entry.left and policy.slice is some(slice) and @ran == slice
      :preempted => @ran < @entry.left and policy.preempt
      :running => true
    }
}

// How many times the core has this task, running or asleep.
pub spec fn Core.copies_of(self, task: Int) -> Int {
  Int(@running is some(current) and current.entry.task == task)
    + @sleeping.items().count(timer => timer.task == task)
}

// The ticks for which the task has run here, less a whole run for each time that it yielded here,
// and less what it had had of its run when it was picked, if it's running here.
pub spec fn Core.balance_of(self, task: Int, run: Int) -> Int {
  @picks.sum(pick => pick.balance_of(task, run))
    - if @running is some(current) { current.entry.progress_of(task, run) } else { 0 }
}

spec fn Pick.balance_of(self, task: Int, run: Int) -> Int {
  if @entry.task != task { 0 } else if @ended == :yielded { @ran - run } else { @ran }
}

// The core is as its step in the tick before left it: it has yet to pick in this tick, and no task
// of its own has overrun.
pub spec fn Core.is_ready_for(self, policy: Policy, now: Int) -> Bool {
  @has_not_picked(now)
    and (@running is none or @is_busy(policy, now - 1))
    and every pick in @picks { pick.keeps_to(policy) and pick.ended != :running }
}

pub spec fn Core.has_not_picked(self, now: Int) -> Bool {
  if @running is some(current) { current.at < now } else { true }
}

// The core has a task, and neither its run nor its slice is up.
spec fn Core.is_busy(self, policy: Policy, now: Int) -> Bool {
  @running is some(current)
    and now < current.at + current.entry.left
    and if policy.slice is some(slice) { now < current.at + slice } else { true }
}

spec fn Core.starts_sleep(self, timer: Timer, tasks: [Task], now: Int) -> Bool {
  @running is some(current)
    and current.at + current.entry.left <= now
    and timer.task == current.entry.task
    and tasks.get(timer.task) is some(details)
    and timer.due == now + details.sleep
}

// No task is left asleep, or running, once its time is up. A task that has yielded since `earlier`
// sleeps for as long as it asks, and no task has woken early.
pub spec fn Core.has_kept_time(
  self,
  earlier: Core,
  tasks: [Task],
  policy: Policy,
  now: Int,
) -> Bool {
  (every timer in @sleeping.items() { timer.due > now })
    and (@running is none or @is_busy(policy, now))
    and every timer: Timer {
      if timer.due > now {
        @sleeping.items().count_of(timer)
          == earlier.sleeping.items().count_of(timer) + Int(earlier.starts_sleep(timer, tasks, now))
      }
    }
}

// Since `earlier`, a free core has started one task or is idle. A busy one has kept its task,
// unless it may be preempted and has started a more urgent one.
pub spec fn Core.has_picked_only_if_free(self, earlier: Core, policy: Policy, now: Int) -> Bool {
  if earlier.is_busy(policy, now) {
    @running == earlier.running
      or (policy.preempt
        and @running is some(current)
        and current.at == now
        and @urgency() > earlier.urgency())
  } else {
    @running is none or (@running is some(current) and current.at == now)
  }
}

// The task that was running at `earlier` was preempted by a more urgent one, and no sleeper moved.
pub spec fn Core.has_given_way(self, earlier: Core, now: Int) -> Bool {
  earlier.running is some(current)
    and @has_stopped(current, :preempted, earlier, now)
    and @running is some(next)
    and next.at == now
    and next.entry.priority > current.entry.priority
    and @sleeping.items() == earlier.sleeping.items()
}

spec fn Core.has_started(self, entry: Entry, now: Int) -> Bool {
  @running is some(current) and current.entry == entry and current.at == now
}

// If the task that was running at `earlier` has left the core, its pick is recorded, with how long
// it ran and why it left. Nothing else is.
pub spec fn Core.has_recorded(self, earlier: Core, policy: Policy, now: Int) -> Bool {
  if earlier.running is some(current) and not earlier.is_busy(policy, now) {
    @has_stopped(
      current,
      if now < current.at + current.entry.left { :sliced } else { :yielded },
      earlier,
      now,
    )
  } else if earlier.running is some(current) and @running != earlier.running {
    policy.preempt and @has_stopped(current, :preempted, earlier, now)
  } else {
    @picks == earlier.picks
  }
}

spec fn Core.has_stopped(self, current: Running, ended: Ending, earlier: Core, now: Int) -> Bool {
  @picks.last() is some(record)
    and @picks == earlier.picks + [record]
    and record.records(current, ended, now)
}

spec fn Pick.records(self, current: Running, ended: Ending, now: Int) -> Bool {
  @entry == current.entry and @at == current.at and @ran == now - current.at and @ended == ended
}

// The task is posted at its own priority with its whole run ahead, and its wait starts now.
spec fn is_newly_woken(entry: Entry, tasks: [Task], now: Int) -> Bool {
  tasks.get(entry.task) is some(details)
    and entry.priority == details.priority
    and entry.left == details.run
    and entry.posted_at == now
}

// The entry is for the task that this core was running, with just the part of its run that it
// hasn't had. Its new wait starts now.
spec fn Core.is_interrupted(self, entry: Entry, now: Int) -> Bool {
  @running is some(current)
    and entry.task == current.entry.task
    and entry.priority == current.entry.priority
    and entry.left + (now - current.at) == current.entry.left
    and entry.posted_at == now
}

spec fn times_posted(task: Int) -> Int {
  Ready.post.calls.count(call => call.args.entry.task == task)
}

spec fn times_removed(task: Int) -> Int {
  Ready.remove_first.calls.count(call => call.result is some(entry) and entry.task == task)
}

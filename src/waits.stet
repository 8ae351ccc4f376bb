// Adds up how long tasks waited in the queue.
import ./machine { Run }
import ./run_queue { Entry, Ticks }

// The waits of one task or one priority. A wait that hadn't ended when the run did counts for as
// long as it had lasted, or a task that starved would seem never to have waited.
pub data Tally {
  picked: Size = 0,
  still_waiting: Size = 0,
  over_limit: Size = 0,
  total: Int = 0,
  longest: Ticks = 0,
}

pub fn Tally.count(self) -> Int { @picked + @still_waiting }

pub fn Tally.mean(self) -> F64 {
  require @count() > 0

  F64(@total) / F64(@count())
}

type Ending = picked | still_waiting

fn Tally.add(edit self, waited: Ticks, ending: Ending, limit: Ticks) {
  match ending {
    :picked => @picked += 1
    :still_waiting => @still_waiting += 1
  }

  if waited > limit { @over_limit += 1 }
  @total += waited
  @longest = max(@longest, waited)
}

pub data Waits { by_priority: List<Tally>, by_task: List<Tally>, limit: Ticks }

fn Waits.add(edit self, entry: Entry, until: Ticks, ending: Ending) {
  waited = until - entry.posted_at
  @by_priority[entry.priority].add(waited, ending, @limit)
  @by_task[entry.task].add(waited, ending, @limit)
}

spec fn Waits.reports(self, entry: Entry, until: Int) -> Bool {
  until - entry.posted_at <= @limit
    or (entry.task < @by_task.size and @by_task[entry.task].over_limit > 0)
}

pub fn measure(run: Run, task_count: Size, limit: Ticks) -> Waits {
  // No task that waited too long is missed, whether or not it was ever picked.
  claim result.limit == limit
  claim every picks in run.picks {
    every pick in picks { result.reports(pick.entry, pick.at) }
  }

  claim every entry in run.waiting { result.reports(entry, run.ticks) }

  var waits = Waits {
    by_priority: List.filled(256, Tally {}),
    by_task: List.filled(task_count, Tally {}),
    limit,
  }

  for picks in run.picks {
    for pick in picks { waits.add(pick.entry, pick.at, :picked) }
  }

  for entry in run.waiting { waits.add(entry, run.ticks, :still_waiting) }
  waits
}

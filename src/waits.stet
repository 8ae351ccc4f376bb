// Adds up how long tasks waited in the queue.
import ./core { Pick }
import ./machine { Run }
import ./run_queue { Entry, Ticks }

// A sum of waits, which may be more than any number of Ticks.
pub type Total = Int where it >= 0

// The waits of one task or one priority. A wait that hadn't ended when the run did counts for as
// long as it had lasted, or a task that starved would seem never to have waited.
pub data Tally {
  picked: Size = 0,
  still_waiting: Size = 0,
  over_limit: Size = 0,
  total: Total = 0,
  longest: Ticks = 0,
}

pub fn Tally.count(self) -> Int { @picked + @still_waiting }

pub type Tenths = Decimal(1)

pub fn Tally.mean(self) -> Tenths {
  require @count() > 0

  // It's within half a tenth of the true mean of all the waits, finished or not. A tie goes up.
  claim (2 * result.units - 1) * (@picked + @still_waiting) <= 20 * @total
  claim 20 * @total < (2 * result.units + 1) * (@picked + @still_waiting)

  Tenths.from_ratio(@total, @count(), :half_up) else panic("a mean is at most the longest wait")
}

type Ending = picked | still_waiting

// One stay in the queue, from a post until a pick or the end of the run.
spec data Stay { entry: Entry, waited: Int, ending: Ending }

spec fn picked_stays(picks: [Pick]) -> [Stay] {
  picks.map(pick => Stay {
    entry: pick.entry,
    waited: pick.at - pick.entry.posted_at,
    ending: :picked,
  })
}

spec fn unfinished_stays(waiting: [Entry], end: Int) -> [Stay] {
  waiting.map(entry => Stay { entry, waited: end - entry.posted_at, ending: :still_waiting })
}

spec fn Tally.sums_up(self, stays: [Stay], limit: Int) -> Bool {
  @picked == stays.count(stay => stay.ending == :picked)
    and @still_waiting == stays.count(stay => stay.ending == :still_waiting)
    and @over_limit == stays.count(stay => stay.waited > limit)
    and @total == stays.sum(stay => stay.waited)
    and stays.all(stay => stay.waited <= @longest)
    and (@longest == 0 or stays.any(stay => stay.waited == @longest))
}

// The `times` and `longest` of a row in the list of long waits are those of these stays.
spec fn Tally.shows(self, stays: [Stay], limit: Int) -> Bool {
  @over_limit == stays.count(stay => stay.waited > limit)
    and stays.all(stay => stay.waited <= @longest)
    and stays.any(stay => stay.waited == @longest)
}

fn Tally.add(edit self, waited: Ticks, ending: Ending, limit: Ticks) {
  match ending {
    :picked => @picked += 1
    :still_waiting => @still_waiting += 1
  }

  if waited > limit { @over_limit += 1 }
  @total += waited
  @longest = max(@longest, waited)
}

// A wait is kept if it began at the tick `warm_up` or later. `by_task` covers the whole run.
pub type Waits {
  pub readonly kept_by_priority: List<Tally>,
  kept_by_task: List<Tally>,
  pub readonly by_task: List<Tally>,
  pub readonly limit: Ticks,
  pub readonly warm_up: Ticks,
  stays: ProofOnly<List<Stay>> = proof_only([]),
}
  // The figures of each priority and each task are exactly those of its own stays. Each stay counts
  // whole or not at all.
  claim every priority, tally in @kept_by_priority {
    tally.sums_up(
      @stays.filter(stay => stay.entry.priority == priority and stay.entry.posted_at >= @warm_up),
      @limit,
    )
  }
  claim every task, tally in @kept_by_task {
    tally.sums_up(
      @stays.filter(stay => stay.entry.task == task and stay.entry.posted_at >= @warm_up),
      @limit,
    )
  }
  claim every task, tally in @by_task {
    tally.sums_up(@stays.filter(stay => stay.entry.task == task), @limit)
  }

fn Waits.add(edit self, entry: Entry, until: Ticks, ending: Ending) {
  waited = until - entry.posted_at
  if entry.posted_at >= @warm_up {
    @kept_by_priority[entry.priority].add(waited, ending, @limit)
    @kept_by_task[entry.task].add(waited, ending, @limit)
  }

  @by_task[entry.task].add(waited, ending, @limit)
  @stays = proof_only(@stays + [Stay { entry, waited, ending }])
}

// Each of a task's waits over the limit began either in the warm-up or after it.
proof fn split_at_warm_up(stays: [Stay], task: Int, warm_up: Int, limit: Int) {
  spec own = stays.filter(stay => stay.entry.task == task)
  spec early = stays.filter(stay => stay.entry.task == task and stay.entry.posted_at < warm_up)
  spec kept = stays.filter(stay => stay.entry.task == task and stay.entry.posted_at >= warm_up)
  claim own.count(stay => stay.waited > limit)
    == early.count(stay => stay.waited > limit) + kept.count(stay => stay.waited > limit)
}

// What the list of long waits says of a task.
pub data Listing { tally: Tally, is_from_warm_up: Bool }

// The figures that the task is listed with, if it waited too long. They're those of its kept waits,
// unless that would hide it: a task that starves has only the wait that began at tick 0.
pub fn Waits.over_limit(self, task: Size) -> Listing? {
  spec own = @stays.filter(stay => stay.entry.task == task)
  spec kept = @stays.filter(stay => stay.entry.task == task and stay.entry.posted_at >= @warm_up)
  spec early = @stays.filter(stay => stay.entry.task == task and stay.entry.posted_at < @warm_up)

  // The warm-up has no say in who is listed.
  claim (result is not none) == own.any(stay => stay.waited > @limit)
  claim if result is some(listing) {
    listing.tally.sums_up(if kept.any(stay => stay.waited > @limit) { kept } else { own }, @limit)
  }

  // A task is marked just if all of its waits over the limit began in the warm-up.
  claim if result is some(listing) {
    listing.is_from_warm_up
      == own.all(stay => stay.waited <= @limit or stay.entry.posted_at < @warm_up)
  }

  // The mark never misleads: the figures shown are those of the waits on the side that it names.
  claim if result is some(listing) {
    listing.tally.shows(if listing.is_from_warm_up { early } else { kept }, @limit)
  } by {
    split_at_warm_up(@stays, task, @warm_up, @limit)
  }

  if @kept_by_task[task].over_limit > 0 {
    Listing { tally: @kept_by_task[task], is_from_warm_up: false }
  } else if @by_task[task].over_limit > 0 {
    Listing { tally: @by_task[task], is_from_warm_up: true }
  } else {
    none
  }
}

spec fn Waits.reports(self, entry: Entry, until: Int) -> Bool {
  until - entry.posted_at <= @limit
    or (entry.task < @by_task.size and @over_limit(entry.task) is not none)
}

pub fn measure(run: Run, task_count: Size, limit: Ticks, warm_up: Ticks = 0) -> Waits {
  // No task that waited too long is missed, whether or not it was ever picked, and whatever the
  // warm-up.
  claim result.limit == limit and result.warm_up == warm_up
  claim every picks in run.picks {
    every pick in picks { result.reports(pick.entry, pick.at) }
  }

  claim every entry in run.waiting { result.reports(entry, run.ticks) }

  // Every priority and task has a tally, and each stay of the run is added up once.
  claim result.kept_by_priority.size == 256
  claim result.kept_by_task.size == task_count and result.by_task.size == task_count
  claim result.stays
    == run.picks.flat_map(picks => picked_stays(picks)) + unfinished_stays(run.waiting, run.ticks)

  var waits = Waits {
    kept_by_priority: List.filled(256, Tally {}),
    kept_by_task: List.filled(task_count, Tally {}),
    by_task: List.filled(task_count, Tally {}),
    limit,
    warm_up,
  }

  for picks in run.picks {
    for pick in picks { waits.add(pick.entry, pick.at, :picked) }
  }

  for entry in run.waiting { waits.add(entry, run.ticks, :still_waiting) }
  waits
}

// Adds up how long tasks waited in the queue.
import ./core { Pick }
import ./machine { Run }
import ./run_queue { Entry }
import ./ticks { Ticks }

// A sum of waits, which may be more than any number of Ticks.
pub type Total = Int where it >= 0

// The waits of one task or one priority. A wait that hadn't ended when the run did counts for as
// long as it had lasted, or a task that starved would seem never to have waited.
pub data Tally {
  picked: Size = 0,
  still_waiting: Size = 0,
  times_over_limit: Size = 0,
  total: Total = 0,
  longest: Ticks = 0,
}

pub fn Tally.count(self) -> Int { @picked + @still_waiting }

pub type Tenths = Decimal(1)

pub fn Tally.mean(self) -> Tenths {
  require @count() > 0

  // It's within half a tenth of the true mean of all the waits, finished or not. A tie goes up.
  claim (2 * result.units - 1) * (@picked + @still_waiting) <= 20 * @total
  claim 20 * @total < (2 * result.units + 1) * (@picked + @still_waiting)

  Tenths.from_ratio(@total, @count(), :half_up) else panic("a mean is at most the longest wait")
}

// Whether a wait ended in a pick, or lasted until the run ended.
type Outcome = picked | still_waiting

// One stay in the queue, from a post until a pick or the end of the run.
spec data Stay { entry: Entry, waited: Int, outcome: Outcome }

spec fn picked_stays(picks: [Pick]) -> [Stay] {
  picks.map(pick => Stay {
    entry: pick.entry,
    waited: pick.at - pick.entry.posted_at,
    outcome: :picked,
  })
}

spec fn unfinished_stays(waiting: [Entry], end: Int) -> [Stay] {
  waiting.map(entry => Stay { entry, waited: end - entry.posted_at, outcome: :still_waiting })
}

// A stay is early if it began in the warm-up, and otherwise it's kept.
spec fn Stay.is_early(self, warm_up: Int) -> Bool { @entry.posted_at < warm_up }

spec fn own_stays(stays: [Stay], task: Int) -> [Stay] {
  stays.filter(stay => stay.entry.task == task)
}

spec fn early_stays(stays: [Stay], task: Int, warm_up: Int) -> [Stay] {
  stays.filter(stay => stay.entry.task == task and stay.is_early(warm_up))
}

spec fn kept_stays(stays: [Stay], task: Int, warm_up: Int) -> [Stay] {
  stays.filter(stay => stay.entry.task == task and not stay.is_early(warm_up))
}

spec fn kept_at_priority(stays: [Stay], priority: Int, warm_up: Int) -> [Stay] {
  stays.filter(stay => stay.entry.priority == priority and not stay.is_early(warm_up))
}

spec fn count_over(stays: [Stay], limit: Int) -> Int { stays.count(stay => stay.waited > limit) }

// With no stays, the longest wait is 0.
spec fn is_longest(longest: Int, stays: [Stay]) -> Bool {
  stays.all(stay => stay.waited <= longest)
    and (longest == 0 or stays.any(stay => stay.waited == longest))
}

spec fn Tally.sums_up(self, stays: [Stay], limit: Int) -> Bool {
  @picked == stays.count(stay => stay.outcome == :picked)
    and @still_waiting == stays.count(stay => stay.outcome == :still_waiting)
    and @times_over_limit == count_over(stays, limit)
    and @total == stays.sum(stay => stay.waited)
    and is_longest(@longest, stays)
}

fn Tally.add(edit self, waited: Ticks, outcome: Outcome, limit: Ticks) {
  match outcome {
    :picked => @picked += 1
    :still_waiting => @still_waiting += 1
  }

  if waited > limit { @times_over_limit += 1 }
  @total += waited
  @longest = max(@longest, waited)
}

// A wait is kept if it began at the tick `warm_up` or later. `by_task` covers the whole run.
pub type Waits {
  pub readonly kept_by_priority: List<Tally>,
  kept_by_task: List<Tally>,
  pub readonly by_task: List<Tally>,
  pub readonly limit: Ticks,
  pub readonly warm_up: Ticks,
  stays: ProofOnly<List<Stay>> = proof_only([]),
}
  // The figures of each priority and each task are exactly those of its own stays. Each stay counts
  // whole or not at all.
  claim every priority, tally in @kept_by_priority {
    tally.sums_up(kept_at_priority(@stays, priority, @warm_up), @limit)
  }
  claim every task, tally in @kept_by_task {
    tally.sums_up(kept_stays(@stays, task, @warm_up), @limit)
  }
  claim every task, tally in @by_task { tally.sums_up(own_stays(@stays, task), @limit) }

fn Waits.add(edit self, entry: Entry, until: Ticks, outcome: Outcome) {
  waited = until - entry.posted_at
  if entry.posted_at >= @warm_up {
    @kept_by_priority[entry.priority].add(waited, outcome, @limit)
    @kept_by_task[entry.task].add(waited, outcome, @limit)
  }

  @by_task[entry.task].add(waited, outcome, @limit)
  @stays = proof_only(@stays + [Stay { entry, waited, outcome }])
}

// What the list of long waits says of a task.
pub data Listing { times: Size, longest: Ticks, is_from_warm_up: Bool }

// The figures that the task is listed with, if it waited too long. They're those of its kept waits,
// unless that would hide it: a task that starves has only the wait that began at tick 0.
pub fn Waits.listing(self, task: Size) -> Listing? {
  spec own = own_stays(@stays, task)

  // The warm-up has no say in who is listed.
  claim (result is not none) == own.any(stay => stay.waited > @limit)

  // A task is marked just if all of its waits over the limit began in the warm-up.
  claim if result is some(listing) {
    listing.is_from_warm_up == own.all(stay => stay.waited <= @limit or stay.is_early(@warm_up))
  }

  // The mark never misleads: the figures are those of the waits on the side that it names.
  claim if result is some(listing) {
    shown = if listing.is_from_warm_up {
      early_stays(@stays, task, @warm_up)
    } else {
      kept_stays(@stays, task, @warm_up)
    }

    listing.times == count_over(shown, @limit) and is_longest(listing.longest, shown)
  }

  proof split_at_warm_up(@stays, task, @warm_up, @limit)

  if @by_task[task].times_over_limit == 0 { return none }

  // If no kept wait is over the limit, the whole run's long waits are just the early ones.
  is_from_warm_up = @kept_by_task[task].times_over_limit == 0
  tally = if is_from_warm_up { @by_task[task] } else { @kept_by_task[task] }
  Listing { times: tally.times_over_limit, longest: tally.longest, is_from_warm_up }
}

// Each of a task's stays is either early or kept.
proof fn split_at_warm_up(stays: [Stay], task: Int, warm_up: Int, limit: Int) {
  spec own = own_stays(stays, task)
  spec early = early_stays(stays, task, warm_up)
  spec kept = kept_stays(stays, task, warm_up)
  claim count_over(own, limit) == count_over(early, limit) + count_over(kept, limit)
  claim (count_over(kept, limit) == 0)
    == own.all(stay => stay.waited <= limit or stay.is_early(warm_up))
}

spec fn Waits.reports(self, entry: Entry, until: Int) -> Bool {
  until - entry.posted_at <= @limit
    or (entry.task < @by_task.size and @listing(entry.task) is not none)
}

pub fn measure(run: Run, task_count: Size, limit: Ticks, warm_up: Ticks) -> Waits {
  // No task that waited too long is missed, whether or not it was ever picked, and whatever the
  // warm-up.
  claim result.limit == limit and result.warm_up == warm_up
  claim every picks in run.picks {
    every pick in picks { result.reports(pick.entry, pick.at) }
  }

  claim every entry in run.waiting { result.reports(entry, run.ticks) }

  // Every priority and task has a tally, and each stay of the run is added up once.
  claim result.kept_by_priority.size == 256
  claim result.kept_by_task.size == task_count and result.by_task.size == task_count
  claim result.stays
    == run.picks.flat_map(picks => picked_stays(picks)) + unfinished_stays(run.waiting, run.ticks)

  var waits = Waits {
    kept_by_priority: List.filled(256, Tally {}),
    kept_by_task: List.filled(task_count, Tally {}),
    by_task: List.filled(task_count, Tally {}),
    limit,
    warm_up,
  }

  for picks in run.picks {
    for pick in picks { waits.add(pick.entry, pick.at, :picked) }
  }

  for entry in run.waiting { waits.add(entry, run.ticks, :still_waiting) }
  waits
}

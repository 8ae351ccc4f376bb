import ./model { picked_at }

// Tasks 0 and 1 have priority 9, and task 2 has priority 3.
fn waiting_since(task: Size, posted_at: Ticks) -> Entry {
  Entry { task, priority: if task < 2 { 9 } else { 3 }, posted_at, left: 1 }
}

fn run_of_five_waits() -> Run {
  Run {
    picks: [
      [picked_at(0, waiting_since(0, 0)), picked_at(9, waiting_since(1, 7))],
      [picked_at(5, waiting_since(1, 0))],
    ],
    waiting: [waiting_since(0, 9), waiting_since(2, 0)],
    ticks: 10,
  }
}

test "a priority's waits add up across tasks and cores" {
  tally = measure(run_of_five_waits(), 3, 1, warm_up: 0).kept_by_priority[9]
  expect tally == Tally { picked: 3, still_waiting: 1, times_over_limit: 2, total: 8, longest: 5 }
  expect tally.mean() == 2.0
}

test "a task that was never picked has waited for the whole run" {
  expect measure(run_of_five_waits(), 3, 9, warm_up: 0).by_task[2]
    == Tally { still_waiting: 1, times_over_limit: 1, total: 10, longest: 10 }
}

fn times_over(limit: Ticks) -> List<Size> {
  measure(run_of_five_waits(), 3, limit, warm_up: 0).by_task.map(tally => tally.times_over_limit)
}

// A wait of exactly the limit isn't over it.
test times_over {
  0  => [1, 2, 1]
  4  => [0, 1, 1]
  5  => [0, 0, 1]
  10 => [0, 0, 0]
}

fn kept_of_priority_9(warm_up: Ticks) -> Tally {
  measure(run_of_five_waits(), 3, 1, warm_up).kept_by_priority[9]
}

// Its waits are 0 to 0, 0 to 5, 7 to 9, and 9 to the end. One that spans the warm-up's end is left
// out whole.
test kept_of_priority_9 {
  1 => Tally { picked: 1, still_waiting: 1, times_over_limit: 1, total: 3, longest: 2 }
  7 => Tally { picked: 1, still_waiting: 1, times_over_limit: 1, total: 3, longest: 2 }
  8 => Tally { picked: 0, still_waiting: 1, times_over_limit: 0, total: 1, longest: 1 }
  9 => Tally { picked: 0, still_waiting: 1, times_over_limit: 0, total: 1, longest: 1 }
}

// Each task's times over the limit, its longest wait and whether those are from the warm-up, if
// it's listed.
fn listed(limit: Ticks, warm_up: Ticks) -> List<(Size, Ticks, Bool)?> {
  measured = measure(run_of_five_waits(), 3, limit, warm_up)
  List.filled_by(3, task => {
    listing = try measured.listing(task)
    (listing.times, listing.longest, listing.is_from_warm_up)
  })
}

test "a task is listed with its kept waits, unless that would hide it" {
  expect listed(1, 0) == [none, (2, 5, false), (1, 10, false)]
  expect listed(1, 7) == [none, (1, 2, false), (1, 10, true)]
  expect listed(1, 8) == [none, (2, 5, true), (1, 10, true)]
  expect listed(2, 7) == [none, (1, 5, true), (1, 10, true)]
  expect listed(5, 7) == [none, none, (1, 10, true)]
}

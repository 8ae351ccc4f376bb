import concurrency_check { Call }
import cores
import sim
import ./model { Level, PlainQueue }

with Ready = RunQueue.new()

type CoreStep = post(Level) | pick | exchange(Level)
type CoreSteps = List<CoreStep> where it.size <= 5
type Request = post(Entry) | pick | exchange(Entry)

// What a request gave back. A post gives no task.
data Answer { picked: Entry? }

fn perform(request: Request) -> Answer {
  match request {
    :post(entry) => {
      Ready.post(entry)
      Answer { picked: none }
    }
    :pick => Answer { picked: pick() }
    :exchange(own) => Answer { picked: exchange(own) }
  }
}

fn fits(edit plain: PlainQueue, call: Call<Request, Answer>) -> Bool {
  match call.request {
    :post(entry) => {
      plain.post(entry)
      call.result == Answer { picked: none }
    }
    :pick => call.result == Answer { picked: plain.pick() }
    :exchange(own) => {
      if not plain.has_more_urgent(own.priority) { return call.result == Answer { picked: none } }
      picked = plain.pick()
      plain.post(own)
      call.result == Answer { picked }
    }
  }
}

// Works out both levels of the bitmap from the lists alone.
fn bits_match_lists() -> Bool {
  var summary = u16(0), groups = [u16(0); 16]
  for priority, list in Ready.lists {
    if list.is_empty() { continue }
    summary |= u16(1) << (priority / 16)
    groups[priority / 16] |= u16(1) << (priority % 16)
  }

  Ready.bitmap.summary == summary and Ready.bitmap.groups == groups
}

fn entry_for(task: Size, level: Level) -> Entry {
  Entry { task, priority: level.priority, posted_at: 0, left: 1 }
}

fn make_calls(core: Size, steps: [CoreStep]) -> List<Call<Request, Answer>> {
  var calls = List<Call<Request, Answer>>()
  for index, step in steps {
    request: Request = match step {
      :post(level) => :post(entry_for(core * 10 + index, level))
      :pick => :pick
      :exchange(level) => :exchange(entry_for(core * 10 + index, level))
    }

    calls.push(concurrency_check.call(request, concurrency_check.Timing {}, perform))
  }

  calls
}

// Gives each script to a core of its own, and then empties the queue, so that a lost task shows.
fn check_race(scripts: [List<CoreStep>]) {
  var calls = sim.always(bits_match_lists, () => {
    simulate(
      only: [],
      () => cores.map(
        List.filled_by(scripts.size, i => i),
        core => make_calls(core, scripts[core]),
      ),
    )
  })

  calls.push(make_calls(scripts.size, List.filled(Ready.waiting().size + 1, CoreStep.pick)))
  history = concurrency_check.merge(calls)
  expect concurrency_check.find_violation(PlainQueue {}, history, fits) is none
}

test "cores' posts and picks fit some sequential order" (a: CoreSteps, b: CoreSteps, c: CoreSteps) {
  check_race([a, b, c])
}

test "three cores race for the last task" {
  check_race([[:post(:lowest), :pick], [:pick, :pick], [:pick, :pick]])
}

test "a post races with the pick that clears its group" {
  check_race([
    [:post(:lowest), :pick, :post(:lowest), :pick],
    [:post(:end_of_group), :pick],
    [:post(:highest), :post(:lowest), :pick],
  ])
}

test "two busy cores and a free one race for one urgent task" {
  check_race([[:post(:highest), :exchange(:lowest)], [:exchange(:next_group)], [:pick, :pick]])
}

test "a task is exchanged for a more urgent one, but never for an equal" {
  var unshared = Unshared { queue: RunQueue.new() }
  expect unshared.exchange(entry_for(0, :lowest)) is none
  for task, level in [Level.lowest, :next_group, :next_group] {
    unshared.queue.post(entry_for(task, level))
  }

  expect unshared.exchange(entry_for(3, :next_group)) is none
  expect unshared.exchange(entry_for(4, :lowest))?.task == 1
  expect unshared.queue.waiting().map(entry => entry.task) == [2, 0, 4]
}

test "a pick gives the oldest task of the most urgent priority, until none is left" {
  var unshared = Unshared { queue: RunQueue.new() }
  for task, priority in [15, 16, 0, 16, 15] {
    unshared.queue.post(Entry { task, priority, posted_at: 0, left: 1 })
  }

  for task in [1, 3, 0, 4, 2] { expect unshared.pick()?.task == task }
  expect unshared.pick() is none
}

import concurrency_check { Call }
import cores
import sim
import ./model { Level, PlainQueue }

with Ready = RunQueue.new()

type Step = post(Level) | pick
type Steps = List<Step> where it.size <= 5
type Request = post(Entry) | pick

// What a post or a pick gave back. A post gives no task.
data Answer { picked: Entry? }

fn perform(request: Request) -> Answer {
  :post(entry) = request else return Answer { picked: pick() }
  Ready.post(entry)
  Answer { picked: none }
}

fn fits(edit plain: PlainQueue, call: Call<Request, Answer>) -> Bool {
  :post(entry) = call.request else return call.result == Answer { picked: plain.pick() }
  plain.post(entry)
  call.result == Answer { picked: none }
}

// Works out both levels of the bitmap from the lists alone.
fn bits_match_lists() -> Bool {
  var summary = u16(0), groups = [u16(0); 16]
  for priority, list in Ready.lists {
    if list.is_empty() { continue }
    summary |= u16(1) << (priority / 16)
    groups[priority / 16] |= u16(1) << (priority % 16)
  }

  Ready.bitmap.summary == summary and Ready.bitmap.groups == groups
}

fn make_calls(core: Size, steps: [Step]) -> List<Call<Request, Answer>> {
  var calls = List<Call<Request, Answer>>()
  for index, step in steps {
    request: Request = match step {
      :post(level) =>
        :post(Entry { task: core * 10 + index, priority: level.priority, posted_at: 0, left: 1 })
      :pick => :pick
    }

    calls.push(concurrency_check.call(request, concurrency_check.Timing {}, perform))
  }

  calls
}

// Gives each script to a core of its own, and then empties the queue, so that a lost task shows.
fn check_race(scripts: [List<Step>]) {
  var calls = sim.always(bits_match_lists, () => {
    simulate(
      only: [],
      () => cores.map(
        List.filled_by(scripts.size, i => i),
        core => make_calls(core, scripts[core]),
      ),
    )
  })

  calls.push(make_calls(scripts.size, List.filled(Ready.waiting().size + 1, Step.pick)))
  history = concurrency_check.merge(calls)
  expect concurrency_check.find_violation(PlainQueue {}, history, fits) is none
}

test "cores' posts and picks fit some sequential order" (a: Steps, b: Steps, c: Steps) {
  check_race([a, b, c])
}

test "three cores race for the last task" {
  check_race([[:post(:lowest), :pick], [:pick, :pick], [:pick, :pick]])
}

test "a post races with the pick that clears its group" {
  check_race([
    [:post(:lowest), :pick, :post(:lowest), :pick],
    [:post(:end_of_group), :pick],
    [:post(:highest), :post(:lowest), :pick],
  ])
}

test "a pick gives the oldest task of the most urgent priority, until none is left" {
  var unshared = Unshared { queue: RunQueue.new() }
  for task, priority in [15, 16, 0, 16, 15] {
    unshared.queue.post(Entry { task, priority, posted_at: 0, left: 1 })
  }

  for task in [1, 3, 0, 4, 2] { expect unshared.pick()?.task == task }
  expect unshared.pick() is none
}

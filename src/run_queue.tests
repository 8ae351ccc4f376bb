import ./model { Level, PlainQueue }

type QueueStep = post(Level) | post_any(Priority) | pick

fn RunQueue.pick(edit self) -> Entry? { @remove_first(try @most_urgent()) }

test "urgent tasks come first, and equal ones in the order they were posted" {
  var queue = RunQueue.new()
  for task, priority in [7, 200, 7, 255, 200, 0] {
    queue.post(Entry { task, priority, posted_at: 0, left: 1 })
  }

  expect queue.waiting().map(entry => entry.task) == [3, 1, 4, 0, 2, 5]
  for task in [3, 1, 4, 0, 2, 5] { expect queue.pick()?.task == task }
  expect queue.pick() is none
}

test "the queue agrees with a plain list" (steps: List<QueueStep>) {
  var queue = RunQueue.new(), plain = PlainQueue {}
  for task, step in steps {
    priority: Priority? = match step {
      :post(level) => level.priority
      :post_any(chosen) => chosen
      :pick => none
    }

    if priority is some(chosen) {
      entry = Entry { task, priority: chosen, posted_at: 0, left: 1 }
      queue.post(entry)
      plain.post(entry)
    } else {
      expect queue.pick() == plain.pick()
    }

    expect queue.waiting() == plain.entries.sorted_by(entry => -entry.priority)
  }
}

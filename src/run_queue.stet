// The tasks that are ready to run: a list for each priority, and a bitmap of the lists in use.
import ./accounting { progress, queued_progress }
import ./bitmap { Bitmap, Priority }
import ./ticks { Span, Ticks }

// A task in the queue. `task` is its place in the workload, and `left` is how much longer it has to
// run before it yields.
pub data Entry { task: Size, priority: Priority, posted_at: Ticks, left: Span }

pub type RunQueue { pub readonly lists: List<Deque<Entry>>, pub readonly bitmap: Bitmap }
  where lists.size == 256
  // A priority's bit is set exactly when its list isn't empty.
  claim every priority: Priority { @bitmap.has(priority) == (@lists[priority].size > 0) }
  // A task is only ever in the list of its own priority.
  claim every priority: Priority {
    every entry in @lists[priority] { entry.priority == priority }
  }

// How many times this task is in the queue.
pub spec fn RunQueue.copies_of(self, task: Int) -> Int {
  @lists.sum(list => list.items().count(entry => entry.task == task))
}

// No waiting task is more urgent than this.
pub spec fn RunQueue.has_none_above(self, urgency: Int) -> Bool {
  every priority: Priority { @lists[priority].is_empty() or priority <= urgency }
}

pub fn RunQueue.new() -> RunQueue {
  claim every priority: Priority { result.lists[priority].is_empty() }
  claim every task: Size { result.copies_of(task) == 0 }
  claim every task: Size, run: Span { queued_progress(result, task, run) == 0 }

  RunQueue { lists: List.filled(256, Deque<Entry>()), bitmap: Bitmap.new() }
}

pub fn RunQueue.post(edit self, entry: Entry) {
  // The task goes to the back of its list, and nothing else moves.
  claim every priority: Priority {
    @lists[priority].into_list()
      == (old self).lists[priority].into_list()
        + if priority == entry.priority { [entry] } else { [] }
  }

  claim every task: Size {
    @copies_of(task) == (old self).copies_of(task) + Int(task == entry.task)
  }

  claim every task: Size, run: Span {
    queued_progress(self, task, run)
      == queued_progress(old self, task, run) + progress(entry, task, run)
  }

  @lists[entry.priority].push_back(entry)
  @bitmap.set(entry.priority)
}

pub fn RunQueue.most_urgent(self) -> Priority? {
  claim if result is some(found) { not @lists[found].is_empty() }

  // No waiting task is overlooked, or passed over for a less urgent one.
  claim every priority: Priority {
    every entry in @lists[priority] { result is some(found) and entry.priority <= found }
  }

  @bitmap.highest()
}

pub fn RunQueue.remove_first(edit self, priority: Priority) -> Entry {
  require not @lists[priority].is_empty()
  claim result.priority == priority

  // The task comes from the front of its list, and nothing else moves.
  claim every other: Priority {
    (old self).lists[other].into_list()
      == (if other == priority { [result] } else { [] }) + @lists[other].into_list()
  }

  claim every task: Size {
    @copies_of(task) == (old self).copies_of(task) - Int(task == result.task)
  }

  claim every task: Size, run: Span {
    queued_progress(self, task, run)
      == queued_progress(old self, task, run) - progress(result, task, run)
  }

  entry = @lists[priority].pop_front() else panic("the list was required to have a task")
  if @lists[priority].is_empty() { @bitmap.clear(priority) }
  entry
}

// Every task in the queue, in the order in which they would be picked.
pub fn RunQueue.waiting(self) -> List<Entry> {
  // It has each priority's whole list, in order, and nothing else.
  claim every priority: Priority {
    result.filter(entry => entry.priority == priority) == @lists[priority].items()
  }

  claim every i in 1..result.size { result[i - 1].priority >= result[i].priority }

  // No starved task is left out.
  claim every list in @lists {
    every entry in list { result.has(entry) }
  }

  var entries = List<Entry>()
  for at, list in reverse @lists {
    invariant every priority: Priority {
      entries.filter(entry => entry.priority == priority)
        == if priority >= at { @lists[priority].items() } else { [] }
    }

    invariant every entry in entries { entry.priority >= at }

    spec more_urgent = entries
    for index, entry in list {
      invariant entries == more_urgent + list.items()[..index]

      entries.push(entry)
    }
  }

  entries
}

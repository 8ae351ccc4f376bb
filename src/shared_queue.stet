// The one run queue that all the cores share.
import ./bitmap { Priority }
import ./run_queue { Entry, RunQueue }

pub locked port Ready = RunQueue { post, most_urgent, remove_first, waiting }

// Takes the oldest task of the most urgent priority, or returns none if no task is waiting.
// `Unshared.pick` proves that of a queue that no other core touches meanwhile.
pub fn pick() -> Entry? {
  // It takes from the list that the queue named, and gives the caller the one task that it took.
  claim before Ready.remove_first(priority) { last Ready.most_urgent returned priority }
  claim match result {
    some(entry) => Ready.remove_first.calls.size == 1 and Ready.remove_first returned entry
    none => Ready.remove_first.calls.size == 0 and Ready.most_urgent returned none
  }

  // The lock is held from the search until the task and its bits are gone. Otherwise another core
  // could take that task in between, or post a more urgent one.
  atomic Ready {
    priority = try Ready.most_urgent()
    Ready.remove_first(priority)
  }
}

// If a task more urgent than `own` is waiting, picks as `pick` does and posts `own` in its place.
// Otherwise it leaves the queue alone, and returns none.
pub fn exchange(own: Entry) -> Entry? {
  claim before Ready.remove_first(priority) {
    last Ready.most_urgent returned priority and priority > own.priority
  }

  claim before Ready.post(entry) { entry == own }
  claim Ready.most_urgent.calls.size <= 1
  claim Ready.post.calls.size <= 1
  claim match result {
    some(entry) => Ready.remove_first.calls.size == 1
      and Ready.remove_first returned entry
      and Ready.post.calls.size == 1
    none => Ready.remove_first.calls.size == 0 and Ready.post.calls.size == 0
  }

  // The lock is held from the look until the post. Otherwise another core could take the more
  // urgent task in between, or find the queue without either task.
  atomic Ready {
    priority = try Ready.most_urgent()
    if priority <= own.priority { return none }
    picked = Ready.remove_first(priority)
    Ready.post(own)
    picked
  }
}

// Provides Ready to a single thread. A proof can follow calls into it, which it can't through a
// lock.
pub data Unshared { queue: RunQueue }

pub Unshared is Ready {
  fn post(edit self, entry: Entry) { @queue.post(entry) }
  fn most_urgent(self) -> Priority? { @queue.most_urgent() }
  fn remove_first(edit self, priority: Priority) -> Entry { @queue.remove_first(priority) }
  fn waiting(self) -> List<Entry> { @queue.waiting() }
}

// The cores' `pick`, with the queue to itself, as it has inside its atomic block.
pub fn Unshared.pick(edit self) -> Entry? {
  claim never panics

  // If any task is waiting, one is picked, and none that's waiting is more urgent.
  claim every list in old @queue.lists {
    every entry in list { result is some(picked) and entry.priority <= picked.priority }
  }

  // It was the first in its priority's list, and no other task leaves or moves.
  claim every priority: Priority {
    (old @queue).lists[priority].items()
      == (if result is some(picked) and picked.priority == priority { [picked] } else { [] })
        + @queue.lists[priority].items()
  }

  with Ready = edit self { pick() }
}

// The cores' `exchange`, with the queue to itself.
pub fn Unshared.exchange(edit self, own: Entry) -> Entry? {
  // A core only gives up its task for a more urgent one, and none that's waiting beats what it has
  // afterwards.
  claim if result is some(picked) { picked.priority > own.priority }
  claim every list in old @queue.lists {
    every entry in list { entry.priority <= (result else own).priority }
  }

  // The picked task was the first in its list, `own` goes to the back of its own, and no other task
  // leaves or moves.
  claim every priority: Priority {
    (old @queue).lists[priority].items()
        + (if result is not none and own.priority == priority { [own] } else { [] })
      == (if result is some(picked) and picked.priority == priority { [picked] } else { [] })
        + @queue.lists[priority].items()
  }

  with Ready = edit self { exchange(own) }
}

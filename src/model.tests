// A slow and obvious run queue, written from the spec's words, for other tests to compare with.
import ./bitmap { Priority }
import ./run_queue { Entry }

// The waiting tasks, in the order in which they were posted.
pub data PlainQueue { entries: List<Entry> = [] }

pub fn PlainQueue.post(edit self, entry: Entry) { @entries.push(entry) }

pub fn PlainQueue.has_more_urgent(self, priority: Priority) -> Bool {
  @entries.any(entry => entry.priority > priority)
}

pub fn PlainQueue.pick(edit self) -> Entry? {
  top = try @entries.map(entry => entry.priority).max()
  @entries.remove(try @entries.find_where(entry => entry.priority == top))
}

// A few priorities at the edges of groups, so that generated steps often share a list or a word.
pub table Level | priority: Priority {
  lowest        | 0
  end_of_group  | 15
  next_group    | 16
  highest       | 255
}

// What several modules' tests share.
import ./bitmap { Priority }
import ./core { Pick }
import ./machine { Run }
import ./run_queue { Entry }
import ./ticks { Ticks }

// A slow and obvious run queue, written from SPEC.md's words, to compare the real one with. It has
// the waiting tasks in the order in which they were posted.
pub data PlainQueue { entries: List<Entry> = [] }

pub fn PlainQueue.post(edit self, entry: Entry) { @entries.push(entry) }

pub fn PlainQueue.has_more_urgent(self, priority: Priority) -> Bool {
  @entries.any(entry => entry.priority > priority)
}

pub fn PlainQueue.pick(edit self) -> Entry? {
  top = try @entries.map(entry => entry.priority).max()
  @entries.remove(try @entries.find_where(entry => entry.priority == top))
}

// A few priorities at the edges of groups, so that generated steps often share a list or a word.
pub table Level | priority: Priority {
  lowest        | 0
  end_of_group  | 15
  next_group    | 16
  highest       | 255
}

// A task was in the queue from its entry's post until this tick.
pub data QueuedStay { entry: Entry, until: Ticks }

pub fn stays_in(run: Run) -> List<QueuedStay> {
  run.picks.flatten().map(pick => QueuedStay { entry: pick.entry, until: pick.at })
    + run.waiting.map(entry => QueuedStay { entry, until: run.ticks })
}

// A pick for a test that only looks at waits.
pub fn picked_at(at: Ticks, entry: Entry) -> Pick { Pick { entry, at, ran: 1, ended: :yielded } }

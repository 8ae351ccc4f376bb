// The one run queue that all the cores share.
import ./run_queue { Entry, RunQueue }

pub locked port Ready = RunQueue { post, most_urgent, remove_first, waiting }

// Takes the oldest task of the most urgent priority, or returns none if no task is waiting.
pub fn pick() -> Entry? {
  // The lock is held from the search until the task and its bits are gone. Otherwise another core
  // could take that task in between, or post a more urgent one.
  atomic Ready {
    priority = try Ready.most_urgent()
    Ready.remove_first(priority)
  }
}

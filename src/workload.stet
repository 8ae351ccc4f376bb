// The tasks that a machine runs.
import ./bitmap { Priority }
import ./run_queue { Ticks }

pub type Span = Ticks where it >= 1

// Each time that a task is picked, it runs for `run` ticks, yields, and sleeps for `sleep` ticks.
pub data Task { priority: Priority, run: Span, sleep: Ticks }

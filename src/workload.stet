// The tasks that a machine runs.
import random
import ./bitmap { Priority }
import ./ticks { Span, Ticks }

// Each time that a task wakes, it runs for `run` ticks, yields, and sleeps for `sleep` ticks.
pub data Task { priority: Priority, run: Span, sleep: Ticks }

pub Task is Shown {
  fn text(self) -> Text { "{@priority}:{@run}:{@sleep}" }
}

pub Task is FromText {
  fn read(text: Str) -> Task? {
    [priority, run, sleep] = text.split(':').list() else return none
    Task {
      priority: try Priority.of(try priority.to_int()),
      run: try Span.of(try run.to_int()),
      sleep: try Ticks.of(try sleep.to_int()),
    }
  }
}

// About this many random tasks keep one core busy.
pub const tasks_per_core = 5

pub fn generate(count: Size, seed: Int) -> List<Task> {
  var rng = random.new(seed)
  List.filled_by(count, _ => Task {
    priority: rng.below(256),
    run: 1 + rng.below(4),
    sleep: rng.below(31),
  })
}

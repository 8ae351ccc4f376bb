// The tasks that a machine runs.
import random
import ./bitmap { Priority, max_priority }
import ./ticks { Span, Ticks, max_ticks }

// Each time that a task wakes, it runs for `run` ticks, yields, and sleeps for `sleep` ticks.
pub data Task { priority: Priority, run: Span, sleep: Ticks }

pub Task is Shown {
  fn text(self) -> Text { "{@priority}:{@run}:{@sleep}" }
}

pub Task is FromText {
  fn read(text: Str) -> Task? {
    [priority, run, sleep] = text.split(':').list() else return none
    Task {
      priority: try Priority.of(try priority.to_int()),
      run: try Span.of(try run.to_int()),
      sleep: try Ticks.of(try sleep.to_int()),
    }
  }
}

// What to say of a task that `read` refused. It has to give every rule that `read` applies.
pub fn refusal(number: Size) -> LogLine {
  ranges: LogLine = "a priority from 0 to {max_priority}, a run from 1 to {max_ticks}, and a sleep from 0 to {max_ticks}"
  "task {number} (counting from 0) must be PRIORITY:RUN:SLEEP, in whole numbers: {ranges}"
}

// About five of these tasks keep one core busy.
pub fn generate(count: Size, seed: Int) -> List<Task> {
  var rng = random.new(seed)
  List.filled_by(count, _ => Task {
    priority: rng.below(256),
    run: 1 + rng.below(4),
    sleep: rng.below(31),
  })
}

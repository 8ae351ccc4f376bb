// The options, the machine that they describe, and the refusals of a bad command line.
import cli
import ./bitmap { max_priority }
import ./core { Policy }
import ./machine { CoreCount, Machine }
import ./ticks { Span, Ticks, max_ticks }
import ./workload { Task }

pub const max_tasks = 1_000_000
pub const max_core_ticks = 10_000_000  // cores times ticks

// Simulates cores that share a run queue, and reports how long tasks waited.
// A run may have at most 1000000 tasks, given and random together.
// Its cores times its ticks may be at most 10000000.
pub data Options {
  tasks: List<Task>,     // PRIORITY:RUN:SLEEP, such as 255:2:10. Priority 255 is the most urgent
  cores: CoreCount = 4,  // how many cores the machine has
  ticks: Span = 40,      // how long to run
  limit: Ticks = 10,     // list the tasks that wait for more ticks than this
  warm_up: Ticks = 0,    // leave out of the statistics the waits that began before tick N
  random: Size?,         // add N random tasks, or without this or a TASK, 5 for each core
  seed: Int = 1,         // which random tasks to add
  in_turns: Bool,        // have the cores take turns instead of racing, so that the run repeats
  slice: Span?,          // interrupt a task that has run for N ticks since it was picked
  preempt: Bool,         // interrupt a running task when a more urgent one is waiting
} where warm_up < ticks, "--warm-up must be less than --ticks"

Options is cli.Cli { tasks as "TASK" }

// These are the Bools in Options, and the mark that ends the options.
fn takes_no_value(option: Str) -> Bool { option is "--in-turns" | "--preempt" | "--" }

// cli words the refusals that follow from Options alone, such as an unknown option. These are all
// the others.
type Refusal = too_many_tasks | too_many_ticks | random_range | ticks_range | bad_task(number: Size)

fn refuse(refusal: Refusal) -> cli.Error {
  message: LogLine = match refusal {
    :too_many_tasks => "too many tasks: given and random may add up to at most {max_tasks}"
    :too_many_ticks => "too many ticks: cores times ticks may be at most {max_core_ticks}"
    :random_range => "--random must be at least 0, and a run has at most {max_tasks} tasks"
    :ticks_range => "--ticks must be at least 1, and cores times ticks at most {max_core_ticks}"
    // This has to give every rule that `Task.read` applies.
    :bad_task(number) => {
      form: LogLine = "PRIORITY:RUN:SLEEP, in whole numbers: a priority from 0 to {max_priority}"
      lengths: LogLine = "a run from 1 to {max_ticks}, and a sleep from 0 to {max_ticks}"
      "task {number} (counting from 0) must be {form}, {lengths}"
    }
  }

  cli.invalid("runqueue", message)
}

pub fn parse(arguments: [Str]) -> Options {
  cli.parse<Options>("runqueue", arguments) catch error {
    // cli's own message doesn't say which task is bad. Nor does it give the limit for a number
    // that's too large even for its option's type, and so never gets as far as `machine`.
    fail match (error.reason, error.name.unquoted(), error.position) {
      (:invalid, "TASK", some(at)) => refuse(:bad_task(count_tasks(arguments[..at])))
      (:invalid, "--random", _) => refuse(:random_range)
      (:invalid, "--ticks", _) => refuse(:ticks_range)
      else => error
    }
  }
}

// How many tasks these arguments give. cli says where a bad task is, but counts the options too.
fn count_tasks(arguments: [Str]) -> Size {
  var count = 0, is_value = false
  for argument in arguments {
    is_option = argument.starts_with("--")
    if not is_option and not is_value { count += 1 }
    is_value = is_option and not argument.has('=') and not takes_no_value(argument)
  }

  count
}

// These two have their own numbers, so that a slip in a constant fails a proof.
spec fn Options.task_count(self) -> Int {
  if @random is none and @tasks.is_empty() { 5 * @cores } else { @tasks.size + (@random else 0) }
}

pub spec fn is_within_limits(task_count: Int, cores: Int, ticks: Int) -> Bool {
  task_count <= 1_000_000 and cores * ticks <= 10_000_000
}

pub fn Options.machine(self) -> Machine {
  // A run is refused just if it's too large, and never cut down to fit.
  claim succeeds == is_within_limits(@task_count(), @cores, @ticks)
  claim if succeeds {
    result.tasks.size == @task_count() and result.core_count == @cores and result.ticks == @ticks
  }

  // The refusal comes before any memory is taken for the tasks.
  claim before workload.generate(count, _) { is_within_limits(count, @cores, @ticks) }

  random_count = @random else if @tasks.is_empty() { workload.tasks_per_core * @cores } else { 0 }
  if @tasks.size + random_count > max_tasks { fail refuse(:too_many_tasks) }

  // This divides, since the product could overflow.
  if @ticks > max_core_ticks / @cores { fail refuse(:too_many_ticks) }

  Machine {
    core_count: @cores,
    tasks: @tasks + workload.generate(random_count, @seed),
    ticks: @ticks,
    policy: Policy { slice: @slice, preempt: @preempt },
  }
}

// The cores know only their Machine, so a warm-up changes nothing in the run.
pub proof fn machine_ignores_warm_up(options: Options) {
  require is_within_limits(options.task_count(), options.cores, options.ticks)
  claim identical(options.machine(), Options { ..options, warm_up: 0 }.machine())
}

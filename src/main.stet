// runqueue [OPTIONS] [PRIORITY:RUN:SLEEP]...
//
// Simulates the machine that the command line describes, and prints a report of the run.
import cli
import io
import ./core { Policy }
import ./lockstep
import ./machine { CoreCount, Machine }
import ./race { run_in_parallel }
import ./report
import ./shared_queue { Ready }
import ./ticks { Span, Ticks }
import ./turns { run_in_turns }
import ./workload { Task }

// No task leaves the queue except by a pick, which a busy core makes by an exchange.
claim never uses Ready.remove_first except [shared_queue.pick, shared_queue.exchange]

const max_tasks = 1_000_000
const max_core_ticks = 10_000_000  // cores times ticks

// Simulates cores that share a run queue, and reports how long tasks waited.
// A run may have at most 1000000 tasks, given and random together.
// Its cores times its ticks may be at most 10000000.
data Options {
  tasks: List<Task>,     // PRIORITY:RUN:SLEEP, such as 255:2:10. Priority 255 is the most urgent
  cores: CoreCount = 4,  // how many cores the machine has
  ticks: Span = 40,      // how long to run
  limit: Ticks = 10,     // list the tasks that wait for more ticks than this
  warm_up: Ticks = 0,    // leave out of the statistics the waits that began before tick N
  random: Size?,         // add N random tasks, or without this or a TASK, 5 for each core
  seed: Int = 1,         // which random tasks to add
  in_turns: Bool,        // have the cores take turns instead of racing, so that the run repeats
  slice: Span?,          // interrupt a task that has run for N ticks since it was picked
  preempt: Bool,         // interrupt a running task when a more urgent one is waiting
} where warm_up < ticks, "--warm-up must be less than --ticks"

Options is cli.Cli { tasks as "TASK" }

spec fn Options.task_count(self) -> Int {
  if @random is none and @tasks.is_empty() { 5 * @cores } else { @tasks.size + (@random else 0) }
}

spec fn is_within_limits(task_count: Int, cores: Int, ticks: Int) -> Bool {
  task_count <= 1_000_000 and cores * ticks <= 10_000_000
}

fn Options.machine(self) -> Machine {
  // A run is refused just if it's too large, and never cut down to fit.
  claim succeeds == is_within_limits(@task_count(), @cores, @ticks)
  claim if succeeds {
    result.tasks.size == @task_count() and result.core_count == @cores and result.ticks == @ticks
  }

  // The refusal comes before any memory is taken for the tasks.
  claim before workload.generate(count, _) { is_within_limits(count, @cores, @ticks) }

  random_count = @random else if @tasks.is_empty() { 5 * @cores } else { 0 }
  if @tasks.size + random_count > max_tasks {
    fail cli.invalid(
      "runqueue",
      "too many tasks: given and random may add up to at most {max_tasks}",
    )
  }

  // This divides, since the product could overflow.
  if @ticks > max_core_ticks / @cores {
    fail cli.invalid(
      "runqueue",
      "too many ticks: cores times ticks may be at most {max_core_ticks}",
    )
  }

  Machine {
    core_count: @cores,
    tasks: @tasks + workload.generate(random_count, @seed),
    ticks: @ticks,
    policy: Policy { slice: @slice, preempt: @preempt },
  }
}

// The cores know only their Machine, so a warm-up changes nothing in the run.
pub proof fn machine_ignores_warm_up(options: Options) {
  require is_within_limits(options.task_count(), options.cores, options.ticks)
  claim identical(options.machine(), Options { ..options, warm_up: 0 }.machine())
}

// The number of the task that cli refused. Its position counts options too, so this has cli count
// the tasks in the arguments that end with it.
fn bad_task_number(error: cli.Error, arguments: [Str]) -> Size {
  position = error.position else panic("a bad task is one of the arguments")
  _ = cli.parse<Options>("runqueue", arguments[..=position]) catch e { return e.operand_count - 1 }
  panic("a bad task is refused whatever follows it")
}

// cli's own message doesn't say which task is bad. Nor does it give the limit for a number that's
// too large even for its option's type, and so never gets as far as `machine`.
fn reworded(take error: cli.Error, arguments: [Str]) -> cli.Error {
  message: LogLine = match (error.reason, error.name.unquoted()) {
    (:invalid, "TASK") => workload.refusal(bad_task_number(error, arguments))
    (:invalid, "--random") => "--random must be at least 0, and a run has at most {max_tasks} tasks"
    (:invalid, "--ticks") =>
      "--ticks must be at least 1, and cores times ticks at most {max_core_ticks}"
    else => return error
  }

  cli.invalid("runqueue", message)
}

spec fn was_asked_for(in_turns: Bool) -> Bool {
  any cli.parse<Options>(_, arguments) returned options {
    options.in_turns == in_turns
      and any Env.args() returned typed { arguments == typed.map(argument => argument[..]) }
  }
}

fn main() -> u8 {
  // The cores race unless --in-turns is given. A test can't tell, since a race may go in turns.
  claim before run_in_turns(_) { was_asked_for(in_turns: true) }
  claim before run_in_parallel(_) { was_asked_for(in_turns: false) }

  // No run that's too large is started.
  claim before run_in_turns(started) {
    is_within_limits(started.tasks.size, started.core_count, started.ticks)
  }

  claim before run_in_parallel(started) {
    is_within_limits(started.tasks.size, started.core_count, started.ticks)
  }

  typed = Env.args()
  arguments = typed.map(argument => argument[..])
  options = cli.parse<Options>("runqueue", arguments) catch e {
    return cli.report(reworded(e, arguments))
  }

  simulated = options.machine() catch e { return cli.report(e) }
  run = if options.in_turns {
    run_in_turns(simulated)
  } else {
    run_in_parallel(simulated) catch lockstep.Canceled(_) {
      return io.report(1, "runqueue: the run was canceled")
    }
  }

  text = report.render(run, simulated.tasks, options.limit, simulated.policy, options.warm_up)
  io.with_stdout(add => add(text)) catch e {
    return io.report(1, "runqueue: the output is incomplete: {e}")
  }

  0
}

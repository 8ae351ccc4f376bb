// runqueue [OPTIONS] [PRIORITY:RUN:SLEEP]...
//
// Simulates the machine that the command line describes, and prints a report of the run.
import cli
import io
import ./lockstep
import ./machine { CoreCount, Machine }
import ./report
import ./run_queue { Ticks }
import ./shared_queue { Ready }
import ./workload { Span, Task }

// No task leaves the queue except by a pick.
claim never uses Ready.remove_first except [shared_queue.pick]

// Simulates cores that share a run queue, and reports how long tasks waited.
data Options {
  tasks: List<Task>,     // PRIORITY:RUN:SLEEP, such as 255:2:10. Priority 255 is the most urgent
  cores: CoreCount = 4,  // how many cores the machine has
  ticks: Span = 40,      // how long to run
  limit: Ticks = 10,     // list the tasks that wait for more ticks than this
  random: Size?,         // add N random tasks, or without this or a TASK, 5 for each core
  seed: Int = 1,         // which random tasks to add
  in_turns: Bool,        // have the cores take turns instead of racing, so that the run repeats
}

Options is cli.Cli { tasks as "TASK" }

fn Options.machine(self) -> Machine {
  random_count = @random else if @tasks.is_empty() { 5 * @cores } else { 0 }
  Machine {
    core_count: @cores,
    tasks: @tasks + workload.generate(random_count, @seed),
    ticks: @ticks,
  }
}

spec fn was_asked_for(in_turns: Bool) -> Bool {
  any cli.read<Options>(_, _, _, _, _) returned options { options.in_turns == in_turns }
}

fn main() -> u8 {
  // The cores race unless --in-turns is given. A test can't tell, since a race may go in turns.
  claim before Machine.run_in_turns(_) { was_asked_for(in_turns: true) }
  claim before Machine.run_in_parallel(_) { was_asked_for(in_turns: false) }

  options = cli.read<Options>("runqueue") catch e { return cli.report(e) }
  simulated = options.machine()
  run = if options.in_turns {
    simulated.run_in_turns()
  } else {
    simulated.run_in_parallel() catch lockstep.Canceled(_) {
      return io.report(1, "runqueue: the run was canceled")
    }
  }

  text = report.render(run, simulated.tasks, options.limit)
  io.with_stdout(add => add(text)) catch e {
    return io.report(1, "runqueue: the output is incomplete: {e}")
  }

  0
}

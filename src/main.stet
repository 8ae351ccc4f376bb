// runqueue [OPTIONS] [PRIORITY:RUN:SLEEP]...
//
// Simulates the machine that the command line describes, and prints a report of the run.
import cli
import io
import ./command_line { Options, is_within_limits }
import ./lockstep
import ./race { run_in_parallel }
import ./report
import ./shared_queue { Ready }
import ./turns { run_in_turns }

// No task leaves the queue except by a pick, which a busy core makes by an exchange.
claim never uses Ready.remove_first except [shared_queue.pick, shared_queue.exchange]

spec fn was_asked_for(in_turns: Bool) -> Bool {
  any cli.parse<Options>(_, arguments) returned options {
    options.in_turns == in_turns
      and any Env.args() returned typed { arguments == typed.map(argument => argument[..]) }
  }
}

fn main() -> u8 {
  // The cores race unless --in-turns is given. A test can't tell, since a race may go in turns.
  claim before run_in_turns(_) { was_asked_for(in_turns: true) }
  claim before run_in_parallel(_) { was_asked_for(in_turns: false) }

  // No run that's too large is started.
  claim before run_in_turns(started) {
    is_within_limits(started.tasks.size, started.core_count, started.ticks)
  }

  claim before run_in_parallel(started) {
    is_within_limits(started.tasks.size, started.core_count, started.ticks)
  }

  typed = Env.args()
  arguments = typed.map(argument => argument[..])
  options = command_line.parse(arguments) catch e { return cli.report(e) }
  simulated = options.machine() catch e { return cli.report(e) }
  run = if options.in_turns {
    run_in_turns(simulated)
  } else {
    run_in_parallel(simulated) catch lockstep.Canceled(_) {
      return io.report(1, "runqueue: the run was canceled")
    }
  }

  text = report.render(run, simulated.tasks, options.limit, simulated.policy, options.warm_up)
  io.with_stdout(add => add(text)) catch e {
    return io.report(1, "runqueue: the output is incomplete: {e}")
  }

  0
}

// Runs a workload on several cores that share one run queue.
import ./core { Core, Pick }
import ./run_queue { Entry, RunQueue, Ticks }
import ./shared_queue { Ready }
import ./workload { Task }

// `cores.each` starts at most 256 threads.
pub type CoreCount = Int where 1 <= it <= 256

pub data Machine { core_count: CoreCount, tasks: List<Task>, ticks: Ticks }

// `picks` has a list for each core, and `waiting` is what was left in the queue after `ticks`.
pub data Run { picks: List<List<Pick>>, waiting: List<Entry>, ticks: Ticks }

// In each tick the cores take turns, from core 0 up, so a run always has the same result.
pub fn Machine.run_in_turns(self) -> Run {
  with Ready = RunQueue.new() {
    var all = List.filled_by(@core_count, number => Core.new(number, @core_count, @tasks.size))
    for now in 0..@ticks {
      for edit one in all { one.step(@tasks, now) }
    }

    Run { picks: all.map(one => one.picks), waiting: Ready.waiting(), ticks: @ticks }
  }
}

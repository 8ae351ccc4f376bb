// Runs a workload on several cores that share one run queue.
import cores
import ./core { Core, Pick }
import ./lockstep { Barrier, Lockstep }
import ./run_queue { Entry, RunQueue, Ticks }
import ./shared_queue { Ready }
import ./workload { Task }

// `cores.each` starts at most 256 threads.
pub type CoreCount = Int where 1 <= it <= 256

pub data Machine { core_count: CoreCount, tasks: List<Task>, ticks: Ticks }

// `picks` has a list for each core, and `waiting` is what was left in the queue after `ticks`.
pub data Run { picks: List<List<Pick>>, waiting: List<Entry>, ticks: Ticks }

// In each tick the cores take turns, from core 0 up, so a run always has the same result.
pub fn Machine.run_in_turns(self) -> Run {
  with Ready = RunQueue.new() {
    var all = List.filled_by(@core_count, number => Core.new(number, @core_count, @tasks.size))
    for now in 0..@ticks {
      for edit one in all { one.step(@tasks, now) }
    }

    Run { picks: all.map(one => one.picks), waiting: Ready.waiting(), ticks: @ticks }
  }
}

// Each core has a thread of its own. Within a tick they race, so two runs may differ.
pub fn Machine.run_in_parallel(self) -> Run {
  with Ready = RunQueue.new(),
      Lockstep = Barrier.new(@core_count),
      Results = PickLists.new(@core_count) {
    cores.each(@core_count, number => {
      var one = Core.new(number, @core_count, @tasks.size)
      for now in 0..@ticks {
        one.step(@tasks, now)
        lockstep.finish_tick(now)
      }

      Results.hand_in(number, one.picks)
    })

    Run { picks: Results.all(), waiting: Ready.waiting(), ticks: @ticks }
  }
}

// A thread can't return a value, so it leaves its picks here.
locked port Results = PickLists { hand_in, all }

type PickLists { by_core: List<List<Pick>> }

fn PickLists.new(core_count: CoreCount) -> PickLists {
  PickLists { by_core: List.filled(core_count, List<Pick>()) }
}

fn PickLists.hand_in(edit self, number: Size, take picks: List<Pick>) { @by_core[number] = picks }

fn PickLists.all(self) -> List<List<Pick>> { @by_core }

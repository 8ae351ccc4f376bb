// Runs a machine with a thread for each core.
import cores
import ./core { Core, Pick }
import ./lockstep { Barrier, Lockstep }
import ./machine { CoreCount, Machine, Run }
import ./run_queue { RunQueue }
import ./shared_queue { Ready }

// The cores keep to the same tick, but race within it, so two runs may differ.
pub fn run_in_parallel(machine: Machine) -> Run {
  claim before Results.hand_in(_, picks) {
    every pick in picks { pick.keeps_to(machine.policy) }
  }

  with Ready = RunQueue.new(),
      Lockstep = Barrier.new(machine.core_count),
      Results = PickLists.new(machine.core_count) {
    cores.each(machine.core_count, number => {
      var one = Core.new(number, machine.core_count, machine.tasks.size)
      for now in 0..machine.ticks {
        one.step(machine.tasks, machine.policy, now)
        lockstep.finish_tick(now)
      }

      Results.hand_in(number, one.finish(machine.ticks))
    })

    Run { picks: Results.all(), waiting: Ready.waiting(), ticks: machine.ticks }
  }
}

// A thread can't return a value, so it leaves its picks here.
locked port Results = PickLists { hand_in, all }

type PickLists { by_core: List<List<Pick>> }

fn PickLists.new(core_count: CoreCount) -> PickLists {
  PickLists { by_core: List.filled(core_count, List<Pick>()) }
}

fn PickLists.hand_in(edit self, number: Size, take picks: List<Pick>) { @by_core[number] = picks }

fn PickLists.all(self) -> List<List<Pick>> { @by_core }

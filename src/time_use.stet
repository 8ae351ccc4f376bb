// Adds up how long each task ran and slept, and how often it was interrupted.
import ./core { Pick }
import ./machine { Run }
import ./ticks { Ticks }
import ./workload { Task }

pub data TimeUse { ran: Ticks = 0, slept: Ticks = 0, sliced: Size = 0, preempted: Size = 0 }

fn TimeUse.add(edit self, pick: Pick, sleep: Ticks, end: Ticks) {
  @ran += pick.ran
  match pick.ended {
    // The run may end before the task wakes.
    :yielded => @slept += min(sleep, end - (pick.at + pick.ran))
    :sliced => @sliced += 1
    :preempted => @preempted += 1
    :running => {}
  }
}

// The result has an item for each task.
pub fn measure(run: Run, tasks: [Task]) -> List<TimeUse> {
  var by_task = List.filled(tasks.size, TimeUse {})
  for picks in run.picks {
    for pick in picks {
      by_task[pick.entry.task].add(pick, tasks[pick.entry.task].sleep, run.ticks)
    }
  }

  by_task
}

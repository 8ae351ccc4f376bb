// What a run is given, and what comes of it. turns.stet and race.stet are the two ways to run one.
import ./core { Pick, Policy }
import ./run_queue { Entry }
import ./ticks { Ticks }
import ./workload { Task }

// `cores.each` starts at most 256 threads.
pub type CoreCount = Int where 1 <= it <= 256

pub data Machine { core_count: CoreCount, tasks: List<Task>, ticks: Ticks, policy: Policy }

// `picks` has a list for each core, and `waiting` is what was left in the queue after `ticks`.
pub data Run { picks: List<List<Pick>>, waiting: List<Entry>, ticks: Ticks }

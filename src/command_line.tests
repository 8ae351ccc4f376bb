// end_to_end/refusals.tests has the command lines that are refused.

fn machine_for(arguments: Str) -> Machine { parse(arguments.words().list()).machine() }

fn tasks_for(arguments: Str) -> List<Task> { machine_for(arguments).tasks }

test "random tasks are the default, and come after the given ones" {
  given = Task { priority: 9, run: 1, sleep: 0 }
  expect tasks_for("--cores 3") == workload.generate(15, 1)
  expect tasks_for("9:1:0") == [given]
  expect tasks_for("--random 2 --seed 7 9:1:0") == [given] + workload.generate(2, 7)
  expect tasks_for("--random 0") == []
}

test "a slice may be as short or as long as a run" {
  slice: Span = each(1, 72057594037927936)
  expect machine_for("--slice {slice}").policy == Policy { slice }
}

test "a run of exactly a limit is allowed" {
  expect tasks_for("--random 999999 5:1:0").size == 1_000_000
  for (cores, ticks) in [(1, 10_000_000), (3, 3_333_333), (4, 2_500_000), (256, 39_062)] {
    expect machine_for("--cores {cores} --ticks {ticks}").ticks == ticks
  }
}

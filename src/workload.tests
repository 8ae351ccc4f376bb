expect Task.read("255:1:0") == Task { priority: 255, run: 1, sleep: 0 }
expect Task.read("0:20:300") == Task { priority: 0, run: 20, sleep: 300 }

test "a task with a bad part is refused" {
  text = each(
    "",
    "1:1",
    "1:1:1:1",
    "256:1:0",
    "-1:1:0",
    "1:0:0",
    "1:1:-1",
    "a:1:0",
    "1:1:",
    "1:9223372036854775807:0",
  )
  expect Task.read(text) is none
}

test "a task reads back from its text" (task: Task) { expect Task.read("{task}") == task }

test "a seed always gives the same tasks, and a longer workload begins with them" (seed: Int) {
  expect generate(5, seed) == generate(9, seed)[..5]
}

expect generate(5, 1) != generate(5, 2)

test "generated tasks use every priority" {
  expect Set.of(generate(5000, 1).map(task => task.priority)).size == 256
}

test "generated tasks run for 1 to 4 ticks, and sleep for 0 to 30" {
  tasks = generate(5000, 1)
  expect Set.of(tasks.map(task => Int(task.run))) == Set.of([1, 2, 3, 4])
  expect Set.of(tasks.map(task => Int(task.sleep)))
    == Set.of(List.filled_by(31, sleep => Int(sleep)))
}

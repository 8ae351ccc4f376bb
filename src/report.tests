import ./machine { Machine }
import ./model { Level, picked_at, stays_in }
import ./run_queue { Entry }
import ./turns { run_in_turns }

const tasks: List<Task> = [
  Task { priority: 200, run: 3, sleep: 0 },
  Task { priority: 200, run: 9, sleep: 0 },
  Task { priority: 5, run: 1, sleep: 0 },
]

fn sample_entry(task: Size, posted_at: Ticks) -> Entry {
  Entry { task, priority: tasks[task].priority, posted_at, left: tasks[task].run }
}

fn run_with_idle_core() -> Run {
  Run {
    picks: [[picked_at(0, sample_entry(0, 0)), picked_at(3, sample_entry(1, 0))], []],
    waiting: [sample_entry(0, 3), sample_entry(2, 0)],
    ticks: 4,
  }
}

test "a report has the tasks, the picks, the waits and the tasks over the limit" {
  expect render(run_with_idle_core(), tasks, 1, Policy {}, warm_up: 0) == """
    Tasks:
    task  priority  run  sleep
       0       200    3      0
       1       200    9      0
       2         5    1      0

    Picks of core 0:
    tick  task  priority  waited
       0     0       200       0
       3     1       200       3

    Picks of core 1: none

    Ticks waited at each priority:
    priority  picks  still waiting  longest  mean
         200      2              1        3   1.3
           5      0              1        4   4.0

    Tasks that waited longer than 1 tick:
    task  priority  times  longest  ever picked
       1       200      1        3          yes
       2         5      1        4           no

    """
}

test "a report says when no task waited too long" {
  expect render(run_with_idle_core(), tasks, 4, Policy {}, warm_up: 0)
    .ends_with("\nTasks that waited longer than 4 ticks: none\n")
}

test "a report begins with its warm-up" {
  (warm_up, line) = each((1, "Warm-up: 1 tick"), (3, "Warm-up: 3 ticks"))
  expect render(run_with_idle_core(), tasks, 1, Policy {}, warm_up)
    .starts_with("{line}\n\nTasks:\n")
}

type TaskNumber = Int where 0 <= it < 4
type Wait = Int where 0 <= it <= 1000

// A generated stay in the queue, which a pick or the end of the run cut off at tick 1000.
data DrawnStay { task: TaskNumber, waited: Wait, is_picked: Bool }

fn DrawnStay.began(self) -> Ticks { 1000 - @waited }

fn run_of(stays: [DrawnStay], workload: [Task]) -> Run {
  var run = Run { picks: [[], []], waiting: [], ticks: 1000 }
  for index, stay in stays {
    priority = workload[stay.task].priority
    entry = Entry { task: stay.task, priority, posted_at: stay.began(), left: 1 }
    if stay.is_picked {
      run.picks[index % 2].push(picked_at(1000, entry))
    } else {
      run.waiting.push(entry)
    }
  }

  run
}

// The rows of the section whose title begins this way, with one space between cells.
fn rows_of(report: Str, title: Str) -> List<Text> {
  text =
    report.split_text("\n\n").first_where(part => part.starts_with(title)) else panic("no {title}")
  lines = text.lines()
  lines[min(2, lines.size)..].map(line => line.words().list().join(" "))
}

fn longest(stays: [DrawnStay]) -> Int { stays.map(stay => stay.waited).max() else 0 }

// No warm-up, one that ends just as each stay begins, and one that ends a tick later.
fn warm_ups(stays: [DrawnStay]) -> List<Ticks> {
  var ticks: List<Ticks> = [0]
  for stay in stays { ticks.append([stay.began(), stay.began() + 1]) }
  ticks
}

test "a report lists just the tasks that waited too long, and says which waits it counted" (
  levels: [Level; 4],
  stays: List<DrawnStay>,
  limit: Wait,
) {
  workload = levels.map(level => Task { priority: level.priority, run: 1, sleep: 0 })
  run = run_of(stays, workload)
  for warm_up in warm_ups(stays) {
    var expected = List<Text>()
    for number, task in workload {
      own = stays.filter(stay => stay.task == number)
      late = own.filter(stay => stay.waited > limit)
      ever_picked = if own.any(stay => stay.is_picked) { "yes" } else { "no" }
      if late.is_empty() { continue }
      kept = late.filter(stay => stay.began() >= warm_up)
      shown = if kept.is_empty() { late } else { kept }
      var row = "{number} {task.priority} {shown.size} {longest(shown)} {ever_picked}"
      if warm_up > 0 {
        row.add(if shown.any(stay => stay.began() < warm_up) { " yes" } else { " no" })
      }

      expected.push(row)
    }

    expect rows_of(render(run, workload, limit, Policy {}, warm_up), "Tasks that waited")
      == expected
  }
}

// The mean to the nearest tenth, with a half rounded up, in whole numbers so that it's exact.
fn mean(stays: [DrawnStay]) -> Text {
  tenths = (20 * stays.sum(stay => stay.waited) + stays.size) / (2 * stays.size)
  "{tenths / 10}.{tenths % 10}"
}

test "a report has the figures of each priority that was posted" (
  levels: [Level; 4],
  stays: List<DrawnStay>,
) {
  workload = levels.map(level => Task { priority: level.priority, run: 1, sleep: 0 })
  run = run_of(stays, workload)
  for warm_up in warm_ups(stays) {
    var expected = List<Text>()
    for level in reverse Level.all {
      own = stays.filter(stay => levels[stay.task] == level and stay.began() >= warm_up)
      if own.is_empty() { continue }
      picks = own.count(stay => stay.is_picked)
      expected.push("{level.priority} {picks} {own.size - picks} {longest(own)} {mean(own)}")
    }

    expect rows_of(render(run, workload, 0, Policy {}, warm_up), "Ticks waited") == expected
  }
}

// Generated stays seldom have a mean that's near a tie, so this tries every fraction.
test "a mean is right to the nearest tenth, whatever its fraction" {
  whole = each(0, 2, 999)
  for count in 1..=40 {
    for longer in 0..count {
      stays = List.filled_by(count, index => {
        DrawnStay { task: 2, waited: whole + Int(index < longer), is_picked: true }
      })

      expect rows_of(render(run_of(stays, tasks), tasks, 0, Policy {}, warm_up: 0), "Ticks waited")
        == ["5 {count} 0 {longest(stays)} {mean(stays)}"]
    }
  }
}

test "with either option and no tasks, the last section says none" {
  policy = each(Policy { slice: 1 }, Policy { preempt: true })
  expect render(Run { picks: [[]], waiting: [], ticks: 4 }, [], 1, policy, warm_up: 0)
    .ends_with("1 tick: none\n\nWhere each task's time went: none\n")
}

type OneToFive = Int where 1 <= it <= 5

// This looks at what each task was doing in each tick, so the three times add up to the run's
// ticks, whatever the warm-up.
test "a report says where each task's time went" (
  core_count: OneToFive,
  shapes: [(Level, OneToFive, OneToFive); 6],
  slice: OneToFive?,
  preempt: Bool,
) {
  workload =
    shapes.map(((level, run, nap)) => Task { priority: level.priority, run, sleep: nap - 1 })
  policy = Policy { slice, preempt: preempt or slice is none }
  run = run_in_turns(Machine { core_count, tasks: workload, ticks: 20, policy })
  var expected = List<Text>()
  for number, task in workload {
    own = run.picks.flatten().filter(pick => pick.entry.task == number)
    stays = stays_in(run).filter(stay => stay.entry.task == number)
    var ran = 0, waited = 0, slept = 0
    for now in 0..20 {
      if own.any(pick => pick.at <= now < pick.at + pick.ran) {
        ran += 1
      } else if stays.any(stay => stay.entry.posted_at <= now < stay.until) {
        waited += 1
      } else {
        slept += 1
      }
    }

    sliced = own.count(pick => pick.ended == :sliced)
    preempted = own.count(pick => pick.ended == :preempted)
    expected.push("{number} {task.priority} {ran} {waited} {slept} {sliced} {preempted}")
  }

  for warm_up in [0, 1, 7, 19] {
    expect rows_of(render(run, workload, 0, policy, warm_up), "Where each task's") == expected
  }
}

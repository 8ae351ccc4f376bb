// Lays out a run as text.
import unicode
import ./core { Pick, Policy }
import ./machine { Run }
import ./ticks { Ticks }
import ./time_use
import ./waits { Waits }
import ./workload { Task }

pub fn render(run: Run, tasks: [Task], limit: Ticks, policy: Policy, warm_up: Ticks) -> Text {
  measured = waits.measure(run, tasks.size, limit, warm_up)
  var report = ""
  if warm_up > 0 {
    report.add("Warm-up: {warm_up.with_noun("tick", "ticks")}\n\n")
  }

  report.add("{task_section(tasks)}\n")
  for number, picks in run.picks { report.add("{core_section(number, picks, policy)}\n") }
  report.add("{priority_section(measured)}\n")
  report.add(over_limit_section(measured, tasks))
  if policy.may_interrupt() { report.add("\n{time_section(run, measured, tasks)}") }
  report
}

fn task_section(tasks: [Task]) -> Text {
  var rows = List<List<Text>>()
  for number, task in tasks {
    rows.push(cells([number, task.priority, task.run, task.sleep]))
  }

  section("Tasks", ["task", "priority", "run", "sleep"], rows)
}

fn core_section(number: Size, picks: [Pick], policy: Policy) -> Text {
  var headings: List<Text> = ["tick", "task", "priority", "waited"]
  if policy.may_interrupt() { headings.append(["ran", "ended"]) }
  section("Picks of core {number}", headings, picks.map(pick => pick_row(pick, policy)))
}

fn pick_row(pick: Pick, policy: Policy) -> List<Text> {
  var row = cells([pick.at, pick.entry.task, pick.entry.priority, pick.waited()])
  if policy.may_interrupt() { row.append(["{pick.ran}", pick.ended.name]) }
  row
}

fn priority_section(measured: Waits) -> Text {
  var rows = List<List<Text>>()
  for priority, tally in reverse measured.kept_by_priority {
    if tally.count() == 0 { continue }
    rows.push(
      cells([priority, tally.picked, tally.still_waiting, tally.longest]) + [tally.mean().text()]
    )
  }

  section(
    "Ticks waited at each priority",
    ["priority", "picks", "still waiting", "longest", "mean"],
    rows,
  )
}

fn over_limit_section(measured: Waits, tasks: [Task]) -> Text {
  var headings: List<Text> = ["task", "priority", "times", "longest", "ever picked"]
  if measured.warm_up > 0 { headings.push("from warm-up") }
  var rows = List<List<Text>>()
  for task, whole_run in measured.by_task {
    listing = measured.listing(task) else continue
    var row = cells([task, tasks[task].priority, listing.times, listing.longest])
    row.push(yes_or_no(whole_run.picked > 0))
    if measured.warm_up > 0 { row.push(yes_or_no(listing.is_from_warm_up)) }
    rows.push(row)
  }

  section(
    "Tasks that waited longer than {measured.limit.with_noun("tick", "ticks")}",
    headings,
    rows,
  )
}

fn time_section(run: Run, measured: Waits, tasks: [Task]) -> Text {
  var rows = List<List<Text>>()
  for task, used in time_use.measure(run, tasks) {
    waited = measured.by_task[task].total
    rows.push(cells([
      task,
      tasks[task].priority,
      used.ran,
      waited,
      used.slept,
      used.sliced,
      used.preempted,
    ]))
  }

  section(
    "Where each task's time went",
    ["task", "priority", "ran", "waited", "slept", "sliced", "preempted"],
    rows,
  )
}

fn cells(numbers: [Int]) -> List<Text> { numbers.map(number => "{number}") }

fn yes_or_no(is_so: Bool) -> Text {
  if is_so { "yes" } else { "no" }
}

fn section(title: Str, take headings: List<Text>, take rows: List<List<Text>>) -> Text {
  if rows.is_empty() { return "{title}: none\n" }
  alignments = List.filled(headings.size, unicode.Align.right)
  rows.insert(0, headings)
  "{title}:\n{unicode.format_table(rows, alignments)}"
}

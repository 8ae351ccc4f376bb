#!/usr/bin/env python3
# Runs $PROGRAM on real threads and in turns, at sizes that the simulated tests can't reach, and
# checks each report against the queue's rules.
import os
import subprocess
from collections import Counter, defaultdict, namedtuple
from decimal import ROUND_HALF_UP, Decimal

Task = namedtuple("Task", "priority run sleep")

# A task was in the queue from the tick `posted` to the tick `until`. If it's still waiting at the
# end, `until` is the run's ticks.
Stay = namedtuple("Stay", "task priority posted until")

# Without an option that interrupts, the report leaves out `ran` and `ended`, so they're worked out.
Pick = namedtuple("Pick", "tick task priority waited ran ended")


def read_tables(*arguments):
    command = [os.environ["PROGRAM"], *map(str, arguments)]
    report = subprocess.run(command, check=True, capture_output=True, text=True, timeout=120).stdout
    return [[line.split() for line in part.splitlines()[2:]] for part in report.split("\n\n")]


def read_pick(row, tasks, ticks, interrupts):
    tick, task, priority, waited = map(int, row[:4])
    assert len(row) == (6 if interrupts else 4), row
    if interrupts:
        return Pick(tick, task, priority, waited, int(row[4]), row[5])

    ran = min(tasks[task].run, ticks - tick)
    return Pick(tick, task, priority, waited, ran, "yielded" if tick + ran < ticks else "running")


def check_core(picks, preempt):
    """Checks that a core runs one task at a time, and only gives one up for a more urgent one."""
    for pick, following in zip(picks, picks[1:] + [None]):
        assert not following or following.tick >= pick.tick + pick.ran, f"a busy core made {following}"
        if pick.ended == "preempted":
            assert preempt and following.tick == pick.tick + pick.ran, pick
            assert following.priority > pick.priority, pick


def follow_tasks(tasks, picks, ticks, slice_):
    """Checks that each wake or interruption is posted once, and that a task yields just when it has
    had its whole run. Returns the stays, and the ticks for which each task slept."""
    stays, posts, slept = [], [0] * len(tasks), [0] * len(tasks)
    run_left = [task.run for task in tasks]
    for pick in sorted(picks):
        number, task, end = pick.task, tasks[pick.task], pick.tick + pick.ran
        assert (pick.tick - pick.waited, pick.priority) == (posts[number], task.priority), pick
        assert 1 <= pick.ran <= min(run_left[number], slice_ or task.run) and end <= ticks, pick
        stays.append(Stay(number, pick.priority, posts[number], pick.tick))
        posts[number] = end
        run_left[number] -= pick.ran
        if end == ticks:
            assert pick.ended == "running", pick
        elif run_left[number] == 0:
            assert pick.ended == "yielded", pick
            posts[number] += task.sleep
            slept[number] += min(task.sleep, ticks - end)
            run_left[number] = task.run
        else:
            assert pick.ended == ("sliced" if pick.ran == slice_ else "preempted"), pick

    waiting = [Stay(n, tasks[n].priority, at, ticks) for n, at in enumerate(posts) if at < ticks]
    return stays + waiting, slept


def check_order(stays, ticks, in_turns):
    """Checks that no pick passed over a better task of an earlier tick, or in turns, of its own."""
    def rank(stay):
        return -stay.priority, stay.posted

    worst_pick = {}
    for stay in stays:
        if stay.until < ticks:
            worst_pick[stay.until] = max(rank(stay), worst_pick.get(stay.until, rank(stay)))

    for stay in stays:
        for tick in range(stay.posted if in_turns else stay.posted + 1, stay.until):
            assert worst_pick.get(tick, rank(stay)) <= rank(stay), f"{stay} was passed over at {tick}"


def check_preemption(picks, stays, in_turns):
    """Checks that no task ran in a tick that a more urgent one waited through, or in turns, ended
    waiting."""
    least_urgent = {}
    for pick in picks:
        for tick in range(pick.tick, pick.tick + pick.ran):
            least_urgent[tick] = min(pick.priority, least_urgent.get(tick, 255))

    for stay in stays:
        for tick in range(stay.posted if in_turns else stay.posted + 1, stay.until):
            assert least_urgent[tick] >= stay.priority, f"{stay} didn't preempt at {tick}"


def expected_times(tasks, picks, stays, slept, ticks):
    ran, waited, endings = Counter(), Counter(), Counter((pick.task, pick.ended) for pick in picks)
    for pick in picks:
        ran[pick.task] += pick.ran

    for stay in stays:
        waited[stay.task] += stay.until - stay.posted

    rows = []
    for n, task in enumerate(tasks):
        assert ran[n] + waited[n] + slept[n] == ticks, f"the times of task {n} don't add up"
        interruptions = endings[n, "sliced"], endings[n, "preempted"]
        rows.append(list(map(str, [n, task.priority, ran[n], waited[n], slept[n], *interruptions])))

    return rows


def expected_summaries(stays, ticks, limit, warm_up):
    by_priority, by_task = defaultdict(list), defaultdict(list)
    for stay in stays:
        by_task[stay.task].append(stay)
        if stay.posted >= warm_up:
            by_priority[stay.priority].append(stay)

    priority_rows, late_rows = [], []
    for priority, group in sorted(by_priority.items(), reverse=True):
        waits = [stay.until - stay.posted for stay in group]
        picked = sum(stay.until < ticks for stay in group)
        mean = (Decimal(sum(waits)) / len(waits)).quantize(Decimal("0.1"), ROUND_HALF_UP)
        priority_rows.append([priority, picked, len(group) - picked, max(waits), mean])

    for task, group in sorted(by_task.items()):
        # A warm-up never hides a task that waited too long.
        over = [stay for stay in group if stay.until - stay.posted > limit]
        kept = [stay for stay in over if stay.posted >= warm_up]
        late = [stay.until - stay.posted for stay in kept or over]
        picked = "yes" if any(stay.until < ticks for stay in group) else "no"
        from_warm_up = "yes" if all(stay.posted < warm_up for stay in over) else "no"
        if late:
            row = [task, group[0].priority, len(late), max(late), picked]
            late_rows.append(row + [from_warm_up] * bool(warm_up))

    return [[list(map(str, row)) for row in rows] for rows in (priority_rows, late_rows)]


def check(cores, task_count, ticks, limit, in_turns=False, slice_=None, preempt=False, warm_up=0):
    options = ["--in-turns"] * in_turns + ["--preempt"] * preempt + ["--slice", slice_] * bool(slice_)
    options += ["--warm-up", warm_up] * bool(warm_up)
    interrupts = preempt or bool(slice_)
    tables = read_tables(
        "--cores", cores, "--random", task_count, "--ticks", ticks, "--limit", limit, *options
    )
    if warm_up:
        assert tables.pop(0) == [], "the warm-up's line has no table"

    time_table = tables.pop() if interrupts else None
    task_table, *pick_tables, priority_table, late_table = tables
    assert (len(task_table), len(pick_tables)) == (task_count, cores)
    tasks = [Task(*map(int, row[1:])) for row in task_table]
    picks = []
    for table in pick_tables:
        own = [read_pick(row, tasks, ticks, interrupts) for row in table]
        check_core(own, preempt)
        picks += own

    stays, slept = follow_tasks(tasks, picks, ticks, slice_)
    check_order(stays, ticks, in_turns)
    assert [priority_table, late_table] == expected_summaries(stays, ticks, limit, warm_up)
    if preempt:
        assert any(pick.ended == "preempted" for pick in picks), "the workload preempts nothing"
        check_preemption(picks, stays, in_turns)

    if interrupts:
        assert time_table == expected_times(tasks, picks, stays, slept, ticks)


check(cores=4, task_count=24, ticks=10_000, limit=10)
check(cores=256, task_count=1500, ticks=100, limit=5)
check(cores=8, task_count=20_000, ticks=100, limit=50)
check(cores=8, task_count=20_000, ticks=100, limit=50, in_turns=True)
check(cores=8, task_count=60, ticks=1000, limit=50, in_turns=True)

for in_turns in False, True:
    check(cores=4, task_count=24, ticks=10_000, limit=10, in_turns=in_turns, slice_=2)
    check(cores=4, task_count=24, ticks=10_000, limit=10, in_turns=in_turns, preempt=True)
    check(cores=256, task_count=2500, ticks=100, limit=5, in_turns=in_turns, slice_=3, preempt=True)
    check(cores=4, task_count=24, ticks=10_000, limit=10, in_turns=in_turns, warm_up=5000)
    check(
        cores=8, task_count=60, ticks=1000, limit=5, in_turns=in_turns, slice_=2, preempt=True, warm_up=50
    )

#!/usr/bin/env python3
# Runs $PROGRAM on real threads and in turns, at sizes that the simulated tests can't reach, and
# checks each report against the queue's rules.
import os
import subprocess
from collections import defaultdict, namedtuple
from decimal import ROUND_HALF_UP, Decimal

Task = namedtuple("Task", "priority run sleep")

# A task's stay in the queue. One that's still waiting at the end has `left` equal to the run's ticks.
Stay = namedtuple("Stay", "task priority posted left")


def read_tables(*arguments):
    command = [os.environ["PROGRAM"], *map(str, arguments)]
    report = subprocess.run(command, check=True, capture_output=True, text=True, timeout=120).stdout
    return [[line.split() for line in part.splitlines()[2:]] for part in report.split("\n\n")]


def find_stays(tasks, pick_tables, ticks):
    """Checks that each wake is posted once, and that a core runs one task at a time."""
    picks = []
    for table in pick_tables:
        free_at = 0
        for row in table:
            tick, task, priority, waited = map(int, row)
            assert tick >= free_at, f"a busy core picked at tick {tick}"
            free_at = tick + tasks[task].run
            picks.append(Stay(task, priority, tick - waited, tick))

    wakes = [0] * len(tasks)
    for pick in sorted(picks, key=lambda pick: pick.left):
        task = tasks[pick.task]
        assert (pick.posted, pick.priority) == (wakes[pick.task], task.priority), pick
        wakes[pick.task] = pick.left + task.run + task.sleep

    return picks + [Stay(n, tasks[n].priority, at, ticks) for n, at in enumerate(wakes) if at < ticks]


def check_order(stays, ticks, in_turns):
    """Checks that no pick passed over a better task of an earlier tick, or in turns, of its own."""
    def rank(stay):
        return -stay.priority, stay.posted

    worst_pick = {}
    for stay in stays:
        if stay.left < ticks:
            worst_pick[stay.left] = max(rank(stay), worst_pick.get(stay.left, rank(stay)))

    for stay in stays:
        for tick in range(stay.posted if in_turns else stay.posted + 1, stay.left):
            assert worst_pick.get(tick, rank(stay)) <= rank(stay), f"{stay} was passed over at {tick}"


def expected_summaries(stays, ticks, limit):
    by_priority, by_task = defaultdict(list), defaultdict(list)
    for stay in stays:
        by_priority[stay.priority].append(stay)
        by_task[stay.task].append(stay)

    priority_rows, late_rows = [], []
    for priority, group in sorted(by_priority.items(), reverse=True):
        waits = [stay.left - stay.posted for stay in group]
        picked = sum(stay.left < ticks for stay in group)
        mean = (Decimal(sum(waits)) / len(waits)).quantize(Decimal("0.1"), ROUND_HALF_UP)
        priority_rows.append([priority, picked, len(group) - picked, max(waits), mean])

    for task, group in sorted(by_task.items()):
        late = [stay.left - stay.posted for stay in group if stay.left - stay.posted > limit]
        picked = "yes" if any(stay.left < ticks for stay in group) else "no"
        if late:
            late_rows.append([task, group[0].priority, len(late), max(late), picked])

    return [[list(map(str, row)) for row in rows] for rows in (priority_rows, late_rows)]


def check(cores, task_count, ticks, limit, options=()):
    task_table, *pick_tables, priority_table, late_table = read_tables(
        "--cores", cores, "--random", task_count, "--ticks", ticks, "--limit", limit, *options
    )
    assert (len(task_table), len(pick_tables)) == (task_count, cores)
    tasks = [Task(*map(int, row[1:])) for row in task_table]
    stays = find_stays(tasks, pick_tables, ticks)
    check_order(stays, ticks, "--in-turns" in options)
    assert [priority_table, late_table] == expected_summaries(stays, ticks, limit)


check(cores=4, task_count=24, ticks=10_000, limit=10)
check(cores=256, task_count=1500, ticks=100, limit=5)
check(cores=8, task_count=20_000, ticks=100, limit=50)
check(cores=8, task_count=20_000, ticks=100, limit=50, options=["--in-turns"])
check(cores=8, task_count=60, ticks=1000, limit=50, options=["--in-turns"])

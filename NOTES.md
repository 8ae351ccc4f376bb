# Notes

## Open questions
- **Should a pick see every task that wakes in its tick?** Today a core picks from what has been
  posted so far, since SPEC.md has cores post and pick at once. So in
  `--cores 2 --ticks 100 1:100:0 255:100:0 1:100:0 255:100:0`, core 0 usually picks a task of
  priority 1 just before core 1 posts two of 255, and with `--in-turns` it always does. One of those
  then waits for the whole run, and the report, which shows only ticks, looks as if rule 1 was
  broken. The alternative is for all cores to post before any picks. Then a post would never race
  with a pick.
- **Should a run's size be limited?** SPEC.md gives no limit, so `--random` and `--ticks` accept more
  than fits in memory, and such a run ends with no report. The alternative is to refuse it at the
  start, above limits of the owner's choosing.
- **What does "break" mean in SPEC.md?** It's taken to mean starving tasks with a workload of one's
  own, or editing the source. No option makes the queue itself faulty, as that would break the rules
  below.
- **Which end is urgent?** 255 is taken as the most urgent and 0 as the least, since the search is
  for the highest set bit.

## Rules that must always hold
1. A pick gives a task of the most urgent priority that has one waiting at that moment.
2. Tasks of one priority come out in the order in which they were posted.
3. A priority's bit is set exactly when its list isn't empty, and a group's summary bit is set
   exactly when one of its priorities' bits is.
4. The search through the two levels finds the same priority as a scan of all 256 from the top.
5. No task is lost, and none runs on two cores at once, however the cores' steps interleave.
6. Every task that waited longer than the limit is reported, even if no core ever picked it.

## Other rules
- In each tick, a core lets its task yield if it's due, posts the tasks that wake on it, and then
  picks if it's free. So a task with no sleep goes to the back of its list before the next pick.
- A running task is never preempted, and a waiting task's priority never rises.
- Every task first wakes at tick 0, task n on core n modulo the number of cores. After that it wakes
  on the core that last ran it. Tasks that wake together on one core are posted by their numbers.
- A core picks from what has been posted so far, so it may miss a task that another core posts later
  in the same tick.
- A wait runs from the post to the pick. One that's unfinished when the run ends counts up to that
  end, in the mean, in the longest wait and against the limit.
- A wait of exactly the limit isn't over it.
- A mean is rounded to the nearest tenth, and one that's halfway goes up.
- Random tasks are numbered after the given ones. Each has a priority from 0 to 255, a run of 1 to 4
  ticks and a sleep of 0 to 30, which stay the same for the whole run.
- A machine has at most 256 cores, which is as many threads as the runtime starts.
- The exit code is 0 even if tasks waited too long, 1 if the report couldn't be written, 2 for a bad
  command line, and 141 if the report's reader went away. It's 102 if the system refuses memory, a
  thread or an open file.

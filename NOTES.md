# Notes

## Open questions
None.

## Rules that must always hold
1. A pick gives a task of the most urgent priority that has one waiting at that moment.
2. Tasks of one priority come out in the order in which they were posted.
3. A priority's bit is set exactly when its list isn't empty, and a group's summary bit is set
   exactly when one of its priorities' bits is.
4. The search through the two levels finds the same priority as a scan of all 256 from the top.
5. No task is lost, and none runs on two cores at once, however the cores' steps interleave.
6. Every task that waited longer than the limit is reported, whatever the warm-up, and even if no
   core ever picked it.
7. In turns, no task is picked in a tick while a more urgent one is left waiting at the end of that
   tick.
8. In turns, no core ends a tick idle while a task is waiting.
9. In turns, each task is in exactly one place after every tick.
10. However often it's interrupted, and on whichever cores, a task runs for exactly its RUN ticks
    between waking and yielding, and never for more than a slice after one pick.
11. In turns with `--preempt`, no tick ends with a waiting task more urgent than a running one.
12. A warm-up changes nothing in the run itself: in turns, the picks are the same for every N.
13. A wait counts whole or not at all. It's never cut short at the end of the warm-up.
14. A row's `from warm-up` is `yes` exactly when its `times` and `longest` count waits that began in
    the warm-up.
15. A task that's refused is named, and breaks a rule that the refusal gives.

## Other rules
- In each tick, a core lets its task yield if it's due, posts the tasks that wake on it, posts its
  own if that has used up its slice, and then picks if it's free. So a task with no sleep goes to the
  back of its list before the next pick.
- Only `--slice` and `--preempt` interrupt a running task, and a waiting task's priority never rises.
- A task whose RUN or slice is up has left its core before anything can preempt it, so it counts as
  `yielded` or `sliced`. A core picks at most once in a tick, so every pick runs for at least a tick.
- A pick that held its core in the last tick isn't counted as an interruption, and is `running` even
  if its RUN or slice ends with that tick.
- `--slice` has the range of a RUN, which is 1 to 2^56.
- Every task first wakes at tick 0. Racing or in turns, tasks wake on the cores and in the order that
  README.md gives for turns, and any core may pick them.
- To "break" the queue is to starve tasks with a workload, or to edit the source. No option makes
  the queue faulty.
- A wait runs from the post to the pick. One that's unfinished when the run ends counts up to that
  end, in the mean, in the longest wait and against the limit.
- The report begins with the `Warm-up:` line only if N is above 0. An N that's out of range is a bad
  command line, and prints nothing but one line on standard error, which names `--warm-up`.
- A bad task prints nothing but one line on standard error. That names the first bad one, by the
  number that the report would give it, and gives the form and all three ranges. An argument before
  `--` that looks like an option, such as `-a:1:0`, is refused as an unknown option and not as a task.
- A wait of exactly the limit isn't over it.
- A mean is rounded to the nearest tenth, and one that's halfway goes up.
- Random tasks are numbered after the given ones. Each has a priority from 0 to 255, a run of 1 to 4
  ticks and a sleep of 0 to 30, which stay the same for the whole run.
- A machine has at most 256 cores, which is as many threads as the runtime starts.
- A run that's too large prints nothing but one line on standard error, which says what was too
  large and gives the limit. If it's over both limits, the line names just one.
- The exit code is 0 even if tasks waited too long, 1 if the report couldn't be written, 2 for a bad
  command line, and 141 if the report's reader went away. It's 101 if `--help` couldn't be written,
  and 102 if the system refuses memory, a thread or an open file.

# Notes

Every rule here holds both in a race and in turns, except where it says "in turns".

## Rules that must always hold
1. A pick gives a task of the most urgent priority that has one waiting at that moment, and tasks of
   one priority come out in the order in which they were posted.
2. A priority's bit is set exactly when its list isn't empty, and a group's summary bit is set
   exactly when one of its priorities' bits is.
3. The search through the two levels finds the same priority as a scan of all 256 from the top.
4. No task is lost, and none runs on two cores at once, however the cores' steps interleave. In
   turns, each task is in exactly one place after every tick.
5. However often it's interrupted, and on whichever cores, a task runs for exactly its RUN ticks
   between waking and yielding, and never for more than a slice after one pick.
6. In turns, if a task is left waiting at the end of a tick, then no core is idle, no less urgent
   task was picked in that tick, and with `--preempt` no less urgent task is running.
7. Every task that waited longer than the limit is reported, whatever the warm-up, and even if no
   core ever picked it. Its `from warm-up` is `yes` exactly when its `times` and `longest` count
   waits that began in the warm-up.
8. A warm-up changes nothing in the run itself, so in turns the picks are the same for every N.
9. A wait counts whole or not at all. It's never cut short at the end of the warm-up.
10. A task that's refused is named, and breaks a rule that the refusal gives.

## Other rules
- A racing core keeps to the order that README.md gives for turns: it lets its task yield, posts the
  tasks that wake on it, posts its own if that's sliced, and then picks if it's free. So a task with
  no sleep goes to the back of its list before the next pick. Tasks also wake on the same cores as
  in turns, and any core may pick them.
- A waiting task's priority never rises.
- A task whose RUN or slice is up has left its core before anything can preempt it, so it counts as
  `yielded` or `sliced`. A core picks at most once in a tick, so every pick runs for at least a
  tick.
- A pick that held its core in the last tick isn't counted as an interruption, even if its slice
  ends with that tick. Nor has it `yielded` if its RUN does.
- `--slice` has the range of a RUN, which is 1 to 2^56.
- A mean is rounded to the nearest tenth, and one that's halfway goes up.
- The report begins with the `Warm-up:` line only if N is above 0.
- Random tasks are numbered after the given ones. Each has a priority from 0 to 255, a run of 1 to 4
  ticks and a sleep of 0 to 30, which stay the same for the whole run.
- A machine has at most 256 cores, which is as many threads as the runtime starts.
- A refusal prints nothing but one line on standard error. For a warm-up that's out of range, it
  names `--warm-up`. For a run that's too large, it says what was too large and gives that limit,
  and names just one if the run is over both. For a bad task, it names the first one, by the number
  that the report would give it, and gives the form and all three ranges.
- An argument before `--` that looks like an option, such as `-a:1:0`, is refused as an unknown
  option and not as a task.
- The exit code is 0 even if tasks waited too long, 1 if the report couldn't be written, 2 for a bad
  command line, and 141 if the report's reader went away. It's 101 if `--help` couldn't be written,
  and 102 if the system refuses memory, a thread or an open file.

# runqueue

runqueue is for students in an operating systems course who want a scheduler's run queue that they
can measure and break. It simulates a machine whose cores share one queue of tasks, and reports what
each core picked, how long tasks waited at each priority, and which of them waited too long.

The queue has 256 priorities. A core always gets the most urgent task that's waiting, and tasks of
one priority come out in the order in which they were posted.

## Building and running it

With Stet installed, build the program from this folder:

    stet release -o out/runqueue

Time is counted in ticks. A task is written `PRIORITY:RUN:SLEEP`. Every task wakes at tick 0 and is
posted to the queue. Once a core picks it, it runs for RUN ticks, yields, sleeps for SLEEP ticks,
and is posted again. The priority is from 0 to 255, and 255 is the most urgent. RUN is from 1 and
SLEEP from 0, both up to 2^56. Tasks are numbered from 0, in the report and when one is refused.

Here two urgent tasks that never sleep share one core for 8 ticks, and starve a third:

    $ out/runqueue --cores 1 --ticks 8 --limit 5 200:3:0 200:3:0 5:1:0
    Tasks:
    task  priority  run  sleep
       0       200    3      0
       1       200    3      0
       2         5    1      0

    Picks of core 0:
    tick  task  priority  waited
       0     0       200       0
       3     1       200       3
       6     0       200       3

    Ticks waited at each priority:
    priority  picks  still waiting  longest  mean
         200      3              1        3   2.0
           5      0              1        8   8.0

    Tasks that waited longer than 5 ticks:
    task  priority  times  longest  ever picked
       2         5      1        8           no

If you give no tasks, the program adds five random ones for each core. `out/runqueue --help` lists
all the options.

## Reading the report

- **Tasks** repeats the workload, and gives each task its number.
- **Picks of core 0** has a row for each time that the core took a task from the queue, and says how
  long that task had waited since it was posted. Above, the core picked task 1 at tick 3, after a
  wait of 3 ticks. Each core has a section like this.
- **Ticks waited at each priority** counts the waits that ended in `picks`, and the tasks that were
  `still waiting` when the run ended. `longest` and `mean` cover both, and an unfinished wait counts
  up to the end of the run. So priority 200 had waits of 0, 3 and 3 ticks, and one of 2 that was
  unfinished.
- **Tasks that waited longer than 5 ticks** lists each task with a wait over `--limit`, finished or
  not. A wait of exactly the limit isn't over it. The row says how many `times` the task waited too
  long, the `longest` of those waits, and whether it was `ever picked`. Task 2 never was, and waited
  for all 8 ticks.

## Breaking the queue

You can starve tasks with a workload, as above, or you can edit the source. No option makes the
queue faulty. The queue itself is in three small files, so start with those:

- **src/bitmap.stet** finds the most urgent priority in constant time. It counts the leading zeros
  in a summary word, and then in the word of one group of 16 priorities.
- **src/run_queue.stet** keeps a first-in, first-out list for each priority, and keeps the bitmap in
  step with the lists.
- **src/shared_queue.stet** has the lock, which makes a pick one step when cores race.

For example, change `pop_front` to `pop_back` in src/run_queue.stet, so that the newest task of a
priority comes out first. Then run these:

    stet test     # shows the tests that now fail
    stet prove    # shows the claims that can no longer be proved
    stet build    # builds tmp/main without the proofs, so that you can still run it

Given the first example's arguments, tmp/main now starves task 0 as well.

A `claim` in the source is a rule that `stet prove` checks for every input, and a `spec fn` defines
a term for claims. Neither runs, so you can skip them at a first reading. The rest of the program is
in these files, all in src/:

| File | What it has |
|-|-|
| core.stet | What one core does in a tick |
| machine.stet | What a run is given, and what comes of it |
| race.stet, lockstep.stet | The run in which cores race, and what keeps them on the same tick |
| turns.stet | The run in which cores take turns |
| waits.stet, time_use.stet, report.stet | The figures, and how they're laid out |
| main.stet, command_line.stet | The command, its options, its limits and its refusals |
| workload.stet, ticks.stet | Tasks, both given and random, and simulated time |
| core_terms.stet, accounting.stet | Terms for the claims about cores, tasks and ticks |

A file's tests are beside it, in a .tests file, and machine.tests covers both kinds of run. The
tests in src/end_to_end/ run the whole command, with a file for each subject and their full reports
in src/end_to_end/reports/. The scripts in test/ try the built program, by `stet test --scripts`.

## Racing or taking turns

Each core is a thread. The cores keep to the same tick, but race for the queue within it, so two
runs may differ. With `--in-turns` a run always repeats, and can be worked out by hand. Its ticks
have two rounds:

1. Each core, from core 0 up, lets its task yield if it's due, and posts the tasks that wake on it,
   by their numbers. Task n first wakes on core n modulo the number of cores, and after that on the
   core that last ran it.
2. Each free core, from core 0 up, picks.

Racing cores don't wait for each other's posts, so one may pick just before another posts something
more urgent. Take this run:

    out/runqueue --cores 2 --ticks 100 1:100:0 255:100:0 1:100:0 255:100:0

Both tasks of priority 1 wake on core 0, and both of 255 on core 1. If core 0 picks before core 1
has posted, it gets priority 1, the most urgent in the queue at that moment. Without `--preempt`
it keeps that task, so one of 255 waits for the whole run. That's the race, and not a bug in the
queue, though the report shows both the post and the pick at tick 0. With `--in-turns`, both cores
pick a task of 255.

A race can also go the same way every time. On one computer, that run gave core 0 priority 1 in 200
runs out of 200. So a result that repeats may still come from the race, and `--in-turns` will tell.

## Interrupting a task

With `--cores 1 --ticks 100 255:1:4 1:50:0`, priority 255 waits 46 ticks behind priority 1. With
`--preempt`, a running task gives way to a strictly more urgent one, and 255 never waits:

    $ out/runqueue --cores 1 --ticks 100 --preempt 255:1:4 1:50:0
    ...
    Picks of core 0:
    tick  task  priority  waited  ran      ended
       0     0       255       0    1    yielded
       1     1         1       1    4  preempted
       5     0       255       0    1    yielded
    ...
      96     1         1       1    4    running

    Ticks waited at each priority:
    priority  picks  still waiting  longest  mean
         255     20              0        0   0.0
           1     21              0        1   1.0

    Tasks that waited longer than 10 ticks: none

    Where each task's time went:
    task  priority  ran  waited  slept  sliced  preempted
       0       255   20       0     80       0          0
       1         1   80      20      0       0         19

That doesn't help a short task behind a long one of its own priority, as in `5:1:4 5:50:0`. But
`--slice N` interrupts any task that has run N ticks since its pick, even if nothing is waiting, and
with `--slice 5` the longest wait there falls from 46 ticks to 1. A task whose RUN ends as its slice
does just yields.

The options work alone or together. An interrupted task doesn't sleep. It goes to the back of its
priority's list in that tick, which starts a new wait. Any core may pick it, and it then runs what's
left of its RUN.

With either option, each pick says for how many ticks the task `ran`, and how that `ended`:
`yielded`, `sliced`, `preempted`, or `running` if it held the core in the last tick. In the last
section, a task's `ran`, `waited` and `slept` add up to `--ticks`, and `sliced` and `preempted`
count its interruptions.

A core posts a sliced task after the tasks that wake on it, which in turns is in round 1. In turns,
`--preempt` adds a round:

3. While a waiting task is more urgent than the least urgent running one, that one is interrupted
   and its core picks. Among equals, the one on the lowest-numbered core goes first.

A racing core knows only the queue and its own task. If it's still busy after its posts, it looks
once, and if a more urgent task is waiting, it picks and posts its own, all in one step. So a race
can differ from turns in two ways:

- A core may give up its task while another is idle or runs something less urgent. In
  `--cores 2 --ticks 10000 --preempt 1:10000:0 9:1:2` there's a core for each task, and in turns
  nothing is preempted. In a race, the busy core may see priority 9 before the idle one picks it.
- A core may look just before another posts. The tick can then end with a task waiting that's more
  urgent than a running one, until the cores look again in the next tick.

## Leaving out the opening rush

Every task wakes at tick 0, and that rush skews the figures. In
`--cores 1 --ticks 40 9:2:8 7:2:8 5:2:8 3:2:8`, priority 3 has a longest wait of 6 and a mean of
1.5, though it never waits again after its first pick. `--warm-up N` leaves out of the statistics
every wait that began before tick N, whenever it ended:

    $ out/runqueue --cores 1 --ticks 40 --warm-up 10 9:2:8 7:2:8 5:2:8 3:2:8
    Warm-up: 10 ticks

    Tasks:
    ...
    Ticks waited at each priority:
    priority  picks  still waiting  longest  mean
           9      3              0        0   0.0
           7      3              0        0   0.0
           5      3              0        0   0.0
           3      3              0        0   0.0

    Tasks that waited longer than 10 ticks: none

N is 0 by default, and must be at least 0 and less than `--ticks`. It works racing or in turns, with
any other options, and changes nothing in the run itself. A wait that began at tick N or later is
kept, also one that follows an interruption. `picks` and `still waiting` count only those, and a
priority with none has no row. The tasks, each core's picks, `ever picked` and "Where each task's
time went" still cover the whole run.

A warm-up never hides a task that waited longer than the limit, since one that starves has only the
wait that began at tick 0. If any of a task's waits over the limit is kept, its `times` and
`longest` count only the kept ones. If none is, they count those from the warm-up. When N is above
0, a last column says which. So with `--limit 5`, the run above still lists task 3, for its first
wait:

    Tasks that waited longer than 5 ticks:
    task  priority  times  longest  ever picked  from warm-up
       3         3      1        6          yes           yes

## Size and speed

A run may have at most 1000000 tasks, given and random together, and its cores times its ticks may
come to at most 10000000. A larger one is refused at the start, with exit code 2. Every pick is kept
until the report is printed, so the largest run, in which one core picks in each of ten million
ticks, needs about 3 GB of memory, or about 5 GB with `--slice` or `--preempt`.

Racing is slow with many more cores than the computer has: on four CPUs, a tick of 256 cores takes
about 5 ms, a hundred times as long as in turns, so their longest run takes over three minutes. Each
racing core also needs two open files, so `ulimit -n` has to allow for them.

Racing cores also reserve much more address space than they use, so a cap on it can stop a small run
as out of memory, with exit code 102. Under a `ulimit -v` of 32 GiB, 256 cores can't race, and under
2 GiB, 64 can and 128 can't. Raise the cap, race fewer cores, or use `--in-turns`, with which 256
work under 2 GiB.

## What's proved

`stet prove` shows that these rules hold for every input. They cover the queue, the cores and the
adding up of waits, and the next section says what they leave to the tests.

When one core has the queue to itself, these hold:
- The two-level search finds the same priority as a scan of all 256 from the top.
- A priority's bit is set exactly when its list isn't empty, and a group's summary bit is set
  exactly when one of its priorities' bits is.
- A post adds a task to the back of its priority's list, and moves no other task.
- A pick takes the oldest task of the most urgent priority, moves no other task, and finds none only
  if the queue is empty.
- With `--preempt`, a busy core swaps its task only for a strictly more urgent one, which it takes
  as a pick would. Its own goes to the back of its list, and no other task moves.
- The list of tasks left waiting has every task in the queue, once, with the most urgent first and
  equal ones in the order of their posts.

These hold of a core's tick, whatever the other cores do:
- It loses no task and doubles none. The core gives up just the tasks that it posts, and gains just
  the one that it picks.
- A task sleeps for just as long as it asks, and is then posted at its own priority, with its whole
  RUN ahead. It yields just when the last of that is used. Only `--slice` and `--preempt` interrupt
  it, and it is then posted at the same priority, with exactly what it has left.
- A free core always tries to pick. In a race, a busy one looks once for a more urgent task with
  `--preempt`, and never without it. Both first post the tasks that woke on them.
- The core runs the task that it picked, and records how long it ran and why it left.

These hold of a whole run, racing or in turns:
- A run is refused as too large exactly when its tasks, or its cores times its ticks, are over the
  limit.
- No task runs for more than a slice after one pick.
- A run is set up the same way whatever the warm-up.

These hold of a whole run with `--in-turns`:
- After every tick, each task is in exactly one place: running on one core, asleep on one, or once
  in the queue.
- No task is picked in a tick while a more urgent one is left waiting at the end of that tick, and
  no core ends a tick idle while a task is waiting.
- With `--preempt`, no tick ends with a waiting task more urgent than a running one.
- A task runs for exactly its RUN between waking and yielding, however often it's interrupted and on
  whichever cores.

These hold of the figures, given the picks and the waiting tasks that were collected from a run:
- Each priority's `picks`, `still waiting` and `longest` are exactly those of its waits, leaving out
  the ones that began in the warm-up. Its `mean` is their true mean, to the nearest tenth. A wait
  counts whole or not at all.
- A task is listed exactly when one of its waits was over the limit, even if that wait began in the
  warm-up or the task was never picked. Its `times` and `longest` leave out the warm-up's waits,
  unless those are its only ones over the limit.
- A listed task is `from warm-up` exactly when all its waits over the limit began in the warm-up.
  Its `times` and `longest` are then those of the warm-up's waits, and otherwise those of the later
  ones.
- A task's total `waited` is the sum of all its waits, including those of the warm-up.

## What's only tested

- The lock keeps racing cores out of the queue while one uses it. So a pick finds a priority and
  removes its first task as one step, and a busy core's look, pick and post are one step too. Racing
  cores' calls are checked to fit some sequential order, with the bits matching the lists at every
  step.
- A whole race loses no task, doubles none, passes none over, and runs each for exactly its RUN.
  Every core takes one step in every tick, and they all keep to the same tick. Races are checked
  both in simulated orders and on up to 256 real threads.
- In turns, the cores go in order in each round, each posts its tasks in order, and the least urgent
  task is preempted first. Runs are compared with a plain simulation.
- In turns, the picks come out the same whatever the warm-up.
- All the picks and waiting tasks are collected at the end of a run, the report prints the right
  figures, and each task's times add up. The report's three summaries are compared with a plain
  count, on generated runs and on real ones.
- The run and its figures use the tasks and options that you typed. The rest of the command line is
  only tested too, including which task a refusal names, the exit codes and the random tasks.

## What's checked at run time

When cores race, a task is never removed from an empty list. In any run, a task is never picked
before it was posted, and no count or total overflows. If one of those checks fails, the program
stops.

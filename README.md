# runqueue

Simulates a kernel's run queue on a machine with several cores. The queue has 256 priorities, with a
FIFO list for each. It finds the most urgent one in constant time, by counting leading zeros in a
summary word and then in the word of one group of 16 priorities.

## Running it

    stet release -o out/runqueue
    out/runqueue --help
    out/runqueue --cores 8 --random 60 --ticks 1000 --limit 50

Time is counted in ticks. A task is written `PRIORITY:RUN:SLEEP`: once picked, it runs for RUN
ticks, yields, sleeps for SLEEP ticks, and is posted again. 255 is the most urgent priority. Here two
urgent tasks that never sleep starve a third:

    $ out/runqueue --cores 1 --ticks 8 --limit 5 200:3:0 200:3:0 5:1:0
    Tasks:
    task  priority  run  sleep
       0       200    3      0
       1       200    3      0
       2         5    1      0

    Picks of core 0:
    tick  task  priority  waited
       0     0       200       0
       3     1       200       3
       6     0       200       3

    Ticks waited at each priority:
    priority  picks  still waiting  longest  mean
         200      3              1        3   2.0
           5      0              1        8   8.0

    Tasks that waited longer than 5 ticks:
    task  priority  times  longest  ever picked
       2         5      1        8           no

Each core is a thread. The cores keep to the same tick, but race for the queue within it, so two
runs may differ. With `--in-turns` a run always repeats, and can be worked out by hand. Its ticks
have two rounds:

1. Each core, from core 0 up, lets its task yield if it's due, and posts the tasks that wake on it,
   by their numbers. Task n first wakes on core n modulo the number of cores, and after that on the
   core that last ran it.
2. Each free core, from core 0 up, picks.

Racing cores don't wait for each other's posts, so one may pick just before another posts something
more urgent. Take this run:

    out/runqueue --cores 2 --ticks 100 1:100:0 255:100:0 1:100:0 255:100:0

Both tasks of priority 1 wake on core 0, and both of 255 on core 1. If core 0 picks before core 1
has posted, it gets priority 1, the most urgent in the queue at that moment. Nothing preempts that
task, so one of 255 waits for the whole run. That's the race, and not a bug in the queue, though the
report shows both the post and the pick at tick 0. With `--in-turns`, both cores pick a task of 255.

A run may have at most 1000000 tasks, given and random together, and its cores times its ticks may
come to at most 10000000. A larger one is refused at the start, with exit code 2. Every pick is kept
until the report is printed, so the largest run, in which one core picks in each of ten million
ticks, needs about 3 GB of memory.

Racing is slow with many more cores than the computer has: on four CPUs, a tick of 256 cores takes
about 5 ms, a hundred times as long as in turns, so their longest run takes over three minutes. Each
racing core also needs two open files, so `ulimit -n` has to allow for them.

The queue is in src/bitmap.stet and src/run_queue.stet, its lock is in src/shared_queue.stet, and a
core's tick is in src/core.stet.

## What's proved
The queue:
- The two-level search finds the same priority as a scan of all 256 from the top.
- A priority's bit is set exactly when its list isn't empty, and a group's summary bit is set
  exactly when one of its priorities' bits is.
- A post adds a task to the back of its priority's list, and moves no other task.
- A pick takes the oldest task of the most urgent priority, moves no other task, and finds none only
  if the queue is empty. That's proved of a pick that has the queue to itself. That the lock keeps
  racing cores out meanwhile is only tested.
- The list of tasks left waiting has every task in the queue, once, with the most urgent first and
  equal ones in the order of their posts.

A core's tick, whatever the other cores do:
- It loses no task and doubles none. The core gives up just the tasks that it posts, and gains just
  the one that it picks.
- A task runs and sleeps for just as long as it asks, and is then posted at its own priority.
- The core picks exactly when it's free, and only after it has posted the tasks that woke on it. It
  runs and records the task that it picked.

A whole run:
- It never starts with more tasks, or more cores times ticks, than the limits allow, and the check
  of its size refuses nothing within them. Reading the numbers from the command line is only tested.
- With `--in-turns`, each task is in exactly one place after every tick: running on one core, asleep
  on one, or once in the queue.
- With `--in-turns`, no task is picked in a tick while a more urgent one is left waiting at the end
  of that tick, and no core ends a tick idle while a task is waiting.
- For racing cores, the proofs stop at one core's tick and one call of the queue, and the whole run
  is only tested.
- For each priority and each task, the number of picks, the number still waiting, the times over the
  limit, the total wait and the longest are exactly those of the run's recorded picks and the tasks
  left waiting. So a task is marked as having waited too long if it did, and only then, even if it
  was never picked. Collecting those records from the cores and printing the figures are only
  tested.
- A mean is the true mean of those waits, to the nearest tenth.

## What's only tested
- A pick finds a priority and removes its first task as one step. Racing cores' posts and picks are
  checked to fit some sequential order, with the bits matching the lists at every step.
- Every core takes one step in every tick, and racing cores keep to the same tick. Runs in turns are
  compared with a plain simulation, which also checks the order of the cores in each round, and of
  tasks that wake together. Racing runs are checked for lost, doubled and passed-over tasks, both in
  simulated orders and on up to 256 real threads.
- The report. Its two summaries are compared with a plain count, on generated runs and on real ones.
- The command line, the exit codes and the random tasks.

## What's checked at run time
When cores race, a task is never removed from an empty list. In any run, a task is never picked
before it was posted, and no count or total overflows. If one of those checks fails, the program
stops.

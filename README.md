# runqueue

Simulates a kernel's run queue on a machine with several cores. The queue has 256 priorities, with a
FIFO list for each. It finds the most urgent one in constant time, by counting leading zeros in a
summary word and then in the word of one group of 16 priorities.

## Running it

    stet release -o out/runqueue
    out/runqueue --help
    out/runqueue --cores 8 --random 60 --ticks 1000 --limit 50

Time is counted in ticks. A task is written `PRIORITY:RUN:SLEEP`: once picked, it runs for RUN
ticks, yields, sleeps for SLEEP ticks, and is posted again. 255 is the most urgent priority. Here two
urgent tasks that never sleep starve a third:

    $ out/runqueue --cores 1 --ticks 8 --limit 5 200:3:0 200:3:0 5:1:0
    Tasks:
    task  priority  run  sleep
       0       200    3      0
       1       200    3      0
       2         5    1      0

    Picks of core 0:
    tick  task  priority  waited
       0     0       200       0
       3     1       200       3
       6     0       200       3

    Ticks waited at each priority:
    priority  picks  still waiting  longest  mean
         200      3              1        3   2.0
           5      0              1        8   8.0

    Tasks that waited longer than 5 ticks:
    task  priority  times  longest  ever picked
       2         5      1        8           no

Each core is a thread. The cores keep to the same tick, but race for the queue within it, so two
runs may differ. With `--in-turns` they go in order, and a run always repeats. Every pick is kept
until the report is printed, which takes about 2 GB for ten million ticks of the default machine.

The queue is in src/bitmap.stet and src/run_queue.stet, its lock is in src/shared_queue.stet, and a
core's tick is in src/core.stet.

## What's proved
- The two-level search finds the same priority as a scan of all 256 from the top.
- A priority's bit is set exactly when its list isn't empty, and a group's summary bit is set
  exactly when one of its priorities' bits is.
- The queue names the most urgent priority that has a task waiting, and names none only if it's
  empty.
- A post adds a task to the back of its priority's list, a removal takes the one at the front, and
  neither moves any other task.
- Of a run's picks and the tasks left waiting, each wait over the limit marks its task as having
  waited too long. Recording those waits and printing them are only tested.

## What's only tested
- A pick finds a priority and removes its first task as one step. Racing cores' posts and picks are
  checked to fit some sequential order, with the bits matching the lists at every step.
- The cores wake and yield tasks on time, lose none, and never run one twice at once. Runs in turns
  are compared with a plain simulation, and racing runs are checked both in simulated orders and on
  up to 256 real threads.
- The report's figures and layout, and the command line.

That a task is never removed from an empty list, or picked before it was posted, is checked at run
time.

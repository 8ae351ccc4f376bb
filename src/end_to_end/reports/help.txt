usage: runqueue [options] [TASK...]
Simulates cores that share a run queue, and reports how long tasks waited.
A run may have at most 1000000 tasks, given and random together.
Its cores times its ticks may be at most 10000000.
  TASK         PRIORITY:RUN:SLEEP, such as 255:2:10. Priority 255 is the most urgent
  --cores N    how many cores the machine has (1 to 256) (4 by default)
  --ticks N    how long to run (at least 1) (40 by default)
  --limit N    list the tasks that wait for more ticks than this (at least 0) (10 by default)
  --warm-up N  leave out of the statistics the waits that began before tick N (at least 0) (0 by default)
  --random N   add N random tasks, or without this or a TASK, 5 for each core (at least 0)
  --seed N     which random tasks to add (1 by default)
  --in-turns   have the cores take turns instead of racing, so that the run repeats
  --slice N    interrupt a task that has run for N ticks since it was picked (at least 1)
  --preempt    interrupt a running task when a more urgent one is waiting
  -h, --help

Tasks:
task  priority  run  sleep
   0       200    2      2
   1       200    3      1
   2         5    4      0

Picks of core 0:
tick  task  priority  waited  ran    ended
   0     0       200       0    2  yielded
   2     1       200       2    3  yielded
   5     0       200       1    2  yielded
   7     1       200       1    2  running

Ticks waited at each priority:
priority  picks  still waiting  longest  mean
     200      4              0        2   1.0
       5      0              1        9   9.0

Tasks that waited longer than 4 ticks:
task  priority  times  longest  ever picked
   2         5      1        9           no

Where each task's time went:
task  priority  ran  waited  slept  sliced  preempted
   0       200    4       1      4       0          0
   1       200    5       3      1       0          0
   2         5    0       9      0       0          0

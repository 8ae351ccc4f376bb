Warm-up: 3 ticks

Tasks:
task  priority  run  sleep
   0         9    1      3
   1         5    5      0
   2         5    3      1
   3         5    4      0

Picks of core 0:
tick  task  priority  waited  ran    ended
   0     0         9       0    1  yielded
   1     1         5       1    2   sliced
   3     2         5       1    1  yielded
   4     0         9       0    1  yielded
   5     3         5       1    2  yielded
   7     1         5       1    1  yielded
   8     0         9       0    1  yielded
   9     1         5       1    1  running

Picks of core 1:
tick  task  priority  waited  ran    ended
   0     2         5       0    2   sliced
   2     3         5       2    2   sliced
   4     1         5       1    2   sliced
   6     2         5       1    2   sliced
   8     3         5       1    2  running

Ticks waited at each priority:
priority  picks  still waiting  longest  mean
       9      2              0        0   0.0
       5      6              1        2   1.1

Tasks that waited longer than 4 ticks: none

Where each task's time went:
task  priority  ran  waited  slept  sliced  preempted
   0         9    3       0      7       0          0
   1         5    6       4      0       2          0
   2         5    5       4      1       2          0
   3         5    6       4      0       1          0

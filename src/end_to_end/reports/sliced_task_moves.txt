Tasks:
task  priority  run  sleep
   0         7    3      1
   1         7    5      0
   2         8    1      2

Picks of core 0:
tick  task  priority  waited  ran    ended
   0     2         8       0    1  yielded
   1     1         7       1    2   sliced
   3     2         8       0    1  yielded
   4     0         7       0    2   sliced
   6     2         8       0    1  yielded
   7     1         7       1    1  running

Picks of core 1:
tick  task  priority  waited  ran    ended
   0     0         7       0    2   sliced
   2     0         7       0    1  yielded
   3     1         7       0    2   sliced
   5     1         7       0    1  yielded
   6     0         7       0    1  yielded

Ticks waited at each priority:
priority  picks  still waiting  longest  mean
       8      3              0        0   0.0
       7      8              0        1   0.3

Tasks that waited longer than 10 ticks: none

Where each task's time went:
task  priority  ran  waited  slept  sliced  preempted
   0         7    6       0      2       2          0
   1         7    6       2      0       2          0
   2         8    3       0      5       0          0

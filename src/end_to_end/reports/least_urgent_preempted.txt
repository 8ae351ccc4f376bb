Tasks:
task  priority  run  sleep
   0         9    1      2
   1         9    1      2
   2         9    1      3
   3         5    9      0
   4         2    9      0
   5         2    9      0

Picks of core 0:
tick  task  priority  waited  ran    ended
   0     0         9       0    1  yielded
   1     3         5       1    6  running

Picks of core 1:
tick  task  priority  waited  ran      ended
   0     1         9       0    1    yielded
   1     4         2       1    2  preempted
   3     0         9       0    1    yielded
   4     2         9       0    1    yielded
   5     5         2       2    1  preempted
   6     0         9       0    1    running

Picks of core 2:
tick  task  priority  waited  ran      ended
   0     2         9       0    1    yielded
   1     5         2       1    2  preempted
   3     1         9       0    1    yielded
   4     4         2       1    2  preempted
   6     1         9       0    1    running

Ticks waited at each priority:
priority  picks  still waiting  longest  mean
       9      8              0        0   0.0
       5      1              0        1   1.0
       2      4              2        2   1.2

Tasks that waited longer than 10 ticks: none

Where each task's time went:
task  priority  ran  waited  slept  sliced  preempted
   0         9    3       0      4       0          0
   1         9    3       0      4       0          0
   2         9    2       0      5       0          0
   3         5    6       1      0       0          0
   4         2    4       3      0       0          2
   5         2    3       4      0       0          2

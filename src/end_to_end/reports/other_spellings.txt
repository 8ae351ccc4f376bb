Tasks:
task  priority  run  sleep
   0       255    1      2
   1         0    4      0

Picks of core 0:
tick  task  priority  waited  ran    ended
   0     0       255       0    1  yielded
   1     1         0       1    2   sliced
   3     0       255       0    1  yielded
   4     1         0       1    2  yielded
   6     0       255       0    1  running

Ticks waited at each priority:
priority  picks  still waiting  longest  mean
     255      3              0        0   0.0
       0      2              1        1   1.0

Tasks that waited longer than 10 ticks: none

Where each task's time went:
task  priority  ran  waited  slept  sliced  preempted
   0       255    3       0      4       0          0
   1         0    4       3      0       1          0

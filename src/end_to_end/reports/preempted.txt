Tasks:
task  priority  run  sleep
   0       255    1      4
   1         1    6      0

Picks of core 0:
tick  task  priority  waited  ran      ended
   0     0       255       0    1    yielded
   1     1         1       1    4  preempted
   5     0       255       0    1    yielded
   6     1         1       1    2    yielded
   8     1         1       0    2  preempted
  10     0       255       0    1    yielded
  11     1         1       1    1    running

Ticks waited at each priority:
priority  picks  still waiting  longest  mean
     255      3              0        0   0.0
       1      4              0        1   0.8

Tasks that waited longer than 10 ticks: none

Where each task's time went:
task  priority  ran  waited  slept  sliced  preempted
   0       255    3       0      9       0          0
   1         1    9       3      0       0          2

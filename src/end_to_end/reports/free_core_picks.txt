Tasks:
task  priority  run  sleep
   0         1    9      0
   1         9    1      2

Picks of core 0:
tick  task  priority  waited  ran    ended
   0     1         9       0    1  yielded
   3     1         9       0    1  yielded

Picks of core 1:
tick  task  priority  waited  ran    ended
   0     0         1       0    6  running

Ticks waited at each priority:
priority  picks  still waiting  longest  mean
       9      2              0        0   0.0
       1      1              0        0   0.0

Tasks that waited longer than 10 ticks: none

Where each task's time went:
task  priority  ran  waited  slept  sliced  preempted
   0         1    6       0      0       0          0
   1         9    2       0      4       0          0

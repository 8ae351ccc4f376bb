Tasks:
task  priority  run  sleep
   0         5    5      9
   1         5    2      3
   2         5    1      9

Picks of core 0:
tick  task  priority  waited  ran    ended
   0     0         5       0    2   sliced
   2     1         5       2    2  yielded
   4     2         5       4    1  yielded
   5     0         5       3    2   sliced
   7     1         5       0    2  yielded
   9     0         5       2    1  running

Ticks waited at each priority:
priority  picks  still waiting  longest  mean
       5      6              0        4   1.8

Tasks that waited longer than 2 ticks:
task  priority  times  longest  ever picked
   0         5      1        3          yes
   2         5      1        4          yes

Where each task's time went:
task  priority  ran  waited  slept  sliced  preempted
   0         5    5       5      0       2          0
   1         5    4       2      4       0          0
   2         5    1       4      5       0          0

Tasks:
task  priority  run  sleep
   0         9    1      4
   1         4    6      9
   2         4    3      9
   3         0    1      0

Picks of core 0:
tick  task  priority  waited  ran      ended
   0     0         9       0    1    yielded
   1     1         4       1    3     sliced
   4     2         4       4    1  preempted
   5     0         9       0    1    yielded
   6     1         4       2    3    yielded
   9     2         4       4    1  preempted
  10     0         9       0    1    yielded
  11     2         4       1    1    running

Ticks waited at each priority:
priority  picks  still waiting  longest  mean
       9      3              0        0   0.0
       4      5              0        4   2.4
       0      0              1       12  12.0

Tasks that waited longer than 3 ticks:
task  priority  times  longest  ever picked
   2         4      2        4          yes
   3         0      1       12           no

Where each task's time went:
task  priority  ran  waited  slept  sliced  preempted
   0         9    3       0      9       0          0
   1         4    6       3      3       1          0
   2         4    3       9      0       0          2
   3         0    0      12      0       0          0

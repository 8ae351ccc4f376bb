Warm-up: 3 ticks

Tasks:
task  priority  run  sleep
   0         9    3      0
   1         9    6      2
   2         9    2      0
   3         9    3      3

Picks of core 0:
tick  task  priority  waited  ran    ended
   0     0         9       0    3  yielded
   3     3         9       3    3  yielded
   6     0         9       3    3  running

Picks of core 1:
tick  task  priority  waited  ran    ended
   0     2         9       0    2  yielded
   2     1         9       2    3   sliced
   5     2         9       3    2  yielded
   7     1         9       2    2  running

Ticks waited at each priority:
priority  picks  still waiting  longest  mean
       9      2              1        3   2.3

Tasks that waited longer than 2 ticks:
task  priority  times  longest  ever picked  from warm-up
   0         9      1        3          yes            no
   2         9      1        3          yes           yes
   3         9      1        3          yes           yes

Where each task's time went:
task  priority  ran  waited  slept  sliced  preempted
   0         9    6       3      0       0          0
   1         9    5       4      0       1          0
   2         9    4       5      0       0          0
   3         9    3       3      3       0          0

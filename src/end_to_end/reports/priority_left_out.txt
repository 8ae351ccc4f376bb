Warm-up: 1 tick

Tasks:
task  priority  run  sleep
   0         9    2      8
   1         7    2      8
   2         5    2      8
   3         3    2      8

Picks of core 0:
tick  task  priority  waited
   0     0         9       0
   2     1         7       2
   4     2         5       4
   6     3         3       6
  10     0         9       0
  12     1         7       0

Ticks waited at each priority:
priority  picks  still waiting  longest  mean
       9      1              0        0   0.0
       7      1              0        0   0.0

Tasks that waited longer than 10 ticks: none

Tasks:
task  priority  run  sleep
   0         7    2      0
   1         7    2      0
   2         7    2      0

Picks of core 0:
tick  task  priority  waited
   0     0         7       0
   2     1         7       2
   4     2         7       2

Picks of core 1:
tick  task  priority  waited
   0     2         7       0
   2     0         7       0
   4     1         7       0

Ticks waited at each priority:
priority  picks  still waiting  longest  mean
       7      6              1        2   0.9

Tasks that waited longer than 1 tick:
task  priority  times  longest  ever picked
   0         7      1        2          yes
   1         7      1        2          yes
   2         7      1        2          yes

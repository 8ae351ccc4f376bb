Tasks:
task  priority  run  sleep
   0         7    2      0
   1         7    2      0
   2         7    2      0
   3         7    2      0

Picks of core 0:
tick  task  priority  waited
   0     0         7       0
   2     1         7       2
   4     0         7       2

Picks of core 1:
tick  task  priority  waited
   0     2         7       0
   2     3         7       2
   4     2         7       2

Ticks waited at each priority:
priority  picks  still waiting  longest  mean
       7      6              2        2   1.5

Tasks that waited longer than 2 ticks: none

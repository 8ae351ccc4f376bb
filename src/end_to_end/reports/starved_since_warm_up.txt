Warm-up: 2 ticks

Tasks:
task  priority  run  sleep
   0       200    3      0
   1       200    3      0
   2         5    1      0

Picks of core 0:
tick  task  priority  waited
   0     0       200       0
   3     1       200       3
   6     0       200       3

Ticks waited at each priority:
priority  picks  still waiting  longest  mean
     200      1              1        3   2.5

Tasks that waited longer than 5 ticks:
task  priority  times  longest  ever picked  from warm-up
   2         5      1        8           no           yes

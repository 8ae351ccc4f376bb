Warm-up: 10 ticks

Tasks:
task  priority  run  sleep
   0         9   20    100
   1         5    1      0
   2         5    4      0

Picks of core 0:
tick  task  priority  waited
   0     0         9       0
  20     1         5      20
  21     2         5      21
  25     1         5       4
  26     2         5       1
  30     1         5       4
  31     2         5       1

Ticks waited at each priority:
priority  picks  still waiting  longest  mean
       5      4              1        4   2.2

Tasks that waited longer than 3 ticks:
task  priority  times  longest  ever picked  from warm-up
   1         5      2        4          yes            no
   2         5      1       21          yes           yes

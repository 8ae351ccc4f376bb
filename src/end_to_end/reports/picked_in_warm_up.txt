Warm-up: 2 ticks

Tasks:
task  priority  run  sleep
   0       255    1      4
   1         1   50      0

Picks of core 0:
tick  task  priority  waited
   0     0       255       0
   1     1         1       1

Ticks waited at each priority:
priority  picks  still waiting  longest  mean
     255      0              1       15  15.0

Tasks that waited longer than 5 ticks:
task  priority  times  longest  ever picked  from warm-up
   0       255      1       15          yes            no

Tasks:
task  priority  run  sleep
   0        10    2      1
   1        20    1      0

Picks of core 0:
tick  task  priority  waited
   0     1        20       0
   1     1        20       0
   2     1        20       0
   3     1        20       0
   4     1        20       0

Picks of core 1:
tick  task  priority  waited
   0     0        10       0
   3     0        10       0

Picks of core 2: none

Ticks waited at each priority:
priority  picks  still waiting  longest  mean
      20      5              0        0   0.0
      10      2              0        0   0.0

Tasks that waited longer than 10 ticks: none

Tasks:
task  priority  run  sleep
   0         1  100      0
   1       255  100      0
   2         1  100      0
   3       255  100      0

Picks of core 0:
tick  task  priority  waited
   0     1       255       0

Picks of core 1:
tick  task  priority  waited
   0     3       255       0

Ticks waited at each priority:
priority  picks  still waiting  longest   mean
     255      2              0        0    0.0
       1      0              2      100  100.0

Tasks that waited longer than 10 ticks:
task  priority  times  longest  ever picked
   0         1      1      100           no
   2         1      1      100           no

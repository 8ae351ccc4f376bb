Tasks:
task  priority  run  sleep
   0         9    1      9
   1         8    1      3
   2         7    1      9
   3         6    1      2

Picks of core 0:
tick  task  priority  waited
   0     0         9       0
   1     2         7       1
   4     1         8       0

Picks of core 1:
tick  task  priority  waited
   0     1         8       0
   1     3         6       1
   4     3         6       0

Ticks waited at each priority:
priority  picks  still waiting  longest  mean
       9      1              0        0   0.0
       8      2              0        0   0.0
       7      1              0        1   1.0
       6      2              0        1   0.5

Tasks that waited longer than 0 ticks:
task  priority  times  longest  ever picked
   2         7      1        1          yes
   3         6      1        1          yes

Tasks:
task  priority  run  sleep
   0         9    2      1
   1       179    2     26
   2       251    4     27
   3        15    1     12

Picks of core 0:
tick  task  priority  waited
   0     2       251       0
   6     0         9       0

Picks of core 1:
tick  task  priority  waited
   0     1       179       0
   2     3        15       2
   3     0         9       3

Ticks waited at each priority:
priority  picks  still waiting  longest  mean
     251      1              0        0   0.0
     179      1              0        0   0.0
      15      1              0        2   2.0
       9      2              0        3   1.5

Tasks that waited longer than 10 ticks: none

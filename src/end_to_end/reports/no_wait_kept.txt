Warm-up: 4 ticks

Tasks:
task  priority  run  sleep
   0         9   10      0
   1         3    1      0

Picks of core 0:
tick  task  priority  waited
   0     0         9       0

Ticks waited at each priority: none

Tasks that waited longer than 10 ticks: none

Tasks:
task  priority                run              sleep
   0       255  72057594037927936  72057594037927936
   1         0                  1                  0

Picks of core 0:
tick  task  priority  waited
   0     0       255       0

Ticks waited at each priority:
priority  picks  still waiting  longest  mean
     255      1              0        0   0.0
       0      0              1        3   3.0

Tasks that waited longer than 2 ticks:
task  priority  times  longest  ever picked
   1         0      1        3           no

Tasks:
task  priority  run  sleep
   0        15    1      9
   1        16    1      9
   2         0    1      9
   3       240    1      9
   4       239    1      9
   5       255    1      9
   6        16    1      9

Picks of core 0:
tick  task  priority  waited
   0     5       255       0
   1     3       240       1
   2     4       239       2
   3     1        16       3
   4     6        16       4
   5     0        15       5
   6     2         0       6

Ticks waited at each priority:
priority  picks  still waiting  longest  mean
     255      1              0        0   0.0
     240      1              0        1   1.0
     239      1              0        2   2.0
      16      2              0        4   3.5
      15      1              0        5   5.0
       0      1              0        6   6.0

Tasks that waited longer than 4 ticks:
task  priority  times  longest  ever picked
   0        15      1        5          yes
   2         0      1        6          yes

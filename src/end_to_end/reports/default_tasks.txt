Tasks:
task  priority  run  sleep
   0       179    3     17
   1       100    3      4
   2        18    2     26
   3       141    4     29
   4       238    3     18

Picks of core 0:
tick  task  priority  waited
   0     4       238       0
   3     0       179       3
   6     3       141       6
  10     1       100      10
  13     2        18      13
  17     1       100       0
  21     4       238       0
  24     0       179       1
  27     1       100       3
  34     1       100       0
  39     3       141       0

Ticks waited at each priority:
priority  picks  still waiting  longest  mean
     238      2              0        0   0.0
     179      2              0        3   2.0
     141      2              0        6   3.0
     100      4              0       10   3.3
      18      1              0       13  13.0

Tasks that waited longer than 10 ticks:
task  priority  times  longest  ever picked
   2        18      1       13          yes

Warm-up: 39 ticks

Tasks: none

Picks of core 0: none

Picks of core 1: none

Ticks waited at each priority: none

Tasks that waited longer than 10 ticks: none

Where each task's time went: none

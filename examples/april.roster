prefer rest
need 1 day
need 1 night on 1-4

Anil: fresh, 5 day | 30 ?
Keisha: 7 rest, travel, 10 day, travel, 4 rest | 30 ?
Marlon: 7 rest, travel, 2 night | 30 ?

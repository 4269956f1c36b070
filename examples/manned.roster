prefer rest  # what spare people take
need 1 day
need 1 night on 1-4

Anil: 7 rest, travel, 5 night | 10 ?
Keisha: 7 rest, travel, 10 day, travel, 4 rest | 10 ?
Marlon: fresh, 2 rest | 7 ?, 3 rest

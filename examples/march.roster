# name: the days just before the roster | the days to plan
Anil: 7 rest, travel, 5 night | 6 ?, day, 3 ?
Keisha: 7 rest, travel, 10 day, travel, 4 rest | 4 ?, offshore, 5 ?
Marlon: fresh | ?, 2 night, 4 ?, day, 2 ?

Anil: 2 rest, night, rest | 2 ?, 2 day, ?

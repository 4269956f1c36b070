# Rules for a platform crew. They're made up, and aren't anyone's real policy.
duties day night travel rest
offshore means day or night

at most 14 offshore in a row
at most 7 night in a row
at most 2 travel in a row
at least 2 rest in a row

after night take 2 rest before offshore
after 8 offshore take 7 rest before offshore
between offshore and rest take 1 travel

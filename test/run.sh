#!/bin/sh
# Runs the built program, $PROGRAM, on inputs that are far larger than a real crew's.
set -eu

# Each run takes a few seconds at most. One that's stopped after a minute has exit code 124.
expect_exit() {
  expected_code=$1
  shift
  code=0
  timeout 60 "$PROGRAM" "$@" > out 2> err || code=$?
  [ "$code" = "$expected_code" ] || { echo "$*: exit code $code: $(cat err)"; exit 1; }
}

expect_lines() {
  found=$(grep -c -- "$2" out || true)
  [ "$found" = "$1" ] || { echo "expected $1 lines like '$2', but found $found"; exit 1; }
}

# A long chain of states, which is the slowest kind to tell apart.
printf 'duties work rest\nat most 200000 work in a row\n' > long.rules
expect_exit 0 table long.rules
expect_lines 1 '^200,001 states'
expect_lines 1 '^200000  *-  *0  fresh, 200000 work$'

# A dead end that's far beyond the roster: a run of work can never get long enough to end.
printf 'duties work rest\nat most 200000 work in a row\nat least 200001 work in a row\n' > far.rules
echo 'Ann: fresh | 365 ?' > far.roster
expect_exit 0 options far.rules far.roster
expect_lines 1 '^  Days 1-365: work leads to a dead end after the roster$'

# The largest number in a rule, and the most days on each side of the |.
printf 'duties work rest\nat most 1000000 work in a row\n' > limit.rules
echo 'Ann: rest, 9999 work | 10000 ?' > limit.roster
expect_exit 0 options limit.rules limit.roster
expect_lines 1 '^  1-10000  *?  *work or rest$'

# Debts that run side by side multiply: each of these three can have 1 to 30 days left, or none.
cat > wide.rules <<'RULES'
duties a b c pay-a pay-b pay-c
after a take 30 pay-a before a
after b take 30 pay-b before b
after c take 30 pay-c before c
RULES
expect_exit 0 table wide.rules
# There are 31^2 states during a run of each of a, b and c. Between runs there are 31^3 less one,
# since a debt has just been paid a day, and so they can't all be 30.
expect_lines 1 '^32,673 states'
echo 'Ann: fresh, a, b, c, pay-a | 29 ?, a, 335 ?' > year.roster
expect_exit 0 options wide.rules year.roster
expect_lines 1 '^  1-29  *?  *pay-a$'

# A year for each of 1,000 people, of whom the last can't be planned.
cat > crew.rules <<'RULES'
duties day night travel rest
offshore means day or night
at most 14 offshore in a row
after night take 2 rest before offshore
after 8 offshore take 7 rest before offshore
between offshore and rest take 1 travel
RULES
seq 999 | sed 's/.*/Member &: fresh | 100 ?, 14 night, 251 ?/' > crew.roster
echo 'Last: fresh | 100 ?, 15 night, 250 ?' >> crew.roster
expect_exit 1 options crew.rules crew.roster
expect_lines 999 '^  115  *?  *travel$'
expect_lines 1 "day 115 can't be night"

# A whole company's rules, and a crew whose trip home was left out.
cat > company.rules <<'RULES'
duties day night travel rest training standby leave
offshore means day or night
work means offshore or travel or training or standby
off means rest or leave
at most 28 offshore in a row
at most 14 night in a row
at most 2 travel in a row
at most 5 training in a row
at most 7 standby in a row
at most 30 leave in a row
at most 35 work in a row
at least 2 off in a row
after night take 2 off before day
after 7 night take 4 off before night
after 7 offshore take 7 off before offshore
after 14 offshore take 14 off before offshore
after 21 offshore take 21 off before offshore
after 3 standby take 2 off before standby
after training take 1 rest before offshore
after 14 leave take 30 work before leave
between offshore and off take 1 travel
RULES
seq 200 | sed 's/.*/Member &: fresh, 2 rest | travel, 14 day, rest, 12 ?/' > stranded.roster
expect_exit 1 options company.rules stranded.roster
expect_lines 200 "day 16 can't be rest"
expect_lines 200 '^    line '
expect_lines 200 '^    line 21 '

# Rosters that fail on different days and for different rules, after blank days. No duty but rest
# can go on for 40 days.
for blanks in 1 2 3 5 8 13 21 34 55 89; do
  for last in day night travel rest training standby leave; do
    for duty in day night travel training standby leave work; do
      echo "$blanks $last $duty: fresh, 2 $last | $blanks ?, 40 $duty"
    done
  done
done > varied.roster
expect_exit 1 options company.rules varied.roster
expect_lines 490 "can't be completed"

# Filling a year for 100 people. They all have to travel out first, so only day 1 is short.
{
  printf 'prefer rest\nneed 25 day\nneed 15 night\n'
  seq 100 | sed 's/.*/Member &: fresh, 2 rest | 365 ?/'
} > blank.roster
expect_exit 1 fill crew.rules blank.roster
expect_lines 100 '^Member [^?#]*$'
expect_lines 2 '^# Short'
expect_lines 2 '^# Short on 1: 0 of'
cp out filled.roster
expect_exit 1 fill crew.rules filled.roster
cmp out filled.roster
expect_exit 0 options crew.rules filled.roster

# Filling with every number at its limit.
printf 'prefer rest\nneed 10000 work on 1-10000\n' >> limit.roster
expect_exit 1 fill limit.rules limit.roster
expect_lines 1 '^Ann: rest, 9999 work | 10000 work$'
expect_lines 1 '^# Short on 1-10000: 1 of 10000 work$'

# A dead end is avoided however far off it is.
printf 'prefer work\nneed 1 work\n' >> far.roster
expect_exit 1 fill far.rules far.roster
expect_lines 1 '^Ann: fresh | 365 rest$'

# Carrying 100 people over, with the most days on each side. Half of them never traveled home, so
# their pasts have to keep the most days too.
{
  seq 50 | sed 's/.*/Home &: fresh, 9999 day, travel | 10000 rest/'
  seq 50 | sed 's/.*/Away &: fresh, 10000 day | day, 9999 rest/'
} > worked.roster
expect_exit 0 next crew.rules worked.roster 10000
expect_lines 50 '^Home [0-9]*: fresh, 28 rest | 10000 ?$'
expect_lines 50 '^Away [0-9]*: day, 9999 rest | 10000 ?$'
[ "$(grep -c '^warning: Away [0-9]* broke line 3 .* on day 1$' err)" = 50 ]
[ "$(grep -c '^warning: Away [0-9]* broke line 6 .* on day 2$' err)" = 50 ]
[ "$(grep -c '' err)" = 100 ]
sed -n '50,51p' out > next.roster
expect_exit 0 options crew.rules next.roster
expect_lines 1 'Owed at the start: 1 day for line 6 '

# One more day would be too many for options to read.
echo 'Last: fresh, day | 10000 rest' >> worked.roster
expect_exit 2 next crew.rules worked.roster 10000
expect_lines 0 ''
grep -q 'worked.roster:101: Last would need more than 10,000 days' err

# With "fresh" before them, any fewer than 10,000 days would make this run look too short.
printf 'duties day night rest\nat least 9999 day in a row\nafter night take 2 rest\n' > hitch.rules
seq 100 | sed 's/.*/Member &: fresh, 10000 day | 9999 day, rest/' > hitch.roster
expect_exit 0 next hitch.rules hitch.roster 10000
expect_lines 100 '^Member [0-9]*: fresh, 9999 day, rest | 10000 ?$'

if [ -w /dev/full ]; then
  for command in 'table crew.rules' 'fill crew.rules filled.roster' 'next crew.rules filled.roster 1'; do
    code=0
    "$PROGRAM" $command > /dev/full 2> err || code=$?
    [ "$code" = 3 ] || { echo "$command: lost output gave exit code $code"; exit 1; }
  done
fi

# Crew Rules to Lookup

`crew-rules` is for a coordinator who plans an offshore crew's work and rest. You write your company's
rules in one file, and a roster with some blank days in another. It shows which duties each person
may take on those days, so that the whole roster keeps to the rules.

## A first example
The rules are in examples/small.rules:

    duties day night rest
    at most 3 day or night in a row
    after night take 2 rest

The roster is in examples/small.roster. The days that Anil has just had come before the `|`, and the
five days to plan come after it. A `?` is a blank day, and a number repeats what follows it.

    Anil: 2 rest, night, rest | 2 ?, 2 day, ?

From the project's top folder, build the program and ask for his options:

    stet build
    tmp/main options examples/small.rules examples/small.roster

The second command prints:

    Anil
      Owed at the start: 1 day for line 3 (after night take 2 rest)
      days  written  may take
      1     ?        rest
      2     ?        day or rest
      3-4   day      day
      5     ?        day or night or rest

He has to rest on day 1, since he has had only one day of rest since his night. He isn't offered a
night on day 2, since he would then be owed rest on days 3 and 4, which are already taken.

## Commands
| Command | What it does |
|-|-|
| `options RULES ROSTER` | It shows the duties that each day may have. |
| `table RULES` | It prints the smallest table of the duties that someone may take next. |
| `fill RULES ROSTER` | It fills the blank days, and shows where you're short of people. |
| `next RULES ROSTER DAYS` | It starts the next roster from the one that was worked. |

The program exits with 1 if `options` or `fill` can't complete someone's roster, or `fill` leaves a
need short. It exits with 2 for a mistake in a file or on the command line, and with 3 if its output
was lost. Otherwise it exits with 0, even if it gives a warning, or tells of a breach or a dead end.

Its main answers are proved to follow from your rules, but reading the files and printing the answers
are only tested. [What's proved](#whats-proved) says more, and [Limits](#limits) says what to watch for.

## Rules
A rules file has these kinds of line.

| Line | Meaning |
|-|-|
| `duties day night travel rest` | Each day has one of these. This line comes first. |
| `offshore means day or night` | This names a group, for the lines below it. |
| `at most 14 offshore in a row` | No run is longer. |
| `at least 2 rest in a row` | A run that has begun can't end sooner. |
| `after night take 2 rest` | When a run of nights ends, the next 2 days are rest. |
| `after night take 2 rest before offshore` | When it ends, there's no offshore day until there have been 2 of rest. Other duties, such as travel, may come before or between them. |
| `after 8 offshore take 7 rest before offshore` | This is the same, but only for a run of 8 days or more. |
| `between offshore and rest take 1 travel` | Going either way needs at least 1 day of travel first. No duty may be on both sides. |

Wherever a rule names a duty, it can name a group, or several with `or`. In both kinds of file, `#`
begins a comment, and case doesn't matter. Nor do commas, except after a number in a person's days.

The rules are compiled into a lookup table, which you can print:

    tmp/main table examples/small.rules

It prints:

    7 states. Each cell is the state after that duty, or - if the duty isn't allowed.

    state  day  night  rest  first reached by
        0    1      2     0  fresh
        1    3      4     0  fresh, 1 day
        2    -      4     5  fresh, 1 night
        3    5      6     0  fresh, 2 day
        4    -      6     5  fresh, 1 day, 1 night
        5    -      -     0  fresh, 1 night, 1 rest
        6    -      -     5  fresh, 2 day, 1 night

Start at state 0, and look up each day's duty to find the next state.

If someone who keeps to the rules can be left with no duty at all, every command warns you and shows
how. Otherwise, if they can reach a point after which some duty can never be taken, it warns of the
first such row of the table:

    warning: the rules never again allow day or travel or rest after: fresh, 1 night

## Rosters
Each crew member has a line, with the days just before the roster, a `|`, and the days to plan. A
`?` is a blank day, a group is a day that's partly decided, and a number repeats what follows it.
This is Keisha's line in examples/march.roster:

    Keisha: 7 rest, travel, 10 day, travel, 4 rest | 4 ?, offshore, 5 ?

That roster goes with the Trinidad example's rules, which are made up:

    tmp/main options examples/trinidad.rules examples/march.roster

It prints a report for each of three people, and this is hers:

    Keisha
      Owed at the start: 3 days for line 11 (after 8 offshore take 7 rest before offshore)
      Owed when this run ends: 1 day for line 12 (between offshore and rest take 1 travel)
      days  written       may take
      1-3   ?             rest
      4     ?             travel
      5     day or night  day or night
      6     ?             day or night or travel
      7-10  ?             day or night or travel or rest

Each offer holds by itself, and taking one can rule out another, so write your choice in and run it
again. If a roster can't be completed, you get the first day that fails and the rules that cause it.

An offer can still lead to a dead end: however the days after the roster are filled, one comes with
no possible duty. If every way to complete the roster with that duty does, the report ends by naming
it, even where only an earlier breach led there:

    Days 1-2: day leads to a dead end after the roster
    Day 5: day or night leads to a dead end after the roster

If every way to complete it does, even with no days to plan, there's one line in place of those:

    Every way to fill this roster leads to a dead end after it.

The days owed for one line don't add up. If it has some owed at the start and some when this run
ends, the count starts again at the full number when the run ends.

A person can have only one line. Names are compared without their case, spaces, commas, invisible
marks, control characters or U+FFFD, and with ’ taken as '. So `J.R. O’Neil` is `J. R. O'Neil`. A name
that has only those ignored characters is refused, as an empty one is.

A number goes before its duty. On either side of the `|`, one that's followed by a comma is refused,
as in `day 14, travel`. **Without the comma, this slip can't be seen:** `day 14 travel` is read as
1 day and then 14 of travel.

The days before the `|` have to go back far enough to show what's owed, or the line is refused. Or
begin them with `fresh`, which is your word that at that point nothing was owed and no run, even of
rest, was under way. So a new hire who has to travel out is `fresh, 2 rest`, and not just `fresh`.
Under a `between` line, even `30 rest` doesn't go back far enough, since it doesn't show the trip home.

## Filling a roster
`fill` drafts everyone's days, and shows where you're short. Two more kinds of line tell it how. They
may come anywhere in a roster file, and don't change what `options` answers.

| Line | Meaning |
|-|-|
| `prefer rest` | Spare people take this duty. `fill` needs this line, and there can be only one. |
| `need 2 day` | At least 2 people have that duty, on each day of the longest roster. |
| `need 1 day or night on 8-14` | This is the same, for one day or a range. Each day has to be in someone's roster. |

Both take groups and `or`. A person counts toward every need that their duty fits, and toward none
after their roster ends. A line with a colon is always a person's. This fills ten days for three people:

    tmp/main fill examples/trinidad.rules examples/manned.roster

It prints:

    prefer rest
    need 1 day
    need 1 night on 1-4
    Anil: 7 rest, travel, 5 night | 2 night, travel, 2 rest, travel, 4 day
    Keisha: 7 rest, travel, 10 day, travel, 4 rest | 3 rest, travel, 2 day, travel, 3 rest
    Marlon: fresh, 2 rest | travel, 3 day, travel, 5 rest
    # Short on 1: 0 of 1 day
    # Short on 3-4: 0 of 1 night

That's a roster file, without your comments. You can edit it and give it back to `fill` or `options`.
Its days then count as written, so put a `?` on any that may change.

Anyone who can't be completed keeps the days that you wrote, and counts for nothing on any day. Their
line ends with the first day that fails, as in `# can't be completed: day 4`, and `options` says why.
A filled line that leads to a dead end ends with `# leads to a dead end`.

Each person, in the file's order, gets their best completion, by these tests in turn:

1. It avoids a dead end, if any completion does.
2. It leaves the fewest places short, summed over all needs and days, given who's been filled so far.
3. It has the most days of preferred duties.
4. Where two completions first differ, its duty comes earlier in the `duties` line.

`fill` goes round again until a whole round changes nothing. It doesn't share the work out, so
**those listed first tend to work most.** And it changes one person at a time, so **changing several
people together might leave fewer places short.**

## Starting the next month
`next RULES ROSTER DAYS` moves everyone's days across the `|`, and gives them `DAYS` blank days, from
1 to 10,000. Say that you've filled examples/april.roster:

    tmp/main fill examples/trinidad.rules examples/april.roster > worked.roster

That file then holds:

    prefer rest
    need 1 day
    need 1 night on 1-4
    Anil: fresh, 5 day | 2 day, travel, 7 day, travel, 7 day, travel, 11 day
    Keisha: 7 rest, travel, 10 day, travel, 4 rest | 9 rest, travel, day, travel, 5 rest, travel, day, travel, 10 rest
    Marlon: 7 rest, travel, 2 night | 4 night, travel, 25 rest
    # Short on 3: 0 of 1 day

At the month's end, correct that file to what was really worked, and start May from it:

    tmp/main next examples/trinidad.rules worked.roster 31 > may.roster

The new file holds:

    prefer rest
    need 1 day
    Anil: fresh, travel, 7 day, travel, 7 day, travel, 11 day | 31 ?
    Keisha: 7 rest, travel, day, travel, 5 rest, travel, day, travel, 10 rest | 31 ?
    Marlon: 2 night, travel, 25 rest | 31 ?

That's ready for `options` or `fill`. It has any `prefer` line and the needs without `on`, and none
of your comments.

Each person's past and roster are joined, and the last 28 days are the new past, or all of them if
there are fewer. Days that broke a rule are carried like any others. Your `fresh` stays if no day was
cut. Otherwise it's left off, unless the days wouldn't go back far enough without it, as after long
leave.

**More than 28 days are kept where `fresh` would hide something:** a debt that's still unpaid, or the
start of a run that a rule is still counting. You then get the fewest days that show it. With the
example's rules, `fresh, 14 day | 31 rest` has no trip home, so it becomes `day, 31 rest`, and the
travel is still owed.

**More are also kept where `fresh` would make up a breach,** by cutting a run so that it looks too
short. If the last 28 days begin with the end of a week's rest, and need `fresh`, the past begins
`fresh, 2 rest` and not `fresh, rest`. You get the fewest days that lose nothing, and show no breach
on a day where your old line shows none of that rule. If that's over 10,000, the file is refused.

`next` also refuses a file in which someone has a choice of duties on a day, such as `?`, or a roster
that's shorter than the longest. It names the first such person's line.

`next` warns on standard error of each line of the rules that someone broke after their `|`, with the
first such day, whether or not that day is kept:

    warning: Anil broke line 5 (at most 14 offshore in a row) on day 1

These come in order of people and then of lines, after any warning about the rules. It still prints
the file, and exits with 0. A file that's refused gets none.

## What's proved
The table is proved to accept exactly the rosters that your rules do, and to be as small as it can be.
A duty is proved to be offered just if the whole roster can be completed with it, counting any rest
that's owed at the start. `fill` is proved to keep to the rules and to tell of every shortage. `next`
is proved to carry over all that's owed, and to make up no breach.

Reading the two files, and putting the answers into words, are only tested. `stet prove` checks the
proofs, and `stet test --scripts` runs the tests.

### The proofs in detail
These hold for any rules and any roster, from when the files have been read until the answer is put
into words. They don't say that the program finishes. They take every `fresh` as true, even one that
`next` added. What a rule means is defined in src/rules.stet, by the days themselves.

- **The table accepts exactly the rosters that the rules accept.** One step, merging states, is
  checked each time that a table is made. That check is proved, and stops the program if states with
  different choices were merged. The other steps are proved outright.
- **The table is the smallest possible.** No two of its states have the same future choices, and no
  table with fewer states accepts the same rosters. This relies on the same check.
- **A duty is offered for a day if, and only if, the whole roster can be completed with it.** When
  days are joined into lines, each is in just one, with what was written and offered for that day.
- **A duty is named as leading to a dead end if, and only if, it's offered and no completion with it
  can be carried on for ever,** that is, for any number of days within the rules. The "Every way"
  line takes their place just if no completion can. This also holds after an earlier breach.
- **A roster is called impossible only if it is,** and the day that's named is the first that fails.
  The lines that are blamed are enough to make that day fail, and none of them could be left out.
  A different set of lines might be shorter.
- **Rest owed at the start is never forgotten.** Each roster is judged together with the days before
  it, even if those broke a rule. Unless a line says `fresh`, it's only accepted if no earlier days
  could change which rosters are allowed.
- **The days owed are those that the rules demand.** Under `at least`, they're the days that the run
  still needs. Under `after` or `between`, those owed "at the start" must be had before any duty that
  the rule holds back, and no more are needed until another run ends. Days are owed "when this run
  ends" just if a long enough run is under way. A `between` line gets the larger debt of its two
  directions.
- **A filled line keeps what you wrote and obeys the rules,** including what's owed at the start. It
  leads to a dead end only if every completion does, and is marked just then. Everyone who can be
  completed is filled.
- **Every shortage is told, and no false one,** counting only the people who can be completed. Each
  day on which a need is short is told once, with the right head count. Shortages come in order of
  days, and days in a row with the same count are joined. What a need means is defined in
  src/manning.stet.
- **No one person could be filled in a better way,** by the four tests, with the others left as they
  are. So nobody could leave fewer places short, except by a dead end that they can avoid.
- **`next` gives everyone a new past, which is their own latest days,** in order and unchanged: at
  least 28, or all of them. It passes the checks that `options` makes of a past, since it goes back
  far enough and has at most 10,000 days. That the printed file can be read again is only tested.
- **Cutting a past doesn't change which later rosters your rules allow.** That's only for the rules
  that you gave to `next`. If you tighten them afterward, a `fresh` that it added can hide owed rest,
  so change the rules first.
- **`next` never makes up a breach.** Each one that a new past shows is one that your old line shows,
  of the same rule on the same date. And `options` only reports an earlier breach that the line shows.
  A real one from before the old `|` can still be cut off unsaid.
- **For a person and a line of the rules, `next` finds a breach just if a day after the `|` broke
  it,** and finds the first such day. That it asks this of every person and line, and prints the
  answers in order, is only tested.
- **`next` accepts only finished rosters,** with one duty for each day, and all of the same length.
  It accepts all of those in which nobody's past and roster come to more than 10,000 days.

### What's only tested
These are only tested, mostly by running the commands on random files with three to six duties, and
comparing what they print with a slow, plain reading of the rules:
- Reading the two files, which includes finding where lines and comments end, turning a `between`
  line into its two directions, and refusing a line that isn't understood, repeats a name, has a
  duty on both sides, has a comma after a count of days, is over a limit, is a second `prefer` or
  needs a day that's in nobody's roster.
- Which names count as the same or as empty, and that a printed name counts as the one you wrote.
- Passing what was read to the proved code, the wording and layout of its answers, and exit codes.
- That `fill` takes people in the file's order, which decides which draft you get, that its rounds
  end, and that what it prints can be read again.
- That `next` keeps no more days than it has to, where it puts `fresh`, whose line it refuses, that it
  carries `prefer` and the right needs over, and that `options` accepts what it prints.
- That `options` finds each rule's latest earlier breach, the two warnings about the rules, and the
  table's "first reached by" column.
- That a past which goes back far enough is accepted, and that the program's checks on its own
  work, such as the one on merging, never do stop it.

## Limits
- `fill` doesn't look past the roster's end, so day 1 of the next month is often short. It helps to
  plan one more day, and drop it before you run `next`.
- The Trinidad example allows work with no rest day, since travel ends a run offshore. `fill` makes
  use of that, as it does in Anil's April above.
- `after 6 work take 1 rest` waits for the run to end, and doesn't limit it. For that, you need
  `at most 6 work in a row`. A rule that forbids nothing gets no warning.
- A duty's or a group's name is refused if it has a capital İ, or an accent that's stored as a
  separate mark.

### Size and speed
A crew member may have 10,000 days in all before the `|`, and 10,000 after it. A number in a rule
may be up to 1,000,000, and a need may be for up to 10,000 people. More is refused. Write numbers
without commas.

Beyond that there's no limit but memory. The example's table has 72 states, and planning a year with
it for 1,000 people takes under a second. Debts that can run side by side multiply the states: a
table of 1.3 million took 5 seconds and 1.2 GB. Blank days cost more with a large table: with
147,000 states, a blank year took over half a second for each person. If the table has a dead end,
each roster is worked through twice.

A whole company's rules can take seconds for each person's blank year. One long limit added to them,
such as `at most 180 work or rest in a row`, can make any command take minutes and gigabytes.

With the example's rules, `fill` takes under a second for a year for 100 people. It works through
each roster again in every round, so with a large table it takes several times as long as `options`.

With those rules, `next` takes well under a second for a month for 1,000 people. With 10,000 days on
each side of the `|` for all of them, it took 6 seconds and 600 MB.

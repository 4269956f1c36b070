# Crew Rules to Lookup

`crew-rules` compiles offshore work and rest rules into the smallest table of the duties that a crew
member may take next, and uses it to show what can go on the blank days of a roster.

    stet build
    tmp/main table examples/small.rules
    tmp/main options examples/trinidad.rules examples/march.roster

It exits with 1 if someone's roster can't be completed, with 2 for a mistake in a file or on the
command line, and with 3 if its output was lost.

## Rules

    duties day night rest
    at most 3 day or night in a row
    after night take 2 rest

`table` turns those into this. Start at state 0, and look up each day's duty to find the next state.

    state  day  night  rest  first reached by
        0    1      2     0  fresh
        1    3      4     0  fresh, 1 day
        2    -      4     5  fresh, 1 night
        3    5      6     0  fresh, 2 day
        4    -      6     5  fresh, 1 day, 1 night
        5    -      -     0  fresh, 1 night, 1 rest
        6    -      -     5  fresh, 2 day, 1 night

| Line | Meaning |
|-|-|
| `duties day night travel rest` | Each day has one of these. This line comes first. |
| `offshore means day or night` | Names a group, for the lines below it. |
| `at most 14 offshore in a row` | No run is longer. |
| `at least 2 rest in a row` | A run that has begun can't end sooner. |
| `after night take 2 rest` | When a run of nights ends, the next 2 days are rest. |
| `after night take 2 rest before offshore` | When it ends, there's no offshore day until there have been 2 of rest. Other duties, such as travel, may come before or between them. |
| `after 8 offshore take 7 rest before offshore` | The same, but only for a run of 8 days or more. |
| `between offshore and rest take 1 travel` | Going either way needs at least 1 day of travel first. No duty may be on both sides. |

Wherever a rule names a duty, it can name a group, or several with `or`. In both kinds of file, case
and commas don't matter, and `#` begins a comment. If someone who keeps to the rules can be left with
no duty at all, both commands warn you and show how. Otherwise, if they can reach a point after
which some duty can never be taken, both warn of the first such row of the table:

    warning: the rules never again allow day or travel or rest after: fresh, 1 night

## Rosters
Each crew member has a line, with the days just before the roster, a `|`, and the days to plan. A
`?` is a blank day, a group is a day that's partly decided, and a number repeats what follows it.

    Keisha: 7 rest, travel, 10 day, travel, 4 rest | 4 ?, offshore, 5 ?

With examples/trinidad.rules, `options` prints:

    Keisha
      Owed at the start: 3 days for line 11 (after 8 offshore take 7 rest before offshore)
      Owed when this run ends: 1 day for line 12 (between offshore and rest take 1 travel)
      days  written       may take
      1-3   ?             rest
      4     ?             travel
      5     day or night  day or night
      6     ?             day or night or travel
      7-10  ?             day or night or travel or rest

Each offer holds by itself, and taking one can rule out another, so write your choice in and run it
again. If a roster can't be completed, you get the first day that fails and the rules that cause it.

An offer can still lead to a dead end: however the days after the roster are filled, one comes with
no possible duty. If every way to complete the roster with that duty does, the report ends by naming
it, even where only an earlier breach led there:

    Days 1-2: day leads to a dead end after the roster
    Day 5: day or night leads to a dead end after the roster

If every way to complete it does, even with no days to plan, there's one line in place of those:

    Every way to fill this roster leads to a dead end after it.

The days owed for one line don't add up. If it has some owed at the start and some when this run
ends, the count starts again when the run ends.

The days before the `|` have to go back far enough to show what's owed, or the line is refused. Or
begin them with `fresh`, which is your word that at that point nothing was owed and no run, even of
rest, was under way. So a new hire who has to travel out is `fresh, 2 rest`, and not just `fresh`.
Under a `between` line, even `30 rest` doesn't go back far enough, since it doesn't show the trip home.

## What's proved
These hold for any rules and any roster, from when the files have been read until the answer is put
into words. They don't say that a run finishes. What a rule means is defined in src/rules.stet, by
the days themselves and without counters.

- **The table accepts exactly the rosters that the rules accept.** That's proved outright for the
  counters and their combination. The merging is checked on every run, by a proved check that stops
  the program if it ever joined states with different choices.
- **The table is the smallest possible.** No two of its states have the same future choices, and no
  table with fewer states accepts the same rosters. That merging never keeps such states apart is
  proved outright, and the rest relies on the check above.
- **A duty is offered for a day if, and only if, the whole roster can be completed with it.** When
  days are joined into lines, each is in just one, with what was written and offered for that day.
- **A duty is named as leading to a dead end if, and only if, it's offered and no completion with it
  can be carried on for ever,** that is, for any number of days within the rules. The "Every way"
  line takes their place just if no completion can. This also holds after an earlier breach.
- **A roster is called impossible only if it is,** and the day that's named is the first that fails.
  The lines that are blamed are enough to make that day fail, and none of them could be left out.
  A different set of lines might be shorter.
- **Rest owed at the start is never forgotten.** Each roster is judged together with the days before
  it, even if those broke a rule. Unless a line says `fresh`, it's only accepted if no earlier days
  could change which rosters are allowed.
- **The days owed are those that the rules demand.** An `at least` rule lets a run end once it has
  had them, and no sooner. A follow-up holds its duties back until they've been had, and after that
  only for a run that ends within the roster. Its full days are owed "when this run ends" just if a
  long enough run is under way. A `between` line gets the larger debt of its two directions.

These are only tested, mostly by running both commands on random files with three to six duties, and
comparing what they print with a slow, plain reading of the rules:
- Reading the two files, which includes finding where lines and comments end, turning a `between`
  line into its two directions, and refusing a line that isn't understood, repeats a name, has a
  duty on both sides or is over a limit.
- Passing what was read to the proved code, the wording and layout of its answers, and exit codes.
- Earlier breaches, the two warnings on standard error, and the table's "first reached by" column.
- That a past which goes back far enough is accepted, and that the program's checks on its own
  work, such as the one on merging, never do stop it.

## Size
A crew member may have 10,000 days in all before the `|`, and 10,000 after it. A number in a rule
may be up to 1,000,000. More is refused. Write numbers without commas, which count as spaces.

Beyond that there's no limit but memory. The example's table has 72 states, and planning a year with
it for 1,000 people takes under a second. Debts that can run side by side multiply the states: a
table of 1.3 million took 5 seconds and 1.2 GB. Blank days cost more with a large table: with
147,000 states, a blank year took over half a second for each person. If the table has a dead end,
each roster is worked through twice.

# Reviews

## 2027-01-08: the whole program, as of 3464d71
I found no wrong offer, draft or shortage, and no debt that `next` loses under unchanged rules. There
are two small bugs, which both take a very odd name, and some gaps for the owner to decide.

### What I tried
- About 69,000 random rule and roster files against a brute-force model of my own: the offers, dead
  ends, earlier breaches, drafts, shortages and `fill`'s exit code. All agreed.
- About 11,000 random crews carried through four months by `next`, with rule numbers around 28.
  Apart from earlier breaches, `options` said the same each month as it did for the uncut history.
- A year of `fill`, `next` and `options` in turn, `fill` piped into `next`, and a file cut short.
- Byte order marks, CRLF, Latin-1, tabs and invisible marks, names that look like other lines, odd
  numbers, and the edges of `DAYS`.
- `fill` for 1,000 people for a year (4 s) and for 10 people for 10,000 days (1 s), `next` for 20,000
  people (under 1 s), and impossible rosters under a table of 147,000 states (under 2 s each).

The cases below use examples/trinidad.rules, unless they say otherwise.

### Bugs
1. **`fill` can print a file that can't be given back.**
   - Input: `printf 'prefer rest\nA\001: fresh | day\nA\002: fresh | day\n'`.
   - Right answer: a file that `fill` and `options` accept, as README.md promises. They accept the
     input, and `next` keeps such names apart.
   - What it did: `fill` printed both names as `A` and U+FFFD. `options` then refused that file,
     saying that the name "already has a line".
2. **`options` can refuse what `next` prints.**
   - Input: `printf '# May\n\357\273\277: fresh | day\n'`, where the first person's name is only a
     byte order mark, and there's no `prefer` or `need`.
   - Right answer: a file that `options` accepts, by rule 11 of NOTES.md, or else both commands refuse
     the input.
   - What it did: `options` accepted the input, and `next` exited with 0. `options` refused the new
     file, with `expected "NAME: DAYS BEFORE | DAYS TO PLAN"` for line 1.

### For the owner to decide
Each of these follows a ticket, README.md or NOTES.md, but could hurt. The worst is first.

1. **After `next`, people who kept every rule are reported as having broken one.**
   `Anil: fresh, 7 rest | rest, travel, 7 day, travel, 7 day, travel, 10 day` breaks nothing. `next`
   starts his past with `fresh, rest, travel`, and `options` then says `Broken 27 days before the
   start: line 8 (at least 2 rest in a row)`. He had 8 days of rest. NOTES.md mentions this, but it
   isn't rare. I took 12 people from `fresh, 2 rest` through `fill` and `next` for 12 months of 30
   days, with `prefer rest`, `need 5 day` and `need 3 night`. In 8 of the months, 3 people were
   wrongly reported. With 31-day months nobody was. May `next` keep more days to avoid this?
2. **A `fresh` that `next` added can hide owed rest once the rules change.** `next` turns
   `Anil: fresh, 14 day | travel, 29 rest` into `fresh, 28 rest`. Now add the rule
   `after 14 offshore take 35 rest before offshore`. With his whole history he's owed 6 days, and
   can't go offshore until day 8. With the new file he's offered it on day 2, with no warning, as that
   `fresh` is taken for your word. Until this is decided, change the rules before you run `next`.
3. **A real breach in a month's first days can pass through `next` unsaid.**
   `Anil: 7 rest, travel, 14 day | day, travel, 10 rest, travel, 5 day, travel, 11 rest` has 15 days
   offshore in a row. `next` says nothing, and nor does `options` for the new file. Only `options` on
   the old file shows it. Should `next` warn of a breach that it cuts?
4. **A tab or a direction mark in a name lets that person have a second line later.** Such marks can
   come with a pasted name. `next` and `fill` print them as U+FFFD, and the name then no longer
   matches its plain form. Take `Anil: fresh | 7 night` with U+200E before the name, and add
   `Anil: fresh | 3 ?`. That's refused in the old file. In the one that `next` prints it's accepted,
   and the second Anil is offered `night` on day 1.
5. **One bad day makes `fill` report someone's good days as short.** With `prefer rest`, `need 1 day`
   and `Anil: fresh | 15 day`, only day 15 fails, but it prints `# Short on 1-15: 0 of 1 day`.
6. **A whole company's rules take minutes for a blank year.** With the 21 lines of company.rules in
   test/run.sh, 20 people with `fresh, 2 rest | 365 ?` took 48 s in `options`, and 130 s in `fill`
   with `need 6 day` and `need 4 night`. That's 2.4 s each in `options`, where README.md says "over
   half a second". Filling a month for 30 people took 1 s.

The open question in NOTES.md still needs an answer. `next` does what it says there.

## 2027-01-08: a second look, as of a3f9c43
The code is the same as in the review above, so its findings stand. I found no wrong table, warning,
debt or blame. There are two more small bugs, both about names, and six more gaps. The first two gaps
matter more than the bugs.

### What I tried
- About 20,000 random rules files against a model of my own: each cell of `table`, that no states
  could be merged, "first reached by", and both warnings. With them, the days owed for 109,000 people,
  and the day and lines blamed for 31,000 impossible rosters. All agreed.
- About 48,000 pasts without `fresh`. None was accepted that should have been refused. About 400 were
  refused needlessly, each for a rule that forbids nothing (see gap 3).
- Links, pipes, a folder, odd file names, UTF-16, swapped and doubled files, the output of `table` and
  `options` as input, closed or full outputs, slips in a roster line, and names in other scripts.
- A company's rules in 8 orders (about 1 s each), yearly limits, and about 100 long, impossible
  rosters under that company's rules (under 1 s each).
- The gaps that README.md names for `fill`, and a year filled month by month against one filled at once.

The cases below use examples/trinidad.rules, unless they say otherwise.

### Bugs
1. **A name that differs only in spacing can have a second line.**
   - Input: `J.R. Singh: fresh | 7 night`, and then `J. R. Singh: fresh | ?`.
   - Right answer: exit 2. NOTES.md allows a crew member one line, "whatever the name's case, spacing,
     commas or invisible marks". If only extra spaces between words are meant, it should say so.
   - What it did: `options` exited with 0, and planned two people. It also accepts `De Souza` with
     `DeSouza`, and `O'Neil` with `O’Neil`, though NOTES.md promises nothing about apostrophes.
2. **A duty's name is refused if it has a capital İ.**
   - Input: a rules file of just `duties İzin rest`.
   - Right answer: a table, as for `duties izin rest`. The name is all letters, as NOTES.md asks.
   - What it did: it exited with 2, saying `expected a name, which begins with a letter`. It says the
     same of `día` if the accent is stored as a separate mark, which looks no different.

### For the owner to decide
Each of these follows a ticket, README.md or NOTES.md, but could hurt. The worst is first.

1. **Filling month by month leaves day 1 of most months short, even with plenty of people.** `fill`
   leaves the spare people at rest on the last day, so they can't be offshore on the next. Take 40
   people with `fresh, 2 rest | 31 ?`, and `prefer rest`, `need 1 day` and `need 1 night`, through
   `fill` and `next` for January to December. Day 1 was short in 9 of the 11 later months. With 31 days
   in every month, all 11 began with nobody offshore at all. The month before gives no warning. Filled
   at once, the year is short only on its very first day. Should `fill` look past the month's end?
2. **`fill` can give someone a year without a day of rest.** For those 40 people and `365 ?`, it gives
   the first `travel, 7 day, travel, 7 day` and so on, with no rest, while 36 others get `365 rest`.
   README.md says only that those listed first "tend to work most". It's within the example's rules,
   since one day of travel ends a run offshore, and `fill` seeks that out. Anil's April in README.md
   is the same. Should the example limit days of work in a row, travel included?
3. **A rule that forbids nothing gets no warning.** `duties work rest` and `after 6 work take 1 rest`
   read like "rest on the seventh day". But `after` waits for the run to end, so the table has one
   state. With `prefer rest` and `need 1 work`, `fill` turns `fresh | 30 ?` into `30 work`, and exits
   with 0. Should there be a warning, as there is for rules that forbid too much?
4. **A count written after its duty goes to the next duty, across the comma.**
   `Anil: 7 rest, travel, day 14, travel | 3 ?` is read as 1 day and 14 travel, which hides 7 days of
   owed rest. With `prefer rest` and `need 1 day`, `fill` gives him `3 day`, and exits with 0. It shows
   only in the reprinted past, or as a breach of the travel limit in `options`. Should a number just
   before a comma be refused?
5. **`fill` reports shortages that the crew could cover, even with three people.** Give P1, P2 and P3
   `fresh, 2 rest | 30 ?`, with `prefer rest`, `need 1 day on 2-30` and `need 1 night on 2-30`. It
   prints `# Short on 9: 0 of 1 night`. Write P2's days as `7 ?, day, 22 ?`, and nothing is short.
   README.md warns of this, but the output doesn't, and could be read as a need for more people.
6. **One long limit makes every command slow, however small the roster.** Add
   `at most 180 work or rest in a row` to company.rules in test/run.sh. For just `A: fresh | 30 rest`,
   `options` and `next` each took over 100 s and 4.4 GB. I stopped `table` at over 11 GB.

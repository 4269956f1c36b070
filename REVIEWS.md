# Reviews

## 2027-01-08: the whole program, as of 3464d71
I found no wrong offer, draft or shortage, and no debt that `next` loses under unchanged rules. There
are two small bugs, which both take a very odd name, and some gaps for the owner to decide.

### What I tried
- About 69,000 random rule and roster files against a brute-force model of my own: the offers, dead
  ends, earlier breaches, drafts, shortages and `fill`'s exit code. All agreed.
- About 11,000 random crews carried through four months by `next`, with rule numbers around 28.
  Apart from earlier breaches, `options` said the same each month as it did for the uncut history.
- A year of `fill`, `next` and `options` in turn, `fill` piped into `next`, and a file cut short.
- Byte order marks, CRLF, Latin-1, tabs and invisible marks, names that look like other lines, odd
  numbers, and the edges of `DAYS`.
- `fill` for 1,000 people for a year (4 s) and for 10 people for 10,000 days (1 s), `next` for 20,000
  people (under 1 s), and impossible rosters under a table of 147,000 states (under 2 s each).

The cases below use examples/trinidad.rules, unless they say otherwise.

### Bugs
1. **`fill` can print a file that can't be given back.**
   - Input: `printf 'prefer rest\nA\001: fresh | day\nA\002: fresh | day\n'`.
   - Right answer: a file that `fill` and `options` accept, as README.md promises. They accept the
     input, and `next` keeps such names apart.
   - What it did: `fill` printed both names as `A` and U+FFFD. `options` then refused that file,
     saying that the name "already has a line".
2. **`options` can refuse what `next` prints.**
   - Input: `printf '# May\n\357\273\277: fresh | day\n'`, where the first person's name is only a
     byte order mark, and there's no `prefer` or `need`.
   - Right answer: a file that `options` accepts, by rule 11 of NOTES.md, or else both commands refuse
     the input.
   - What it did: `options` accepted the input, and `next` exited with 0. `options` refused the new
     file, with `expected "NAME: DAYS BEFORE | DAYS TO PLAN"` for line 1.

### For the owner to decide
Each of these follows a ticket, README.md or NOTES.md, but could hurt. The worst is first.

1. **After `next`, people who kept every rule are reported as having broken one.**
   `Anil: fresh, 7 rest | rest, travel, 7 day, travel, 7 day, travel, 10 day` breaks nothing. `next`
   starts his past with `fresh, rest, travel`, and `options` then says `Broken 27 days before the
   start: line 8 (at least 2 rest in a row)`. He had 8 days of rest. NOTES.md mentions this, but it
   isn't rare. I took 12 people from `fresh, 2 rest` through `fill` and `next` for 12 months of 30
   days, with `prefer rest`, `need 5 day` and `need 3 night`. In 8 of the months, 3 people were
   wrongly reported. With 31-day months nobody was. May `next` keep more days to avoid this?
2. **A `fresh` that `next` added can hide owed rest once the rules change.** `next` turns
   `Anil: fresh, 14 day | travel, 29 rest` into `fresh, 28 rest`. Now add the rule
   `after 14 offshore take 35 rest before offshore`. With his whole history he's owed 6 days, and
   can't go offshore until day 8. With the new file he's offered it on day 2, with no warning, as that
   `fresh` is taken for your word. Until this is decided, change the rules before you run `next`.
3. **A real breach in a month's first days can pass through `next` unsaid.**
   `Anil: 7 rest, travel, 14 day | day, travel, 10 rest, travel, 5 day, travel, 11 rest` has 15 days
   offshore in a row. `next` says nothing, and nor does `options` for the new file. Only `options` on
   the old file shows it. Should `next` warn of a breach that it cuts?
4. **A tab or a direction mark in a name lets that person have a second line later.** Such marks can
   come with a pasted name. `next` and `fill` print them as U+FFFD, and the name then no longer
   matches its plain form. Take `Anil: fresh | 7 night` with U+200E before the name, and add
   `Anil: fresh | 3 ?`. That's refused in the old file. In the one that `next` prints it's accepted,
   and the second Anil is offered `night` on day 1.
5. **One bad day makes `fill` report someone's good days as short.** With `prefer rest`, `need 1 day`
   and `Anil: fresh | 15 day`, only day 15 fails, but it prints `# Short on 1-15: 0 of 1 day`.
6. **A whole company's rules take minutes for a blank year.** With the 21 lines of company.rules in
   test/run.sh, 20 people with `fresh, 2 rest | 365 ?` took 48 s in `options`, and 130 s in `fill`
   with `need 6 day` and `need 4 night`. That's 2.4 s each in `options`, where README.md says "over
   half a second". Filling a month for 30 people took 1 s.

The open question in NOTES.md still needs an answer. `next` does what it says there.

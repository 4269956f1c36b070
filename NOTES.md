# Notes

## Rules that must always hold
1. The table accepts exactly the rosters that my written rules accept.
2. The table is as small as it can be: no two states have the same future choices.
3. I'm offered a duty for a day if, and only if, the whole roster can still be completed with it.
4. Rest owed at the start of a roster is never forgotten.
5. A line that the program doesn't understand is refused, and never skipped.
6. I'm told that a duty leads to a dead end if, and only if, it's offered and no completion with it
   can be carried on for ever within the rules. The "Every way" line stands for all of them.
7. Every line that `fill` fills keeps what I wrote and obeys my rules. It leads to a dead end only if
   every completion does.
8. `fill` tells me of every shortage, and of no false one.
9. No one person could be filled another way, within rule 7, to leave fewer places short.
10. `options` never refuses what `fill` or `next` prints, with the same rules, and a person's printed
    name still counts as the one that I wrote.
11. `next` carries everyone over, and each new past is that person's own latest days, in order, with
    none changed.
12. `next` tells me of every rule that someone broke in the roster just worked. It never makes up a
    breach, in a warning or in a new past.

## Other rules that a user would notice

### Reading the files
- A mistake in either file stops the run before anything is printed.
- A word processor's soft line break or page break ends a line, and so a comment. Messages number
  lines as a text editor does, without counting those.
- A duty's or a group's name begins with a letter, goes on with letters, digits, - or _, and is
  printed in lower case. It can't be `fresh`, or a word that shapes a rule, such as `after` or `or`.
- A person's name is printed with U+FFFD in place of a control character, even a tab. Direction marks
  and U+10FE80 to U+10FEFF count as control characters, there and when people's names are compared.
- A rule that holds back the very duty that it demands is refused. If a `between` line also has a
  duty on both sides, that message comes first, naming the first such duty in the `duties` line.

### Debts and breaches
- A roster may end with rest owed, or with a run that's still short of its `at least`. That passes
  to the next roster. A run that's too short is a breach on the day after it, so if it ends one
  month, it's the next month's `next` that warns of it, for day 1.
- Debts come from the listed past. The coordinator can't type a debt, or a state's number.
- One day of rest counts toward every rule that's owed rest.
- A breach cancels no debt, and none lapses with time.
- During a run that will start a rule's count again, what's left of an older debt is shown only if
  it holds back one of that run's own duties.
- If the listed past broke a rule, the roster is still planned or filled. Only `options` reports
  that, and only each rule's latest breach.
- A line shows a breach only if no earlier days could excuse it. So without `fresh`, a run that
  begins on the first listed day is never too short.
- Whether a past goes back far enough, and whether cutting it loses anything, are asked of each rule
  by itself. Without `fresh`, anything may have come first, even a breach or a duty that isn't listed.

### Reports and warnings
- A roster that can't be completed doesn't stop the others from being planned.
- If separate sets of rules each make a roster impossible, only one set is named. Later lines are
  left out first. A `between` line is one rule, and is blamed whole.
- Days in a row that name the same duties for a dead end share a line, even if they were written
  differently.
- Every command prints the same warning about the rules, whoever is planned.

### Needs
- Needs don't add up. If one is written twice, the same people meet both, but each is listed, and
  each counts its own places short.
- The days after `on` are counted from 1, and are written in digits with no spaces, as in `8-14`. A
  day in nobody's roster is reported only once every line has been read. The days of someone who
  can't be completed still count as a roster, there and for the longest one.

### Finished rosters
- To `next`, a day is a choice if what's written covers two or more duties, even if the rules allow
  only one. So a group of one duty isn't a choice, and nor is `?` if there's only one duty.
- If someone has both a choice and a short roster, `next` tells of their first choice.

# Notes

## Open questions
None.

## Rules that must always hold
1. The table accepts exactly the rosters that my written rules accept.
2. I'm offered a duty for a blank day only if the whole roster can still be completed with it.
3. No duty that would complete the roster is kept from me.
4. Rest owed at the start of a roster is never forgotten.
5. The table is as small as it can be: no two states have the same future choices.
6. A line that the program doesn't understand is refused, and never skipped.
7. I'm told that a duty leads to a dead end if, and only if, it's offered and no completion with it
   can be carried on for ever within the rules. The "Every way" line stands for all of them.
8. Every line that `fill` fills keeps what I wrote and obeys my rules, including what's owed at the
   start. It leads to a dead end only if every completion does.
9. `fill` tells me of every shortage, and of no false one.
10. No one person could be filled another way, within rule 8, to leave fewer places short.
11. `options` never refuses what `fill` or `next` prints, with the same rules, and a printed name
    still counts as the one that I wrote.
12. `next` carries everyone over, and each new past is that person's own latest days, in order, with
    none changed.
13. `next` never makes up a breach.
14. `next` tells me of every rule that someone broke in the roster just worked, and of no other.

## Other rules that a user would notice
- A roster may end with rest owed, or with a run that's still short of its `at least`. That passes
  to the next roster.
- Debts come from the listed past. The coordinator can't type a debt, or a state's number.
- Debts don't add up. If a second run ends while days are owed under the same rule, the count starts
  again at the full number. One day of rest counts toward every rule that's owed rest.
- If the listed past broke a rule, the roster is still planned or filled, and only `options` reports
  the breach. A breach cancels no debt, and none lapses with time. So if a trip home was never
  listed, travel is still owed after a month of rest.
- A name begins with a letter, goes on with letters, digits, - or _, and is printed in lower case.
  It can't be `fresh`, or a word that shapes a rule, such as `after` or `or`.
- A word processor's soft line break or page break ends a line, and so a comment. Messages number
  lines as a text editor does, without counting those.
- A rule that holds back the very duty that it demands is refused. So is a `between` line with a
  duty on both sides, and that message comes first, naming the first such duty in the `duties` line.
- Whether the days before the `|` go back far enough is asked of each rule by itself, supposing that
  anything may have come before them, even a breach or a duty that isn't listed.
- A mistake in either file stops the run before anything is printed. A roster that can't be
  completed doesn't stop the others from being planned.
- A `between` line is one rule. It's blamed whole, and shows the larger debt of its two directions.
- During a run that will start a rule's count again, what's left of an older debt is shown only if
  it holds back one of that run's own duties.
- Only the latest earlier breach of each rule is reported, and it doesn't change the exit code.
- A dead end after the roster doesn't change the offers or the exit code. Days in a row that name
  the same duties for it share a line, even if they were written differently.
- Every command prints the same warning about the rules, whoever is planned. It leaves out what only
  a breach reaches, and doesn't change the exit code.
- If separate sets of rules each make a roster impossible, only one set is named. Later lines are
  left out first.
- Needs don't add up. If one is written twice, the same people meet both, but each is listed, and
  each counts its own places short.
- The days after `on` are counted from 1, and are written in digits with no spaces, as in `8-14`. A
  day in nobody's roster is reported only once every line has been read. The days of someone who
  can't be completed still count as a roster, there and for the longest one.
- Every command prints a name with U+FFFD in place of a control character, even a tab. Direction marks
  and U+10FE80 to U+10FEFF count as control characters, both there and when names are compared.
- To `next`, a day is a choice if what's written covers two or more duties, even if the rules allow
  only one. So a group of one duty isn't a choice, and nor is `?` if there's only one duty.
- If someone has both a choice and a short roster, `next` tells of their first choice.
- Whether cutting a past loses anything is asked of each rule by itself. An earlier breach isn't kept
  for its own sake, so it's no longer reported once it's cut.
- A run that's too short is a breach on the day after it. So if it ends one month, it's the next
  month's `next` that warns of it, for day 1.
- A line shows a breach only if no earlier days could excuse it. So without `fresh`, a run that
  begins on the first listed day is never too short.

// The kinds of rule that a coordinator can write.

// A duty's position in the list of duties.
pub type Duty = Size

// The duties that one part of a rule is about, such as "day or night".
pub type Duties = List<Duty>

pub type Days = Int where it >= 1

// So many days in a row, each with one of these duties.
pub data Run { duties: Duties, days: Days }

// Once a run that's at least as long as `run` has ended, `days` days of `owed` are due, and
// none of `held_back` may be taken until they've been had.
pub data FollowUp { run: Run, days: Days, owed: Duties, held_back: Duties }

pub type Rule = at_most(Run) | at_least(Run) | follow_up(FollowUp)

pub fn Rule.run(self) -> read Run {
  match self {
    :at_most(run) | :at_least(run) => run
    :follow_up(follow_up) => follow_up.run
  }
}

// Random finished months, and the days that `next` should keep of each, found by trying the rules
// after each cut. This calls none of the program's functions.
import random { Rng }
import ./drawn_roster { DrawnMember, draw_past }
import ./drawn_rules { RulesFile }
import ./rules { Duty }

// Some of the stretches are long, so that a debt can stay unpaid for more than 28 days.
pub fn draw_finished(edit rng: Rng, file: RulesFile, day_count: Size) -> DrawnMember {
  var days = List<Duty>()
  while days.size < day_count {
    days.grow_by(1 + rng.below(if rng.chance(0.3) { 40 } else { 3 }), rng.below(file.names.size))
  }

  DrawnMember { past: draw_past(edit rng, file), slots: days[..day_count].map(duty => [duty]) }
}

// Drawn rules count up to 3 days, so any difference shows within 3 more days of one duty.
fn are_judged_alike(file: RulesFile, first: [Duty], second: [Duty]) -> Bool {
  duties = file.all_duties()
  sequels = duties.flat_map(duty => List.filled_by(4, days => List.filled(days, duty)))
  sequels.all(sequel => file.rules.all(rule => duties.all(duty => {
    rule.forbids(first + sequel, duty) == rule.forbids(second + sequel, duty)
  })))
}

pub fn kept_days(file: RulesFile, worked: [Duty]) -> List<Duty> {
  var count = 28
  while not are_judged_alike(file, worked, worked.last_items(count)) { count += 1 }
  worked.last_items(count)
}

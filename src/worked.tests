import ./rulebook

fn complaint(lines: Str) -> Text {
  crew = roster.parse(rulebook.parse("duties day night travel rest\noff means rest"), lines).crew
  _ = by_crew(crew) catch mistake { return "{mistake.line else 0}: {mistake.message}" }
  "accepted"
}

test complaint {
  "Ann: | off, day or day"             => "accepted"
  "Ann: | 3 day\n\nBo: | day, 2 ?"     => "3: Bo has a choice of duties on day 2. Write the one that was worked"
  "Ann: | day or rest\nBo: | 2 day"    => "1: Ann has a choice of duties on day 1. Write the one that was worked"
  "Ann: | day\nBo: | 2 ?"              => "1: Ann has a roster of 1 day, shorter than the longest, which has 2"
  "prefer rest\nAnn: | day\nBo: day |" => "3: Bo has a roster of 0 days, shorter than the longest, which has 1"
}

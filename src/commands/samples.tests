// The files that the tests of several commands use.

pub const small_rules: [u8] = embed "../../examples/small.rules"
pub const trinidad_rules: [u8] = embed "../../examples/trinidad.rules"
pub const small_roster: [u8] = embed "../../examples/small.roster"
pub const march_roster: [u8] = embed "../../examples/march.roster"
pub const manned_roster: [u8] = embed "../../examples/manned.roster"
pub const april_roster: [u8] = embed "../../examples/april.roster"

pub const short_runs = "duties day rest\nat most 3 day in a row"

// After a night, the next day would have to be both rest and travel.
pub const clashing_rules = """
  duties night travel rest
  at most 2 night in a row
  after night take 1 rest
  after night take 1 travel
  """

pub const clash_warning = """
  warning: the rules allow no duty at all after: fresh, 2 night
    night would break line 2 (at most 2 night in a row)
    travel would break line 3 (after night take 1 rest)
    rest would break line 4 (after night take 1 travel)

  """

// A run of days that begins too late in a hitch can never get long enough to end.
pub const hitch_rules = """
  duties day travel rest course
  work means day or travel or course
  at least 7 day in a row
  at most 14 work in a row
  between day and rest take 1 travel
  """

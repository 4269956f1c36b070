// A lookup table, which has a row for each state and a column for each duty.
import ./rules { Duty }

// A row's position in its table.
pub type State = Size

// For each duty, the state that it leads to, or none if it isn't allowed.
pub type Row = List<State?>

pub data Table {
  duty_count: Size,
  rows: List<Row>,
  starts: List<State>,  // The state after each of the pasts that the table was compiled for.
}

pub fn Table.next(self, state: State, duty: Duty) -> State? { @rows[state][duty] }

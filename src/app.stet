// The state of the interface, and what the user can do to it. It knows nothing about keys.
import ./field { Field, all_fields }
import ./ledger { Ledger }
import ./sheet { Scroll }
import ./trip { Trip }

// `column` is a position in `all_fields`. While there are no receipts, `row` is 0.
pub data Cursor { row: Size = 0, column: Size = 0 }

// The whole App is copied for each key, so its large parts are frozen.
pub type App {
  pub readonly trip: Frozen<Trip>,
  pub readonly ledger: Frozen<Ledger>,
  pub readonly cursor: Cursor = Cursor {},
  pub grid_scroll: Scroll = Scroll {},
  pub footer_scroll: Scroll = Scroll {},
}
  // The figures are never out of date.
  claim @ledger.value == Ledger.new(@trip.value)

pub fn App.new(take trip: Trip) -> App {
  App { ledger: Frozen.of(Ledger.new(trip)), trip: Frozen.of(trip) }
}

pub fn App.field(self) -> Field { all_fields(@trip.value)[@cursor.column] }

// The friend whose column the cursor is in.
pub fn App.friend(self) -> Size? {
  if @field() is :friend(person) { person } else { none }
}

// The cursor stops at the grid's edges.
pub fn App.move_to(edit self, row: Int, column: Int) {
  @cursor = Cursor {
    row: max(min(row, @trip.receipts.size - 1), 0),
    column: max(min(column, all_fields(@trip.value).size - 1), 0),
  }
}

pub fn App.move_by(edit self, rows: Int, columns: Int) {
  @move_to(@cursor.row + rows, @cursor.column + columns)
}

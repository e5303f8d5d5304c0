// Follows the pointer and the focus among the tickets, to pick out one table's bars in the plan.
import ./rules/planner { Ticket }

// The tables whose tickets have the pointer and the focus.
var pointed_at: Int? = none
var focused_on: Int? = none
var has_focus_moved_last = false

// A ticket can slide under a pointer that's at rest, so entering one doesn't count as a move.
pub fn point_at(table: Int?) { @pointed_at = table }
pub fn note_pointer_move() { @has_focus_moved_last = false }
pub fn focus_on(table: Int?) { (@focused_on, @has_focus_moved_last) = (table, true) }
pub fn clear() { (@pointed_at, @focused_on) = (none, none) }

// Returns the table whose bars are picked out.
pub fn table_among(rail: [Ticket]) -> Int? {
  if @has_focus_moved_last {
    if_on_rail(@focused_on, rail) else if_on_rail(@pointed_at, rail)
  } else {
    if_on_rail(@pointed_at, rail) else if_on_rail(@focused_on, rail)
  }
}

// A ticket that leaves the rail can't report that the pointer or the focus has left it.
fn if_on_rail(table: Int?, rail: [Ticket]) -> Int? {
  rail.first_where(ticket => ticket.table == table)?.table
}

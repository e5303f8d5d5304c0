// A pickup is one course of one table: the plates that should leave the pass together.
import ./heat
import ./kitchen { Kitchen }
import ./menu { Course }
import ./plate { Plate }

pub data Pickup { table: Int, course: Course, plates: List<Plate> }

// Gathers each guest's current plate, in order of seat. That leaves out any that went in the bin,
// came back or was canceled.
pub fn Pickup.new(kitchen: Kitchen, table: Int, course: Course) -> Pickup {
  plates = kitchen.plates.filter(
    plate => plate.is_for(table, course) and (plate.end is none or plate.end?.fate == :cleared)
  )

  Pickup { table, course, plates: plates.sorted_by(plate => plate.seat.number) }
}

// Whether the kitchen still owes the table any of these plates.
pub fn Pickup.is_open(self) -> Bool { @plates.any(plate => plate.served_at is none) }

// Counts the plates that are cooking or on the pass, which will cool if the others are late.
pub fn Pickup.under_way(self) -> Int {
  @plates.count(plate => plate.started_at is not none and plate.served_at is none)
}

// Returns when the first of the plates that are under way will be cold, if there are any.
pub fn Pickup.cold_at(self) -> Int? {
  unserved = @plates.filter(plate => plate.served_at is none)
  (try unserved.filter_map(plate => plate.ready_at()).min()) + heat.cold_after
}

// Returns when the last plate left the pass, once they all have.
pub fn Pickup.served_at(self) -> Int? {
  if @is_open() { return none }
  @plates.filter_map(plate => plate.served_at).max()
}

pub fn Pickup.cleared_at(self) -> Int? { @plates.filter_map(plate => plate.end?.at).max() }

// Returns the last minute in which one of a course's plates was served, binned or canceled.
pub fn last_dealt_with(kitchen: Kitchen, table: Int, course: Course) -> Int? {
  plates = kitchen.plates.filter(plate => plate.is_for(table, course))
  plates.filter_map(plate => plate.served_at else plate.end?.at).max()
}

// One attempt at one guest's dish. A remake is a new plate, so the old one keeps its history.
import ./menu { Course, Dish, Station }

pub data Seat { table: Int, number: Int }

// A swap is what a guest chose when the first choice had run out.
pub type Origin = ordered | remake | swap

pub type Fate = cleared | binned | sent_back | canceled
pub data End { at: Int, fate: Fate }

pub type Stage = waiting | cooking | on_pass | served | gone

pub data Plate {
  key id: Int,
  seat: Seat,
  dish: Dish,
  origin: Origin = :ordered,
  ordered_at: Int = 0,
  started_at: Int? = none,
  served_at: Int? = none,
  end: End? = none,
  // When the kitchen gave up on replacing it, and left its guest to go without.
  written_off_at: Int? = none,
}

pub fn Plate.is_for(self, table: Int, course: Course) -> Bool {
  @seat.table == table and @dish.course == course
}

// Whether it was binned, sent back or canceled, and so didn't feed its guest.
pub fn Plate.is_lost(self) -> Bool { @end is some(end) and end.fate != :cleared }

pub fn Plate.ready_at(self) -> Int? { (try @started_at) + @dish.minutes }

pub fn Plate.stage(self, now: Int) -> Stage {
  spec is_in_kitchen = @served_at is none and @end is none
  spec is_cooked = @started_at is some(start) and now - start >= @dish.minutes
  claim (result == :waiting) == (is_in_kitchen and @started_at is none)
  claim (result == :on_pass) == (is_in_kitchen and is_cooked)

  if @end is not none { return :gone }
  if @served_at is not none { return :served }
  ready_at = @ready_at() else return :waiting
  if now < ready_at { :cooking } else { :on_pass }
}

// Returns the station where this plate takes up a place during a minute, past or future. A plate
// that's binned keeps its place until that minute is over, while the cook cleans up.
pub fn Plate.station_at(self, minute: Int) -> Station? {
  claim every station: Station {
    (result == station)
      == (@started_at is some(start)
        and minute <= (@end?.at else minute)
        and @dish.steps()
          .any(step => step.station == station and step.from <= minute - start < step.to))
  }

  started_at = try @started_at
  if @end is some(end) and minute > end.at { return none }
  @dish.station_after(minute - started_at)
}

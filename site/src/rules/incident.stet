// The things that happen to a table, for the running log and the closing report.
import ./menu { Course, Dish }

pub type Happening =
  | arrived(guests: Int)
  | served(Course)
  | split(Course)
  | fired(Dish)
  | dropped(Dish)
  | binned_from_pass(Dish)
  | came_back_cold(Dish)
  | came_back_wrong(Dish)
  // A guest misses a dish that's gone when they order, and swaps one that goes afterward.
  | missed(wanted: Dish, instead: Dish)
  | swapped(wanted: Dish, instead: Dish)
  | went_without(Dish)

pub data Incident { at: Int, table: Int, what: Happening }

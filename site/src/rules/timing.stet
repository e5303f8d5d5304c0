// Times the dishes of one course backward, from the minute at which they should all be ready.
import ./bookings { Bookings }
import ./heat { cold_after }
import ./kitchen { Kitchen, Room }
import ./menu { Dish }

// This is so high that a rushed table goes out as soon as it can, even if its plates are lukewarm.
pub const rush_urgency = 1000

pub data Timing {
  out_at: Int,
  // The start of each dish, in the order that they were given.
  starts: List<Int> = [],
  // The minutes that the dishes will spend on the pass, added up.
  cooling: Int = 0,
}

// Books the dishes for a finish from `soonest` on, which leaves no plate cold if that can be done.
// If some of their companions have already started, `cold_at` is when the first of those goes cold.
pub fn book_course(
  edit bookings: Bookings,
  dishes: [Dish],
  soonest: Int,
  urgency: Int,
  cold_at: Int? = none,
) -> Timing {
  require urgency >= 1

  // A course that hasn't begun has no cold plate, unless the kitchen is too small for it.
  claim if cold_at is none and not is_too_small((old bookings).room, dishes) {
    every i in 0..dishes.size { result.out_at - (result.starts[i] + dishes[i].minutes) < 7 }
  }

  var timing = best_finish(
    soonest,
    none,
    urgency,
    out_at => fit_backward(edit bookings, dishes, out_at),
  ) else panic("a search with no deadline gave up")

  // That first fit never goes back on a dish, so it can miss a warmer timing, or a sooner one. A
  // sooner one matters to a course that's rushed, or whose other plates are on their way.
  if urgency > 1 or not timing.is_warm(dishes) {
    timing = best_warm(edit bookings, dishes, soonest, urgency, cold_at) else timing
  }

  for i, dish in dishes { bookings.book(dish, timing.starts[i]) }
  timing
}

fn best_warm(
  edit bookings: Bookings,
  dishes: [Dish],
  soonest: Int,
  urgency: Int,
  cold_at: Int?,
) -> Timing? {
  claim if result is some(timing) {
    timing.is_warm(dishes)
  } else {
    cold_at is not none or is_too_small((old bookings).room, dishes)
  }

  // What fits an empty kitchen will fit this one once its bookings are over, so the search ends.
  if is_too_small(bookings.room, dishes) { return none }
  best_finish(soonest, cold_at, urgency, out_at => fit_warm(edit bookings, dishes, out_at))
}

// Whether even an empty kitchen would leave one of the dishes to go cold.
fn is_too_small(room: Room, dishes: [Dish]) -> Bool {
  var empty = Bookings(Kitchen(room, Map()))
  longest = dishes.map(dish => Int(dish.minutes)).max() else 0
  fit_warm(edit empty, dishes, empty.opens_at + longest + cold_after) is none
}

// Tries each finish from `soonest` until the deadline, if there is one. A later finish may let more
// dishes end together, so each minute of delay is weighed as `urgency` minutes of one plate's
// cooling.
fn best_finish(soonest: Int, deadline: Int?, urgency: Int, fit: fn(Int) -> Timing?) -> Timing? {
  var best: Timing? = none
  var out_at = soonest
  loop {
    if deadline is some(minute) and out_at >= minute { return best }
    if best is some(found) and (out_at - found.out_at) * urgency >= found.cooling { return best }
    if fit(out_at) is some(timing) and timing.beats(best, urgency) { best = timing }
    out_at += 1
  }
}

fn Timing.is_warm(self, dishes: [Dish]) -> Bool {
  @starts.size == dishes.size
    and every i in 0..dishes.size { @out_at - @starts[i] - dishes[i].minutes < cold_after }
}

fn Timing.beats(self, rival: Timing?, urgency: Int) -> Bool {
  other = rival else return true
  @out_at * urgency + @cooling < other.out_at * urgency + other.cooling
}

// Finds starts that have every dish ready by `out_at` and none cold, if there are any. Each dish
// gets the latest start that leaves room for those after it. It leaves the bookings as they were.
fn fit_warm(edit bookings: Bookings, dishes: [Dish], out_at: Int, least_wait: Int = 0) -> Timing? {
  claim if result is some(timing) { timing.out_at == out_at and timing.is_warm(dishes) }

  dish = dishes.first() else return Timing { out_at }
  for wait in least_wait..cold_after {
    start = out_at - dish.minutes - wait
    if start < bookings.opens_at or bookings.full_station(dish, start) is not none { continue }

    // Two of the same dish could trade starts, so only one of their orders is tried.
    bookings.book(dish, start)
    rest = fit_warm(
      edit bookings,
      dishes[1..],
      out_at,
      least_wait: if dishes.get(1) == dish { wait } else { 0 },
    )
    bookings.release(dish, start)
    if rest is some(others) {
      return Timing { out_at, starts: [start] + others.starts, cooling: wait + others.cooling }
    }
  }

  none
}

// Gives each dish in turn the latest start that has it ready by `out_at`, however long it then
// waits. It leaves the bookings as they were.
fn fit_backward(edit bookings: Bookings, dishes: [Dish], out_at: Int) -> Timing? {
  var timing = Timing { out_at }
  for dish in dishes {
    ideal = out_at - dish.minutes
    start = bookings.latest_start(dish, ideal) else break
    bookings.book(dish, start)
    timing.starts.push(start)
    timing.cooling += ideal - start
  }

  for i, start in timing.starts { bookings.release(dishes[i], start) }
  if timing.starts.size == dishes.size { timing } else { none }
}

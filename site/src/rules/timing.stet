// Times the dishes of one course backward, from the minute at which they should all be ready.
import ./bookings { Bookings }
import ./menu { Dish, Station }

pub data Timing {
  out_at: Int,
  // The start of each dish, in the order that they were given.
  starts: List<Int> = [],
  // The minutes that the dishes will spend on the pass, added up.
  cooling: Int = 0,
}

// Books the dishes for the best finish from `soonest` on. A later finish may let more of them end
// together, so each minute of delay is weighed as `urgency` minutes of one plate's cooling.
pub fn book_course(edit bookings: Bookings, dishes: [Dish], soonest: Int, urgency: Int) -> Timing {
  require urgency >= 1

  var best: Timing? = none
  var out_at = soonest
  loop {
    if best is some(found) and (out_at - found.out_at) * urgency >= found.cooling {
      for i, dish in dishes { bookings.book(dish, found.starts[i]) }
      return found
    }

    timing = fit_backward(edit bookings, dishes, out_at)
    if timing.starts.size == dishes.size and timing.beats(best, urgency) { best = timing }
    out_at += 1
  }
}

fn Timing.beats(self, rival: Timing?, urgency: Int) -> Bool {
  other = rival else return true
  @out_at * urgency + @cooling < other.out_at * urgency + other.cooling
}

// Gives each dish in turn the latest start that has it ready by `out_at`, and stops at the first
// that has none. It leaves the bookings as they were.
fn fit_backward(edit bookings: Bookings, dishes: [Dish], out_at: Int) -> Timing {
  var timing = Timing { out_at }
  for dish in dishes {
    ideal = out_at - dish.minutes
    start = bookings.latest_start(dish, ideal) else break
    bookings.book(dish, start)
    timing.starts.push(start)
    timing.cooling += ideal - start
  }

  for i, start in timing.starts { bookings.release(dishes[i], start) }
  timing
}

// Returns the station that stops the dishes from all finishing at `out_at`. One that shuts a dish
// out altogether counts for more than one that only makes it start early.
pub fn bottleneck(take bookings: Bookings, dishes: [Dish], out_at: Int) -> Station? {
  var worst: Station? = none, longest_wait = 0
  for dish in dishes {
    ideal = out_at - dish.minutes
    full = bookings.full_station(dish, ideal)
    start = bookings.latest_start(dish, ideal) else return full
    if ideal - start > longest_wait { (worst, longest_wait) = (full, ideal - start) }
    bookings.book(dish, start)
  }

  worst
}

// Times the dishes of one course backward, from the minute at which they should all be ready.
import ./bookings { Bookings, needs }
import ./heat { cold_after }
import ./kitchen { Kitchen, Room }
import ./menu { Dish, Station }

// This is so high that a rushed table goes out as soon as it can, even if its plates are lukewarm.
pub const rush_urgency = 1000

pub data Timing {
  out_at: Int,
  // The start of each dish, in the order that they were given.
  starts: List<Int> = [],
  // The minutes that the dishes will spend on the pass, added up.
  cooling: Int = 0,
}

// The places that the dishes need at a station in a minute. Any that has no start yet needs none.
spec fn all_need(dishes: [Dish], starts: [Int], station: Station, minute: Int) -> Int {
  claim result >= 0

  if dishes.is_empty() or starts.is_empty() { return 0 }
  needs(dishes[0], starts[0], station, minute) + all_need(dishes[1..], starts[1..], station, minute)
}

// Every dish has a start that's still to come, and is ready by the time the course is out.
spec fn is_ready_in_time(timing: Timing, dishes: [Dish], opens_at: Int) -> Bool {
  timing.starts.size == dishes.size and every i in 0..dishes.size {
    opens_at <= timing.starts[i] and timing.starts[i] + dishes[i].minutes <= timing.out_at
  }
}

// Wherever the dishes need places, there are that many free.
spec fn fits_in(bookings: Bookings, dishes: [Dish], starts: [Int]) -> Bool {
  every station: Station {
    every minute: Int {
      needed = all_need(dishes, starts, station, minute)
      needed == 0 or bookings.taken_at(station, minute) + needed <= bookings.room.at(station)
    }
  }
}

// The bookings have gained the places that the dishes need, and are otherwise as they were.
spec fn has_gained(after: Bookings, before: Bookings, dishes: [Dish], starts: [Int]) -> Bool {
  after.room == before.room and after.opens_at == before.opens_at and every station: Station {
    every minute: Int {
      after.taken_at(station, minute)
        == before.taken_at(station, minute) + all_need(dishes, starts, station, minute)
    }
  }
}

spec fn is_unchanged(after: Bookings, before: Bookings) -> Bool {
  after.room == before.room and after.opens_at == before.opens_at and every station: Station {
    every minute: Int {
      after.taken_at(station, minute) == before.taken_at(station, minute)
    }
  }
}

spec fn can_be_cooked(timing: Timing, dishes: [Dish], bookings: Bookings) -> Bool {
  is_ready_in_time(timing, dishes, bookings.opens_at) and fits_in(bookings, dishes, timing.starts)
}

proof fn one_more_start(dishes: [Dish], starts: [Int], start: Int) {
  require starts.size < dishes.size
  claim every station: Station {
    every minute: Int {
      all_need(dishes, starts + [start], station, minute)
        == all_need(dishes, starts, station, minute)
          + needs(dishes[starts.size], start, station, minute)
    }
  }

  if starts.size > 0 { one_more_start(dishes[1..], starts[1..], start) }
}

// Books the dishes for a finish from `soonest` on, which leaves no plate cold if that can be done.
// If some of their companions have already started, `cold_at` is when the first of those goes cold.
pub fn book_course(
  edit bookings: Bookings,
  dishes: [Dish],
  soonest: Int,
  urgency: Int,
  cold_at: Int? = none,
) -> Timing {
  require urgency >= 1
  claim result.out_at >= soonest and is_ready_in_time(result, dishes, bookings.opens_at)
  claim fits_in(old bookings, dishes, result.starts)
  claim has_gained(bookings, old bookings, dishes, result.starts)

  // A course that hasn't begun has no cold plate, unless the kitchen is too small for it.
  claim if cold_at is none and not is_too_small((old bookings).room, dishes) {
    every i in 0..dishes.size { result.out_at - (result.starts[i] + dishes[i].minutes) < 7 }
  }

  var timing = best_finish(edit bookings, dishes, soonest, none, urgency, :backward)
    else panic("a search with no deadline gave up")

  // That first fit never goes back on a dish, so it can miss a warmer timing, or a sooner one. A
  // sooner one matters to a course that's rushed, or whose other plates are on their way.
  if urgency > 1 or not timing.is_warm(dishes) {
    // If a companion is past saving, these can still be kept warm, so long as that costs no time.
    timing = best_warm(edit bookings, dishes, soonest, urgency, cold_at)
      else best_warm(edit bookings, dishes, soonest, urgency, timing.out_at + 1)
      else timing
  }

  book_all(edit bookings, dishes, timing.starts)
  timing
}

fn book_all(edit bookings: Bookings, dishes: [Dish], starts: [Int]) {
  proved require starts.size == dishes.size and starts.all(start => start >= bookings.opens_at)
  claim has_gained(bookings, old bookings, dishes, starts)

  for i, dish in dishes {
    invariant has_gained(bookings, old bookings, dishes, starts[..i])

    proof one_more_start(dishes, starts[..i], starts[i])
    bookings.book(dish, starts[i])
  }
}

fn best_warm(
  edit bookings: Bookings,
  dishes: [Dish],
  soonest: Int,
  urgency: Int,
  cold_at: Int?,
) -> Timing? {
  claim is_unchanged(bookings, old bookings)
  claim if result is some(timing) {
    timing.out_at >= soonest and can_be_cooked(timing, dishes, old bookings)
  }

  claim if result is some(timing) {
    timing.is_warm(dishes)
  } else {
    cold_at is not none or is_too_small((old bookings).room, dishes)
  }

  // What fits an empty kitchen will fit this one once its bookings are over, so the search ends.
  if is_too_small(bookings.room, dishes) { return none }
  best_finish(edit bookings, dishes, soonest, cold_at, urgency, :warm)
}

// Whether even an empty kitchen would leave one of the dishes to go cold.
fn is_too_small(room: Room, dishes: [Dish]) -> Bool {
  var empty = Bookings(Kitchen(room, Map()))
  longest = dishes.map(dish => Int(dish.minutes)).max() else 0
  fit_warm(edit empty, dishes, empty.opens_at + longest + cold_after) is none
}

type Fit = backward | warm

// Tries each finish from `soonest` until the deadline, if there is one. A later finish may let more
// dishes end together, so each minute of delay is weighed as `urgency` minutes of one plate's
// cooling.
fn best_finish(
  edit bookings: Bookings,
  dishes: [Dish],
  soonest: Int,
  deadline: Int?,
  urgency: Int,
  fit: Fit,
) -> Timing? {
  claim is_unchanged(bookings, old bookings)
  claim if result is some(timing) {
    timing.out_at >= soonest
      and can_be_cooked(timing, dishes, old bookings)
      and (fit != :warm or timing.is_warm(dishes))
  } else {
    deadline is not none
  }

  var best: Timing? = none
  var out_at = soonest
  loop {
    if deadline is some(minute) and out_at >= minute { return best }
    if best is some(found) and (out_at - found.out_at) * urgency >= found.cooling { return best }
    tried = match fit {
      :backward => fit_backward(edit bookings, dishes, out_at)
      :warm => fit_warm(edit bookings, dishes, out_at)
    }

    if tried is some(timing) and timing.beats(best, urgency) { best = timing }
    out_at += 1
  }
}

fn Timing.is_warm(self, dishes: [Dish]) -> Bool {
  @starts.size == dishes.size
    and every i in 0..dishes.size { @out_at - @starts[i] - dishes[i].minutes < cold_after }
}

fn Timing.beats(self, rival: Timing?, urgency: Int) -> Bool {
  other = rival else return true
  @out_at * urgency + @cooling < other.out_at * urgency + other.cooling
}

// Finds starts that have every dish ready by `out_at` and none cold, if there are any. Each dish
// gets the latest start that leaves room for those after it. It leaves the bookings as they were.
fn fit_warm(edit bookings: Bookings, dishes: [Dish], out_at: Int, least_wait: Int = 0) -> Timing? {
  require least_wait >= 0
  claim if result is some(timing) { timing.out_at == out_at and timing.is_warm(dishes) }
  claim if result is some(timing) { can_be_cooked(timing, dishes, old bookings) }
  claim is_unchanged(bookings, old bookings)

  dish = dishes.first() else return Timing { out_at }
  for wait in least_wait..cold_after {
    start = out_at - dish.minutes - wait
    if start < bookings.opens_at or bookings.full_station(dish, start) is not none { continue }

    // Two of the same dish could trade starts, so only one of their orders is tried.
    bookings.book(dish, start)
    rest = fit_warm(
      edit bookings,
      dishes[1..],
      out_at,
      least_wait: if dishes.get(1) == dish { wait } else { 0 },
    )
    bookings.release(dish, start)
    if rest is some(others) {
      return Timing { out_at, starts: [start] + others.starts, cooling: wait + others.cooling }
    }
  }

  none
}

// Gives each dish in turn the latest start that has it ready by `out_at`, however long it then
// waits. It leaves the bookings as they were.
fn fit_backward(edit bookings: Bookings, dishes: [Dish], out_at: Int) -> Timing? {
  claim if result is some(timing) {
    timing.out_at == out_at and can_be_cooked(timing, dishes, old bookings)
  }

  claim is_unchanged(bookings, old bookings)

  var timing = Timing { out_at }
  for i, dish in dishes {
    invariant timing.out_at == out_at and is_ready_in_time(timing, dishes[..i], bookings.opens_at)
    invariant has_gained(bookings, old bookings, dishes, timing.starts)
    invariant fits_in(old bookings, dishes, timing.starts)

    ideal = out_at - dish.minutes
    start = bookings.latest_start(dish, ideal) else break
    proof one_more_start(dishes, timing.starts, start)
    bookings.book(dish, start)
    timing.starts.push(start)
    timing.cooling += ideal - start
  }

  spec full = bookings
  for i, start in timing.starts {
    invariant has_gained(full, bookings, dishes, timing.starts[..i])

    proof one_more_start(dishes, timing.starts[..i], start)
    bookings.release(dishes[i], start)
  }

  if timing.starts.size == dishes.size { timing } else { none }
}

// In each of these, the first minute that can be booked is 1.
import ./blame { Request }
import ./kitchen { Kitchen, Room }
import ./samples { small_kitchen }

test "each dish starts its own cooking time before the finish" {
  var bookings = Bookings(small_kitchen())
  expect Request { bookings, dishes: [:risotto, :burger, :fish], soonest: 20 }.bottleneck() is none
  expect book_course(edit bookings, [:risotto, :burger, :fish], 20, 1)
    == Timing { out_at: 20, starts: [10, 13, 14], cooling: 0 }
  expect bookings.full_station(:calamari, 19) == :fryer
  expect bookings.full_station(:calamari, 20) is none
}

test "two dishes that end in one basket can't finish together, so one is cooked early" {
  var bookings = Bookings(small_kitchen())
  expect Request { bookings, dishes: [:steak, :fish], soonest: 20 }.bottleneck() == :fryer
  expect book_course(edit bookings, [:steak, :fish], 20, 1)
    == Timing { out_at: 20, starts: [8, 11], cooling: 3 }
}

test "a full grill delays the whole course, and the fish waits to finish with the burger" {
  var bookings = Bookings(small_kitchen())
  bookings.book(:burger, 1)
  expect Request { bookings, dishes: [:burger, :fish], soonest: 8 }.bottleneck() == :grill
  expect book_course(edit bookings, [:burger, :fish], 8, 1)
    == Timing { out_at: 15, starts: [8, 9], cooling: 0 }
}

test "an urgent course accepts cooler plates to go out sooner" {
  var calm = Bookings(small_kitchen())
  calm.book(:calamari, 9)
  var urgent = copy calm
  expect book_course(edit calm, [:risotto, :fish], 15, 1)
    == Timing { out_at: 18, starts: [8, 12], cooling: 0 }
  expect book_course(edit urgent, [:risotto, :fish], 15, 100)
    == Timing { out_at: 15, starts: [5, 3], cooling: 6 }
}

// To be out at 15, the fish would have to wait seven minutes.
test "even an urgent course doesn't accept a cold plate" {
  var calm = Bookings(small_kitchen())
  calm.book(:calamari, 8)
  var urgent = copy calm
  expect book_course(edit calm, [:risotto, :fish], 15, 1)
    == Timing { out_at: 17, starts: [7, 11], cooling: 0 }
  expect book_course(edit urgent, [:risotto, :fish], 15, 100)
    == Timing { out_at: 17, starts: [7, 11], cooling: 0 }
}

// The fish can be lukewarm at 15, or hot at 17. A companion that's cold at 15 is past saving.
test "a course doesn't wait for a hotter plate if that would let a companion go cold" {
  (cold_at, out_at) = each((18, 17), (17, 15), (16, 15), (15, 17))
  var bookings = Bookings(Kitchen(Room { grill: 1, fryer: 2, stove: 1 }, Map()))
  for start in [8, 9] { bookings.book(:calamari, start) }
  expect book_course(edit bookings, [:fish], 15, 2, cold_at: cold_at).out_at == out_at
}

test "a steak can be held up by the fryer, when the grill is empty" {
  var bookings = Bookings(small_kitchen())
  bookings.book(:fish, 9)
  expect Request { bookings, dishes: [:steak], soonest: 13 }.bottleneck() == :fryer
}

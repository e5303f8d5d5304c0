// Finds the station that holds a course up, by timing it again with more room at each one.
import ./bookings { Bookings }
import ./menu { Dish, Station }
import ./timing { Timing }

// What a course asked of `timing.book_course`, and what had been booked before its turn came.
pub data Request {
  bookings: Bookings,
  dishes: List<Dish>,
  soonest: Int,
  urgency: Int = 1,
  cold_at: Int? = none,
}

// Returns the station at which more room would save the most minutes, or none if the dishes can all
// finish at `soonest` as it is. If two would save the same, as when neither helps without the
// other, it's the one that would hold the course up longer by itself.
pub fn Request.bottleneck(self) -> Station? {
  as_it_is = @timing_with_room_at([])
  if as_it_is.out_at == @soonest and as_it_is.cooling == 0 { return none }

  used = Station.all.filter(station => @dishes.any(it => it.first == station or it.last == station))
  used.max_by(station => {
    saved = max(0, as_it_is.out_at - @timing_with_room_at([station]).out_at)
    by_itself = @timing_with_room_at(used.filter(other => other != station))
    (saved, by_itself.out_at, by_itself.cooling)
  })
}

// Returns how the course would be timed if these stations were never full.
fn Request.timing_with_room_at(self, stations: [Station]) -> Timing {
  var eased = copy @bookings
  for station in stations { eased.lift_limit(station) }
  timing.book_course(edit eased, @dishes, @soonest, @urgency, cold_at: @cold_at)
}

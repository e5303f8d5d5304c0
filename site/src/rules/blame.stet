// Finds the station that holds a course up, by timing it again with more room at each one.
import ./bookings { Bookings }
import ./kitchen { Kitchen }
import ./menu { Course, Dish, Station }
import ./pickup { Pickup }
import ./timing { Timing }

// What a course asked of `timing.book_course`, and what had been booked before its turn came.
pub data Request {
  bookings: Bookings,
  dishes: List<Dish>,
  soonest: Int,
  urgency: Int = 1,
  cold_at: Int? = none,
}

// Returns the station at which more room would save the most minutes, or none if the dishes can all
// finish at `soonest` as it is. If the wait is known to have ended at `until`, only a finish before
// that is a saving.
pub fn Request.bottleneck(self, until: Int = Int.max_value()) -> Station? {
  as_it_is = @timing_with_room_at([])
  if as_it_is.out_at == @soonest and as_it_is.cooling == 0 { return none }

  out_at = min(as_it_is.out_at, until)
  used = Station.all.filter(station => @dishes.any(it => it.first == station or it.last == station))
  savings = Map.of(used, it => (it, max(0, out_at - @timing_with_room_at([it]).out_at)))
  most = savings.values().max()
  best = used.filter(station => savings.get(station) == most)
  if best.size == 1 { best[0] } else { @break_tie(best, until) }
}

// Two stations may both be in the way, so that neither helps without the other. This prefers the
// one that would help most with a rush as well, and then the one that's the worst by itself.
fn Request.break_tie(self, tied: [Station], until: Int) -> Station? {
  rushed = Request { ..self, urgency: timing.rush_urgency }
  tied.max_by(station => {
    by_itself = @timing_with_room_at(Station.all.filter(other => other != station))
    eased = rushed.timing_with_room_at([station])
    (-min(eased.out_at, until), min(by_itself.out_at, until), by_itself.cooling)
  })
}

// Returns how the course would be timed if these stations were never full.
fn Request.timing_with_room_at(self, stations: [Station]) -> Timing {
  var eased = copy @bookings
  for station in stations { eased.lift_limit(station) }
  timing.book_course(edit eased, @dishes, @soonest, @urgency, cold_at: @cold_at)
}

// A minute in which a course needed to start a dish, and the plan had no room for it. `since` is
// when its table's order last changed, so a remake begins a new wait.
pub data LostMinute { table: Int, course: Course, since: Int, request: Request }

// Returns the station to charge for each minute that one course lost, once its table has finished.
// A forecast can't say, since it's made around other tables' plans, and those keep changing.
pub fn charge(lost: [LostMinute], kitchen: Kitchen) -> List<Station> {
  felt = lost.filter(it => it.was_felt(kitchen) and not it.was_won_back(kitchen))
  var charged = List<Station>()
  for since in Set.of(felt.map(it => it.since)) {
    charged += charge_wait(felt.filter(it => it.since == since), kitchen)
  }

  charged
}

// Times the course again around what was really cooked, and charges its bottleneck for the minutes
// that this explains. If the course lost more, it missed a gap, and the rest are judged from there.
fn charge_wait(wait: [LostMinute], kitchen: Kitchen) -> List<Station> {
  last = wait.last() else return []
  var charged = List<Station>()
  while wait.get(charged.size) is some(minute) {
    from = if charged.is_empty() { minute.since + 1 } else { minute.at() }
    real = minute.in_hindsight(kitchen, from)

    // If there was room after all, the course waited for a place that was kept for another table.
    station = real.bottleneck(until: last.request.soonest + 1)
      else minute.request.bottleneck()
      else panic("a minute was lost with nothing in the way")
    out_at = real.timing_with_room_at([]).out_at
    explained = wait[charged.size..].count(it => it.request.soonest < out_at)
    charged.grow_by(max(1, explained), station)
  }

  charged
}

fn LostMinute.at(self) -> Int { @request.bookings.opens_at }

// Mains lose nothing by missing a minute in which their table turned out to be still eating.
fn LostMinute.was_felt(self, kitchen: Kitchen) -> Bool {
  cleared_at = Pickup(kitchen, @table, :starters).cleared_at() else return true
  @course == :starters or @request.soonest >= cleared_at
}

// A minute isn't lost after all if each dish that needed to start in it did, as a fired one can.
fn LostMinute.was_won_back(self, kitchen: Kitchen) -> Bool {
  needed = @request.dishes.count(dish => @at() + dish.minutes == @request.soonest)
  own = kitchen.plates.filter(it => it.is_for(@table, @course) and it.ordered_at < @at())
  own.count(it => it.started_at == @at() and it.ready_at() == @request.soonest) == needed
}

// Returns the same request, made around all that the other tables really cooked, and whatever this
// one had already started. It has no deadline, which would let a cold plate pass for a saving.
fn LostMinute.in_hindsight(self, kitchen: Kitchen, opens_at: Int) -> Request {
  fixed = kitchen.plates.filter(
    it => it.seat.table != @table or (it.started_at is some(start) and start < @at())
  )
  Request { ..@request, bookings: Bookings.holding(fixed, kitchen.room, opens_at), cold_at: none }
}

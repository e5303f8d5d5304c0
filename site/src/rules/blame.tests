// Checks that the station that's named is the one that really held a table up.
import random
import ./evening { Evening, random_call }
import ./kitchen { Kitchen, Room }
import ./planner { Forecast }
import ./service { Service }

fn with_more(room: Room, stations: [Station]) -> Room {
  places = Station.all.map(it => if stations.has(it) { u8(99) } else { u8(room.at(it)) })
  Room { grill: places[0], fryer: places[1], stove: places[2] }
}

// Books these dishes at their starts, in a kitchen with one place at each station.
fn booked(cooking: [(Dish, Int)]) -> Bookings {
  var bookings = Bookings(Kitchen(Room { grill: 1, fryer: 1, stove: 1 }, Map()))
  for (dish, start) in cooking { bookings.book(dish, start) }
  bookings
}

// The risotto is the first to find no room, but it could be ready at 14, and the burger not
// till 17.
test "of two full stations, the one that's named is the one where more room would help" {
  bookings = booked([(:risotto, -6), (:steak, 1)])
  expect Request { bookings, dishes: [:risotto, :burger], soonest: 11 }.bottleneck() == :grill
}

// The risotto and the fish each have to wait until 15. The grill is free.
test "if no one station would help, the one that's named is still in the way" {
  bookings = booked([(:risotto, -5), (:fish, 3)])
  expect Request { bookings, dishes: [:risotto, :burger, :fish], soonest: 11 }.bottleneck()
    == :fryer
}

// Returns when a course would be out in a kitchen of another size, around what's cooking and the
// courses that had their pick before it.
fn out_at_in(room: Room, service: Service, ahead: [Forecast], request: Request) -> Int {
  var kitchen = Kitchen(room, Map())
  while kitchen.now < service.now() { kitchen.tick() }
  var bookings = Bookings(kitchen)
  for plate in service.kitchen.plates {
    start = plate.started_at else service.plan.starts.get(plate.id) else continue
    is_ahead = start <= service.now() or ahead.any(it => plate.is_for(it.table, it.course))
    if is_ahead and plate.end is none { bookings.book(plate.dish, start) }
  }

  Request { dishes, soonest, urgency, cold_at, .. } = request
  timing.book_course(edit bookings, dishes, soonest, urgency, cold_at: cold_at).out_at
}

fn expect_tickets_name_their_holdups(service: Service) {
  room = service.kitchen.room
  for turn, forecast in service.plan.forecasts {
    (ahead, request) = (service.plan.forecasts[..turn], forecast.request)
    expect out_at_in(room, service, ahead, request) == forecast.out_at
    unhindered = out_at_in(with_more(room, Station.all), service, ahead, request)
    named = forecast.held_by()
    expect (named is none) == (forecast.out_at == unhindered)
    station = named else continue
    outs = Station.all.map(it => out_at_in(with_more(room, [it]), service, ahead, request))
    expect outs.all(out_at => out_at >= min(forecast.out_at, outs[Int(station)]))
    if outs.any(out_at => out_at < forecast.out_at) { continue }
    by_itself = Station.all.map(
      it => out_at_in(
        with_more(room, Station.all.filter(other => other != it)),
        service,
        ahead,
        request,
      )
    )
    expect by_itself.max() == by_itself[Int(station)]
  }
}

test "a ticket names the station at which more room would save it most" (
  evening: Evening,
  seed: u16,
) {
  set_time_limit(120s)
  var service = evening.open(seed), rng = random.new(seed)
  while not service.is_over() {
    if rng.chance(0.2) { service.answer(random_call(edit rng, service)) }
    expect_tickets_name_their_holdups(service)
    service.tick()
  }
}

// Checks that the station that's named is the one that really held a table up.
import random
import ./evening { Evening }
import ./kitchen { Kitchen, Room }
import ./planner { Forecast }
import ./review { Cause }
import ./samples { random_call, random_fire, small_kitchen }
import ./service { Service }

fn with_more(room: Room, stations: [Station]) -> Room {
  places = Station.all.map(it => if stations.has(it) { u8(99) } else { u8(room.at(it)) })
  Room { grill: places[0], fryer: places[1], stove: places[2] }
}

// Books these dishes at their starts, in a kitchen with one place at each station.
fn booked(cooking: [(Dish, Int)]) -> Bookings {
  var bookings = Bookings(small_kitchen())
  for (dish, start) in cooking { bookings.book(dish, start) }
  bookings
}

// The risotto is the first to find no room, but it could be ready at 14, and the burger not
// till 17.
test "of two full stations, the one that's named is the one where more room would help" {
  bookings = booked([(:risotto, -6), (:steak, 1)])
  expect Request { bookings, dishes: [:risotto, :burger], soonest: 11 }.bottleneck() == :grill
}

// The risotto and the fish each have to wait until 15. The grill is free.
test "if no one station would help, the one that's named is still in the way" {
  bookings = booked([(:risotto, -5), (:fish, 3)])
  expect Request { bookings, dishes: [:risotto, :burger, :fish], soonest: 11 }.bottleneck()
    == :fryer
}

// Returns when a course would be out in a kitchen of another size, around what's cooking and the
// courses that had their pick before it.
fn out_at_in(room: Room, service: Service, ahead: [Forecast], request: Request) -> Int {
  var kitchen = Kitchen(room, Map())
  while kitchen.now < service.now() { kitchen.tick() }
  var bookings = Bookings(kitchen)
  for plate in service.kitchen.plates {
    start = plate.started_at else service.plan.starts.get(plate.id) else continue
    is_ahead = start <= service.now() or ahead.any(it => plate.is_for(it.table, it.course))
    if is_ahead and plate.end is none { bookings.book(plate.dish, start) }
  }

  Request { dishes, soonest, urgency, cold_at, .. } = request
  timing.book_course(edit bookings, dishes, soonest, urgency, cold_at: cold_at).out_at
}

fn expect_tickets_name_their_holdups(service: Service) {
  room = service.kitchen.room
  for turn, forecast in service.plan.forecasts {
    (ahead, request) = (service.plan.forecasts[..turn], forecast.request)
    expect out_at_in(room, service, ahead, request) == forecast.out_at
    unhindered = out_at_in(with_more(room, Station.all), service, ahead, request)
    named = forecast.delayed_by()
    expect (named is none) == (forecast.out_at == unhindered)
    station = named else continue
    outs = Station.all.map(it => out_at_in(with_more(room, [it]), service, ahead, request))
    expect outs.all(out_at => out_at >= min(forecast.out_at, outs[Int(station)]))
    if outs.any(out_at => out_at < forecast.out_at) { continue }

    // No one station would help as things stand, but one might if the table were rushed.
    rushed = Request { ..request, urgency: 1000 }
    rushes = Station.all.map(it => out_at_in(with_more(room, [it]), service, ahead, rushed))
    expect rushes.min() == rushes[Int(station)]
    if rushes.min() != rushes.max() { continue }
    by_itself = Station.all.map(
      it => out_at_in(
        with_more(room, Station.all.filter(other => other != it)),
        service,
        ahead,
        request,
      )
    )
    expect by_itself.max() == by_itself[Int(station)]
  }
}

test "a ticket names the station at which more room would save it most" (
  evening: Evening,
  seed: u16,
) {
  set_time_limit(120s)
  var service = evening.open(seed), rng = random.new(seed)
  while not service.is_over() {
    if rng.chance(0.2) { service.answer(random_call(edit rng, service)) }
    expect_tickets_name_their_holdups(service)
    service.tick()
  }
}

fn causes_at(edit service: Service, table: Int) -> List<(Cause, Int)> {
  service.play_to_end()
  review.rank_causes(review.reviews(service)[table - 1].delays)
}

test "the report doesn't charge a grill that was full, if only more stove would have helped" {
  var service = Evening.friday.open(6)
  expect causes_at(edit service, 6) == [(:stove, 13)]
}

// Its mains are due at 61, and lose 27 minutes to the grill. A risotto's remake leaves at 98.
test "the report doesn't charge a stove that had room, for a burger's wait for the grill" {
  var service = Evening.short_grill.open(10)
  expect causes_at(edit service, 10) == [(:grill, 27), (:remakes, 10)]
}

// More grill could have had its mains ready at 33, but its starters aren't cleared until 36.
test "the report doesn't count a saving that slow eaters couldn't have used" {
  var service = Evening.friday.open(39)
  expect causes_at(edit service, 5) == [(:stove, 4)]
}

test "with nothing held or remade, stations are charged for just the minutes that a course lost" (
  evening: Evening,
  seed: u16,
  has_fires: Bool,
) {
  set_time_limit(120s)
  var service = evening.open(seed), rng = random.new(seed)
  while not service.is_over() {
    if rng.chance(0.2) { service.answer(:rush(1 + rng.below(evening.tables))) }
    while has_fires and rng.chance(0.4) { service.answer(random_fire(edit rng, service)) }
    service.tick()
  }

  for party in service.parties {
    plates = service.kitchen.plates.filter(it => it.seat.table == party.table)
    if plates.any(it => it.is_lost()) { continue }
    cleared_at = plates.filter_map(it => it.end?.at).max() else 0
    for course in Course.all {
      own = plates.filter(it => it.dish.course == course)
      served_at = own.first()?.served_at else continue

      // Only a fire can start a dish in the minute that it's ordered.
      head_start = own.filter(it => service.fired.has(it.id) and it.started_at == party.arrives_at)
      cooked_at = own
          .map(it => party.arrives_at + (if head_start.has(it) { 0 } else { 1 }) + it.dish.minutes)
          .max()
        else panic("no plates")
      unhindered = if course == :mains { max(cooked_at, cleared_at) } else { cooked_at }
      charged = service.holdups.count(it => it.table == party.table and it.course == course)
      expect charged == served_at - unhindered
    }
  }
}

// The rest is a slow model of the report, which shares no code with the planner's search.

// The dishes had to start at `at` to be out at `out_at`, and weren't planned to. `urgent` has the
// ids of the longest, which she could still fire then.
data Slip { at: Int, out_at: Int, dishes: List<Dish>, urgent: List<Int> }
data Wait { table: Int, course: Course, since: Int }

fn note_slips(edit slips: Map<Wait, List<Slip>>, service: Service) {
  for forecast in service.plan.forecasts {
    if not forecast.is_slipping { continue }
    Forecast { table, course, .. } = forecast
    plates = service.kitchen.plates.filter(it => it.seat.table == table)
    changes = plates.map(it => it.ordered_at) + plates.filter_map(it => it.written_off_at)
    since = changes.max() else panic("no order")
    waiting = plates.filter(it => it.dish.course == course and it.stage(service.now()) == :waiting)
    dishes = waiting.map(it => it.dish)
    longest = dishes.map(it => it.minutes).max() else panic("nothing is waiting")
    at = service.now() + 1
    urgent = waiting.filter(it => it.dish.minutes == longest).map(it => it.id)
    slip = Slip { at, out_at: at + longest, dishes, urgent }
    slips.get_or_insert(Wait { table, course, since }, []).push(slip)
  }
}

fn table_is_ready_at(wait: Wait, kitchen: Kitchen) -> Int {
  if wait.course == :starters { return 0 }
  cleared = kitchen.plates.filter(it => it.seat.table == wait.table and it.end?.fate == :cleared)
  cleared.filter_map(it => it.end?.at).max() else 0
}

// How many places are taken at a station in a minute.
type Load = Map<(Station, Int), Int>

fn places_for(dish: Dish, start: Int) -> List<(Station, Int)> {
  dish.steps().flat_map(
    step => List.filled_by(step.to - step.from, i => (step.station, start + step.from + i))
  )
}

// Returns all that was cooked, but for what one table started from `began_at` on.
fn load_around(table: Int, began_at: Int, kitchen: Kitchen) -> Load {
  var load: Load = Map()
  for plate in kitchen.plates {
    start = plate.started_at else continue
    if plate.seat.table == table and start >= began_at { continue }
    for place in places_for(plate.dish, start) {
      if place.1 <= (plate.end?.at else place.1) { load.get_or_insert(place, 0) += 1 }
    }
  }

  load
}

// Whether the dishes can join the load, start after `now` and be out at `out_at`. Each may wait up
// to 6 minutes, or for as long as it takes if even an empty kitchen couldn't manage that.
fn can_leave(room: Room, edit load: Load, dishes: [Dish], now: Int, out_at: Int) -> Bool {
  var empty: Load = Map()
  longest_wait = if can_fit(room, edit empty, dishes, 0, 100, 6) { 6 } else { out_at }
  can_fit(room, edit load, dishes, now, out_at, longest_wait)
}

fn can_fit(
  room: Room,
  edit load: Load,
  dishes: [Dish],
  now: Int,
  out_at: Int,
  longest_wait: Int,
) -> Bool {
  dish = dishes.first() else return true
  for start in max(now + 1, out_at - dish.minutes - longest_wait)..=out_at - dish.minutes {
    places = places_for(dish, start)
    if places.any(place => (load.get(place) else 0) >= room.at(place.0)) { continue }
    for place in places { load.get_or_insert(place, 0) += 1 }
    does_fit = can_fit(room, edit load, dishes[1..], now, out_at, longest_wait)
    for place in places { load.get_or_insert(place, 0) -= 1 }
    if does_fit { return true }
  }

  false
}

fn expect_fair_charges(wait: Wait, slips: [Slip], charged: [Station], kitchen: Kitchen) {
  first = slips.first() else return
  expect charged.all(station => first.dishes.any(it => it.first == station or it.last == station))
  var load = load_around(wait.table, first.at, kitchen), helpful = Set<Station>()
  for station in Station.all {
    room = with_more(kitchen.room, [station])
    for slip in slips {
      if can_leave(room, edit load, first.dishes, wait.since, slip.out_at) {
        helpful.add(station)
        break
      }
    }
  }

  expect helpful.size == 0 or charged.all(station => helpful.has(station))

  // If the course could have left sooner as it was, a place may have been kept and never used.
  for slip in slips {
    if can_leave(kitchen.room, edit load, slip.dishes, wait.since, slip.out_at) { return }
  }

  for station in Set.of(charged) {
    needed = first.dishes.count(it => it.first == station or it.last == station)
    expect any minute in wait.since + 1..slips[slips.size - 1].out_at {
      (load.get((station, minute)) else 0) + needed > kitchen.room.at(station)
    }
  }
}

fn expect_fair_report(evening: Evening, seed: Int, chance_of_call: F64, has_fires: Bool = false) {
  var service = evening.open(seed), rng = random.new(seed), waits = Map<Wait, List<Slip>>()
  while not service.is_over() {
    if rng.chance(chance_of_call) {
      service.answer(random_call(edit rng, service, has_fires: has_fires))
    }

    note_slips(edit waits, service)
    service.tick()
  }

  var unchecked = Map<(Int, Course), List<Station>>()
  for it in service.holdups {
    unchecked.get_or_insert((it.table, it.course), []).push(it.station)
  }

  for wait, slips in waits {
    felt = slips
      .filter(slip => slip.out_at >= table_is_ready_at(wait, service.kitchen))
      .filter(slip => slip.urgent.any(id => service.kitchen.plates[id].started_at != slip.at))
    edit charged = unchecked.get_or_insert((wait.table, wait.course), [])
    expect_fair_charges(wait, felt, charged[..felt.size], service.kitchen)
    charged.remove_range(0, felt.size)
  }

  expect unchecked.all((_, charged) => charged.is_empty())
  for it in review.reviews(service) {
    own = service.holdups.filter(holdup => holdup.table == it.party.table)
    for (cause, minutes) in review.rank_causes(it.delays) {
      expect cause == :remakes or minutes <= own.count(holdup => holdup.station.name == cause.name)
    }
  }
}

test "the report charges a station that was short of room, and one that would have helped if any would" (
  evening: Evening,
  seed: u16,
  has_calls: Bool,
  has_fires: Bool,
) {
  set_time_limit(120s)
  expect_fair_report(evening, seed, if has_calls { 0.2 } else { 0.0 }, has_fires: has_fires)
}

// Table 4's risotto starts at 19. Its salmon could only have been ready in time by going cold.
test "a gap that would have left a plate cold doesn't shift the blame" {
  expect_fair_report(:friday, 1098, 0.2)
}

// Table 13 loses one minute before its fish is sold out. The stove only fills up later.
test "a wait that's cut short isn't charged for what would have come next" {
  expect_fair_report(:friday, 3562, 0.2)
}

// These have three burgers, and three steaks, on a grill with two places.
test "a course that the grill is too small for can still be held up by another station" {
  (seed, chance_of_call) = each((2585, 0.0), (4398, 0.2))
  expect_fair_report(:short_grill, seed, chance_of_call)
}

// Table 14 waits for the stove until its risotto is sold out, and then for the fryer.
test "a dish that's canceled with nothing in its place begins a new wait" {
  expect_fair_report(:friday, 862, 0.2)
}

// Firing a dish, which starts it ahead of the plan.
import random
import ./evening { Evening }
import ./incident { Incident }
import ./menu { Dish }
import ./party { Guest, Party }
import ./review
import ./samples {
  half_a_grill, history, ordering, play_until, random_call, small_service, two_courses,
}
import ./service { Call, Service }

test "a fired dish starts in that minute, and waits on the pass for its companion" {
  var service = small_service([ordering(1, [:risotto, :fish])])
  play_until(edit service, 3)
  service.answer(:fire(1))
  expect service.kitchen.load(:fryer, 3) == 1 and service.kitchen.portions(:fish) == 8
  expect service.incidents.last() == Incident { at: 3, table: 1, what: :fired(:fish) }
  expect history(edit service) == [(:risotto, 1, 11), (:fish, 3, 11)]
  expect review.reviews(service)[0].complaints.is_empty()
}

test "firing a dish twice cooks it once, and starts no other" {
  var service = half_a_grill([:burger, :burger])
  service.answer(:fire(0))
  once = copy service
  service.answer(:fire(0))
  expect service == once and service.kitchen.portions(:burger) == 8
  expect history(edit service) == [(:burger, 0, 8), (:burger, 1, 8)]
}

test "a fire takes the place that was planned for a rushed table, which stays rushed" {
  var service = small_service([1, 2, 3].map(table => ordering(table, [:burger])))
  service.answer(:rush(3))
  service.answer(:fire(1))
  expect history(edit service) == [(:burger, 14, 21), (:burger, 0, 7), (:burger, 7, 14)]
}

test "a hold still times the mains that weren't fired" {
  guests = [Guest { starter: :calamari, main: :burger }, Guest { main: :risotto }]
  var service = small_service([Party { table: 1, arrives_at: 0, guests, kind: :slow }])
  service.answer(:hold(1, true))
  play_until(edit service, 7)
  service.answer(:fire(2))
  expect history(edit service) == [(:calamari, 1, 4), (:burger, 12, 19), (:risotto, 7, 19)]
}

test "a fired main waits for the starters to be cleared, though it goes cold" {
  var service = small_service([two_courses()])
  service.answer(:fire(1))
  expect service.mark(service.kitchen.plates[1]) == :going_cold
  play_until(edit service, 8)
  service.answer(:send_now(1, :mains))
  expect history(edit service) == [(:calamari, 1, 4), (:burger, 0, 16), (:burger, 19, 26)]
}

test "a swap can be fired, but not the order that it replaced" {
  var service = small_service([ordering(1, [:fish])])
  for call in [Call.sell_out(:fish), :fire(0), :fire(1)] { service.answer(call) }
  expect history(edit service) == [(:fish, none, none), (:steak, 0, 12)]
}

// The stove is kept from 7:06 for table 1's risotto, so table 2's can't be planned for 7:01.
test "a station is charged for a wait up to the minute of the fire, and not for that minute" {
  minute = each(1, 3)
  first = Party { table: 1, arrives_at: 0, guests: [Guest { starter: :calamari, main: :risotto }] }
  var service = small_service([first, ordering(2, [:risotto])])
  play_until(edit service, minute)
  service.answer(:fire(2))
  expect history(edit service)[2] == (:risotto, minute, minute + 10)
  expect service.holdups.count(it => it.table == 2) == minute - 1
}

fn expect_refused(edit service: Service, id: Int) {
  before = copy service
  service.answer(:fire(id))
  expect not before.can_fire(id) and service == before
}

test "a dish isn't fired onto a full station" {
  var service = half_a_grill([:burger, :burger, :burger])
  for id in 0..2 { service.answer(:fire(id)) }
  expect_refused(edit service, 2)
}

// The risotto has the stove until 7:10, and a salmon moves there after four minutes.
test "a dish isn't fired if its second step would have no room" {
  var service = small_service([ordering(1, [:risotto]), ordering(2, [:salmon])])
  service.answer(:fire(0))
  play_until(edit service, 5)
  expect service.kitchen.load(:grill, 5) == 0
  expect_refused(edit service, 1)
}

test "a remake isn't fired into the place that its dropped dish still has" {
  var service = small_service([ordering(1, [:steak])])
  service.answer(:fire(0))
  service.answer(:drop(0))
  expect_refused(edit service, 1)
  expect history(edit service) == [(:steak, 0, none), (:steak, 1, 13)]
}

// A slow model, which counts the places that are taken from the plates' own steps.
fn has_room_by_hand(service: Service, dish: Dish) -> Bool {
  every step in dish.steps() {
    every minute in service.now() + step.from..service.now() + step.to {
      taken = service.kitchen.plates.count(
        plate => plate.started_at is some(start)
          and minute <= (plate.end?.at else minute)
          and plate.dish.steps()
            .any(it => it.station == step.station and start + it.from <= minute < start + it.to)
      )
      taken < service.kitchen.room.at(step.station)
    }
  }
}

test "any dish on order can be fired if there's room, whatever has been sold out or remade" (
  evening: Evening,
  seed: u16,
) {
  set_time_limit(120s)
  var service = evening.open(seed), rng = random.new(seed)
  while not service.is_over() {
    if rng.chance(0.4) { service.answer(random_call(edit rng, service)) }
    for plate in service.kitchen.plates {
      is_on_order = plate.started_at is none and plate.end is none
      expect service.can_fire(plate.id) == (is_on_order and has_room_by_hand(service, plate.dish))
    }

    service.tick()
  }
}

test "an evening on which every dish is fired as soon as it fits still ends" (
  evening: Evening,
  seed: u16,
) {
  set_time_limit(120s)
  var service = evening.open(seed)
  while not service.is_over() {
    expect service.now() < 600
    for id in service.plan.starts.keys() {
      if service.can_fire(id) { service.answer(:fire(id)) }
    }

    service.tick()
  }

  for it in review.reviews(service) {
    own = service.kitchen.plates.filter(plate => plate.seat.table == it.party.table)
    expect not it.delays.has(:remakes) or own.any(plate => plate.origin != :ordered)
  }
}

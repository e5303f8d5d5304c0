// Which plates are marked as going cold, and what a rush would do to the marks.
import random
import ./evening { Evening }
import ./menu { Course, Dish }
import ./party { Guest, Party }
import ./pickup { Pickup }
import ./samples { half_a_grill, play_until, random_call, small_service }
import ./service { Mark, Service }

fn usual(evening: Evening, minute: Int) -> Service {
  var service = evening.open(evening.seed)
  play_until(edit service, minute)
  service
}

fn marks(service: Service) -> List<(Int, Dish, Mark)> {
  service.kitchen.plates.filter_map(
    plate => (plate.seat.table, plate.dish, try service.mark(plate))
  )
}

// One burger cooks from 7:01 to 7:08, and the other two from then until 7:15.
test "a plate that's seven minutes early is marked while it waits, cooks and sits on the pass" {
  var service = half_a_grill([:burger, :burger, :burger])
  for _ in 0..15 {
    expect marks(service) == [(1, :burger, :going_cold)]
    service.tick()
  }

  expect marks(service).is_empty()
}

test "a plate that's six minutes early has no mark" {
  service = usual(:friday, 46)
  fish = service.kitchen.plates.last() else panic("nothing was ordered")
  expect (fish.seat.table, fish.dish, service.plan.starts.get(fish.id)) == (13, :fish, 62)
  expect service.plan.forecast(13, :mains)?.out_at == 74 and service.mark(fish) is none
}

test "a plate's mark goes when it's binned" {
  var service = half_a_grill([:burger, :burger, :burger])
  play_until(edit service, each(3, 9))
  expect service.mark(service.kitchen.plates[2]) == :going_cold
  service.answer(:drop(2))
  expect service.mark(service.kitchen.plates[2]) is none
}

// The calamari take turns at the fryer, and are ready 9, 6, 3 and 0 minutes early.
test "a starter is judged by when the starters are out" {
  guests = [Dish.burger, :fish, :risotto, :salmon].map(main => Guest { starter: :calamari, main })
  service = small_service([Party { table: 1, arrives_at: 0, guests }])
  expect marks(service).count(it => it.1 == :calamari) == 1
}

// A slow model, which goes down each ticket in turn and gives the marks by their plates' ids.
fn marks_by_hand(service: Service) -> Map<Int, Mark> {
  var found = Map<Int, Mark>()
  for table in 1..=service.parties.size {
    for course in [Course.starters, :mains] {
      forecast = service.plan.forecast(table, course) else continue
      for plate in Pickup(service.kitchen, table, course).plates {
        if plate.stage(service.now()) == :served { continue }
        ready_at = plate.ready_at() else (service.plan.starts[plate.id] + plate.dish.minutes)
        if ready_at + 7 <= forecast.out_at { found[plate.id] = :going_cold }
        if ready_at + 7 <= service.now() { found[plate.id] = :cold }
      }
    }
  }

  found
}

test "what a rush spoils and saves is what pressing it does to the marks" (
  evening: Evening,
  seed: u16,
) {
  set_time_limit(120s)
  var service = evening.open(seed), rng = random.new(seed)
  while not service.is_over() {
    while rng.chance(0.4) { service.answer(random_call(edit rng, service)) }
    before = marks_by_hand(service)
    expect service.kitchen.plates.all(plate => service.mark(plate) == before.get(plate.id))
    for ticket in service.tickets {
      var pressed = copy service
      pressed.answer(:rush(if ticket.is_rushed { none } else { ticket.table }))
      after = marks_by_hand(pressed)
      effect = service.rush_effect(ticket.table)
      expect effect.spoiled.map(it => it.id) == after.keys().filter(id => not before.has(id))
      expect effect.rescued.map(it => it.id) == before.keys().filter(id => not after.has(id))
    }

    service.tick()
  }
}

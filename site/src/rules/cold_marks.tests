// Which plates are marked as going cold, and what a rush would do to the marks.
import ./evening { Evening }
import ./menu { Dish }
import ./party { Guest, Party }
import ./samples { half_a_grill, play_until, small_service }
import ./service { Mark, Service }

fn usual(evening: Evening, minute: Int) -> Service {
  var service = evening.open(evening.seed)
  play_until(edit service, minute)
  service
}

fn marks(service: Service) -> List<(Int, Dish, Mark)> {
  service.kitchen.plates.filter_map(
    plate => (plate.seat.table, plate.dish, try service.mark(plate))
  )
}

// One burger cooks from 7:01 to 7:08, and the other two from then until 7:15.
test "a plate that's seven minutes early is marked while it waits, cooks and sits on the pass" {
  var service = half_a_grill([:burger, :burger, :burger])
  for _ in 0..15 {
    expect marks(service) == [(1, :burger, :going_cold)]
    service.tick()
  }

  expect marks(service).is_empty()
}

test "a plate that's six minutes early has no mark" {
  service = usual(:friday, 46)
  fish = service.kitchen.plates.last() else panic("nothing was ordered")
  expect (fish.seat.table, fish.dish, service.plan.starts.get(fish.id)) == (13, :fish, 62)
  expect service.plan.forecast(13, :mains)?.out_at == 74 and service.mark(fish) is none
}

test "a plate's mark goes when it's binned" {
  var service = half_a_grill([:burger, :burger, :burger])
  play_until(edit service, each(3, 9))
  expect service.mark(service.kitchen.plates[2]) == :going_cold
  service.answer(:drop(2))
  expect service.mark(service.kitchen.plates[2]) is none
}

// The calamari take turns at the fryer, and are ready 9, 6, 3 and 0 minutes early.
test "a starter is judged by when the starters are out" {
  guests = [Dish.burger, :fish, :risotto, :salmon].map(main => Guest { starter: :calamari, main })
  service = small_service([Party { table: 1, arrives_at: 0, guests }])
  expect marks(service).count(it => it.1 == :calamari) == 1
}

import random
import ./evening { Evening }
import ./samples { half_a_grill, ordering, play_until, small_service }

test "a dropped steak's bar is cut short, and its frites are never drawn" {
  var service = small_service([ordering(1, [:steak])])
  play_until(edit service, 3)
  service.answer(:drop(0))
  expect bars(service, :grill).map(bar => (bar.plate.id, bar.from, bar.to))
    == [(0, 1, 4), (1, 4, 13)]
  expect bars(service, :fryer).map(bar => (bar.plate.id, bar.from, bar.to)) == [(1, 13, 16)]
}

fn places_at(all: [Bar], minute: Int) -> List<(Int, Int)> {
  all.filter(bar => bar.from <= minute < bar.to).map(bar => (bar.plate.id, bar.place))
}

test "what's cooking has a place to itself, and stays in it" (seed: u16, station: Station) {
  set_time_limit(120s)
  var service = Evening.early.open(seed), rng = random.new(seed)
  while not service.is_over() {
    now = service.now()
    before = places_at(bars(service, station), now)
    expect Set.of(before.map(it => it.1)).size == service.kitchen.load(station, now)
    service.answer(:drop(rng.below(service.kitchen.plates.size)))
    service.answer(:rush(1 + rng.below(service.parties.size)))
    service.tick()
    expect places_at(bars(service, station), now) == before
  }
}

// The steak starts at 7:01 as planned, and the burger isn't due to until 7:06.
test "a fired dish takes a free place, though it was ordered before the one that's just started" {
  var service = half_a_grill([:burger, :steak])
  service.tick()
  expect places_at(bars(service, :grill), 1) == [(1, 0)]
  service.answer(:fire(0))
  expect places_at(bars(service, :grill), 1) == [(1, 0), (0, 1)]
}

test "no fire moves a step that has begun, even in the same minute" (seed: u16, station: Station) {
  set_time_limit(120s)
  var service = Evening.early.open(seed), rng = random.new(seed)
  while not service.is_over() {
    while rng.chance(0.6) {
      begun = bars(service, station).filter(bar => bar.from <= service.now())
      service.answer(:fire(rng.below(service.kitchen.plates.size)))
      after = bars(service, station)
      expect begun.all(bar => after.has(bar))
    }

    service.tick()
  }
}

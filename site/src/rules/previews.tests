// The minutes that a rush is said to save and cost. cold_marks.tests checks the plates that it
// spoils.
import random
import ./evening { Evening }
import ./menu { Course }
import ./samples { ordering, random_call, small_service }
import ./service { RushEffect, Service }

test "a rush's effect is known before it's called" {
  service = small_service([1, 2, 3].map(table => ordering(table, [:burger])))
  expect service.rush_effect(1) == RushEffect { saved: 0, cost: 0 }
  expect service.rush_effect(2) == RushEffect { saved: 7, cost: 7 }
  mixed = small_service([ordering(1, [:steak]), ordering(2, [:salmon])])
  expect mixed.rush_effect(2) == RushEffect { saved: 9, cost: 4 }
}

// Returns how much later each of a table's open courses is to go out, with its mains last.
fn setbacks(before: Service, after: Service, table: Int) -> List<Int> {
  Course.all.filter_map(course => {
    was = try before.plan.forecast(table, course)
    moved = after.plan.forecast(table, course) else panic("a course has lost its forecast")
    moved.out_at - was.out_at
  })
}

test "a rush's figures are what pressing it does to the tickets" (evening: Evening, seed: u16) {
  set_time_limit(120s)
  var service = evening.open(seed), rng = random.new(seed)
  while not service.is_over() {
    if rng.chance(0.2) { service.answer(random_call(edit rng, service)) }
    if not service.plan.forecasts.is_empty() {
      table = service.plan.forecasts[rng.below(service.plan.forecasts.size)].table
      var rushed = copy service
      rushed.answer(:rush(table))
      effect = service.rush_effect(table)
      expect setbacks(service, rushed, table).last() == -effect.saved

      others = service.parties.filter(party => party.table != table)
      worst = others.filter_map(party => setbacks(service, rushed, party.table).max())
      expect (effect.cost == 0) == worst.all(minutes => minutes <= 0)
      expect effect.cost == worst.filter(minutes => minutes > 0).sum()
    }

    service.tick()
  }
}

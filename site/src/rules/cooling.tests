// Checks plans for cold plates, against the slow model in cooling_model.tests.
import random { Rng }
import ./cooling_model { Cooking, can_be_warm, expect_no_course_begins_cold, is_too_small }
import ./kitchen { Kitchen, Room }
import ./menu { Course, Dish }
import ./party { Guest, Party }
import ./pickup { Pickup }
import ./samples { ordering, play_until, random_dish, stocked }
import ./service { Service }

fn draw_mains(edit rng: Rng) -> List<Dish> {
  List.filled_by(1 + rng.below(5), _ => random_dish(edit rng, Course.mains.dishes()))
}

// Tables 1 to 4 arrive in the first ten minutes, and about a third of their guests have starters.
fn draw_parties(edit rng: Rng) -> List<Party> {
  List.filled_by(4, i => {
    var guests = draw_mains(edit rng).map(main => Guest { main })
    for edit guest in guests {
      if rng.chance(0.3) {
        guest.starter = random_dish(edit rng, Course.starters.dishes())
      }
    }

    Party { table: i + 1, arrives_at: rng.below(10), guests }
  })
}

fn draw_kitchen(edit rng: Rng) -> Kitchen {
  places = List.filled_by(3, _ => u8(1 + rng.below(3)))
  room = Room { grill: places[0], fryer: places[1], stove: places[2] }
  stocked(room, 99)
}

test "in any kitchen, no course begins on a plan with a needlessly cold plate" (seed: u16) {
  set_time_limit(120s)
  var rng = random.new(seed)
  var service = Service(draw_kitchen(edit rng), draw_parties(edit rng))
  while not service.is_over() {
    if rng.chance(0.1) { service.answer(:rush(1 + rng.below(4))) }
    expect_no_course_begins_cold(service)
    service.tick()
  }
}

test "a rushed course goes out as soon as it can with nothing cold, as its button promised" (
  seed: u16,
) {
  set_time_limit(120s)
  var rng = random.new(seed)
  dishes = draw_mains(edit rng)
  rushed = Party { ..ordering(5, dishes), arrives_at: rng.below(20) }
  var service = Service(draw_kitchen(edit rng), draw_parties(edit rng) + [rushed])
  play_until(edit service, rushed.arrives_at)
  unrushed = service.plan.forecast(5, :mains)?.out_at else panic("no forecast")
  promised = unrushed - service.rush_effect(5).saved
  room = service.kitchen.room
  cooking =
    service.kitchen.plates.filter_map(it => Cooking { dish: it.dish, start: try it.started_at })
  service.answer(:rush(5))
  expect service.plan.forecast(5, :mains)?.out_at == promised
  ids = Pickup(service.kitchen, 5, :mains).plates.map(plate => plate.id)
  play_until(edit service, promised)

  plates = ids.map(id => service.kitchen.plates[id])
  left_at = plates[0].served_at else panic("the course is later than was promised")
  expect plates.map(plate => plate.served_at) == dishes.map(_ => some(left_at))
  if is_too_small(room, dishes) { return }
  expect left_at == promised
  expect plates.filter_map(plate => plate.ready_at()).all(ready_at => promised - ready_at < 7)
  for sooner in rushed.arrives_at..promised {
    expect not can_be_warm(room, cooking, dishes, rushed.arrives_at, sooner)
  }
}

test "a rushed course that the kitchen is too small for can beat its first forecast" {
  kitchen = stocked(Room { grill: 2, fryer: 1, stove: 3 }, 99)
  var service = Service(kitchen, [ordering(1, [:salmon, :risotto, :steak, :steak, :burger])])
  service.answer(:rush(1))
  expect service.plan.forecast(1, :mains)?.out_at == 23
  play_until(edit service, 20)
  expect service.kitchen.plates.all(plate => plate.served_at == 20)
}

// The plan is made afresh each minute, so a course that begins well has to be finished well too.
fn expect_warm_when_alone(take kitchen: Kitchen, dishes: [Dish]) {
  var service = Service(kitchen, [ordering(1, dishes)])
  service.play_to_end()
  expect service.incidents.any(it => it.what is :came_back_cold(_))
    == is_too_small(service.kitchen.room, dishes)
}

test "a table that has the kitchen to itself sends nothing back, unless that's too small" (
  seed: u16,
) {
  set_time_limit(120s)
  var rng = random.new(seed)
  dishes = draw_mains(edit rng)
  expect_warm_when_alone(draw_kitchen(edit rng), dishes)
}

// Returns each order that so many guests could make, without regard to who sits where.
fn all_orders(dishes: [Dish], guests: Int) -> List<List<Dish>> {
  if guests == 0 { return [[]] }
  first = dishes.first() else return []
  all_orders(dishes, guests - 1).map(rest => rest + [first]) + all_orders(dishes[1..], guests)
}

test "in the evenings' kitchens, no order of up to four mains is needlessly cold" {
  set_time_limit(120s)
  room = Room { grill: each(2, 4), fryer: 3, stove: 3 }
  kitchen = stocked(room, 99)
  for dishes in all_orders(Course.mains.dishes(), each(1..5)) {
    expect_warm_when_alone(kitchen, dishes)
  }
}

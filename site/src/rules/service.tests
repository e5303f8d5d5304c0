import ./party { Guest }
import ./samples { half_a_grill, history, ordering, play_until, small_service, two_courses }

test "a table's plates start at different times and leave together" {
  var service = small_service([ordering(1, [:fish, :risotto, :burger])])
  expect history(edit service) == [(:fish, 5, 11), (:risotto, 1, 11), (:burger, 4, 11)]
  expect service.now() == 13 and service.tickets.is_empty() and service.holdups.is_empty()
}

test "mains leave as the starters are cleared" {
  var service = small_service([two_courses()])
  expect history(edit service) == [(:calamari, 1, 4), (:burger, 9, 16)]
  expect service.kitchen.plates[0].end?.at == 16
}

test "each minute that a table waits for the grill is recorded" {
  var service = small_service([ordering(1, [:burger]), ordering(2, [:burger, :fish])])
  expect history(edit service) == [(:burger, 1, 8), (:burger, 8, 15), (:fish, 9, 15)]
  expect service.holdups == List.filled(7, Holdup { table: 2, course: :mains, station: :grill })
}

test "the service stays open for a party that's still to come" {
  var service = small_service([Party { ..ordering(1, [:fish]), arrives_at: 30 }])
  play_until(edit service, 29)
  expect service.tickets.is_empty() and not service.is_over()
  expect history(edit service) == [(:fish, 31, 37)]
}

expect small_service([]).is_over()

fn table_of(take guests: List<Guest>) -> Party { Party { table: 1, arrives_at: 0, guests } }

test "a main that's sent back is remade once, from another portion" {
  var service = small_service([table_of([Guest { main: :fish, luck: :sent_back }])])
  expect history(edit service) == [(:fish, 1, 7), (:fish, 10, 16)]
  expect service.kitchen.portions(:fish) == 7
}

test "a plate that goes cold waiting for its companion comes back" {
  var service = small_service([ordering(1, [:burger, :burger])])
  expect history(edit service) == [(:burger, 8, 15), (:burger, 1, 15), (:burger, 18, 25)]
  expect service.incidents.has(Incident { at: 17, table: 1, what: :came_back_cold(:burger) })
}

test "when a cook drops a dish, companions that have started carry on, and wait for the remake" {
  guests = [
    Guest { main: :risotto, luck: :dropped },
    Guest { main: :burger },
    Guest { main: :fish },
  ]
  var service = small_service([table_of(guests)])
  expect history(edit service)
    == [(:risotto, 1, none), (:burger, 4, 16), (:fish, 5, 16), (:risotto, 6, 16)]
}

test "the last portion isn't promised twice" {
  var service = small_service([ordering(1, [:fish]), ordering(2, [:fish])], portions: 1)
  expect service.kitchen.plates.map(plate => plate.dish) == [:fish, :steak]
  expect service.incidents.last()?.what == :missed(:fish, :steak)
}

test "a remake with no portion left becomes another dish" {
  var service = small_service([table_of([Guest { main: :fish, luck: :dropped }])], portions: 1)
  expect history(edit service) == [(:fish, 1, none), (:steak, 6, 18)]
  expect service.kitchen.plates[1].origin == :swap
}

test "with nothing in stock, the guests go without and the service still ends" {
  var service = small_service([two_courses()], portions: 0)
  expect history(edit service).is_empty()
  expect service.incidents.map(it => it.what)
    == [:arrived(1), :went_without(:calamari), :went_without(:burger)]
}

test "a rush moves a table ahead, and rushing another takes its place" {
  var service = small_service([1, 2, 3].map(table => ordering(table, [:burger])))
  service.answer(:rush(2))
  service.answer(:rush(3))
  expect history(edit service) == [(:burger, 8, 15), (:burger, 15, 22), (:burger, 1, 8)]
}

test "mains wait on the pass for slow eaters, and can't be sent early" {
  var service = small_service([Party { ..two_courses(), kind: :slow }])
  play_until(edit service, 17)
  service.answer(:send_now(1, :mains))
  expect history(edit service) == [(:calamari, 1, 4), (:burger, 9, 19)]
}

test "a hold times the mains for slow eaters" {
  var service = small_service([Party { ..two_courses(), kind: :slow }])
  expect service.can_hold(1)
  service.answer(:hold(1, true))
  play_until(edit service, 12)
  expect not service.can_hold(1)
  expect history(edit service) == [(:calamari, 1, 4), (:burger, 12, 19)]
}

test "dropping a steak twice remakes it once, and its companion can be sent ahead" {
  var service = small_service([ordering(1, [:steak, :risotto])])
  play_until(edit service, 10)
  service.answer(:drop(0))
  service.answer(:drop(0))
  play_until(edit service, 14)
  service.answer(:send_now(1, :mains))
  expect history(edit service) == [(:steak, 1, none), (:risotto, 3, 14), (:steak, 11, 23)]
  expect service.incidents.map(it => it.what)
    == [:arrived(2), :dropped(:steak), :split(:mains), :served(:mains)]
}

test "selling out spares what's cooking, and makes everyone else choose again" {
  latecomer = Party { ..ordering(3, [:fish]), arrives_at: 40 }
  var service = small_service([ordering(1, [:fish]), ordering(2, [:fish]), latecomer])
  play_until(edit service, 2)
  service.answer(:sell_out(:fish))
  play_until(edit service, 30)
  service.answer(:put_back(:fish))
  expect history(edit service)
    == [(:fish, 1, 7), (:fish, none, none), (:steak, 3, 15), (:fish, 41, 47)]
  expect service.kitchen.portions(:fish) == 7
}

// Plays the service out, and expects a table's mains to be both planned and cooked at these times.
fn expect_mains(edit service: Service, table: Int, starts: [Int], out_at: Int) {
  ids = Pickup(service.kitchen, table, :mains).plates.map(plate => plate.id)
  expect ids.filter_map(id => service.plan.starts.get(id)) == starts
  expect service.plan.forecast(table, :mains)?.out_at == out_at
  service.play_to_end()
  expect ids.filter_map(id => service.kitchen.plates[id].started_at) == starts
  expect ids.all(id => service.kitchen.plates[id].served_at == out_at)
}

fn sent_back(service: Service) -> List<(Dish, Int?)> {
  returned = service.kitchen.plates.filter(plate => plate.end?.fate == :sent_back)
  returned.map(plate => (plate.dish, plate.started_at))
}

test "a salmon is cooked a little early so that a burger isn't cold, rushed or not" {
  var service = half_a_grill([:steak, :salmon, :burger])
  if each(false, true) { service.answer(:rush(1)) }
  expect_mains(edit service, 1, [1, 2, 6], 13)
  expect sent_back(service).is_empty()
}

test "two steaks are staggered so that a burger can follow one" {
  var service = half_a_grill([:steak, :steak, :burger])
  expect_mains(edit service, 1, [5, 1, 10], 17)
  expect sent_back(service).is_empty()
}

test "a course goes out later, if that keeps its plates from going cold" {
  var service = half_a_grill([:steak, :steak, :salmon, :salmon])
  expect_mains(edit service, 1, [1, 1, 10, 10], 18)
  expect sent_back(service).is_empty()
}

test "a course that the kitchen is too small to keep warm is still cooked and served" {
  var service = half_a_grill([:burger, :burger, :burger])
  expect_mains(edit service, 1, [8, 8, 1], 15)
  expect sent_back(service) == [(:burger, 1)]
}

// Two steaks have to share a place, so the first is bound to be cold. The third can go before the
// burger in the other, and wait four minutes.
test "a plate that's past saving doesn't take another with it" {
  var service = half_a_grill([:steak, :steak, :steak, :burger])
  service.play_to_end()
  expect service.kitchen.plates[..4].all(plate => plate.served_at == 22)
  expect sent_back(service) == [(:steak, 1)]
}

test "a rushed table waits for the fryer, and doesn't get cold fish" {
  latecomer = Party { ..ordering(2, [:burger, :fish]), arrives_at: 1 }
  var service = small_service([ordering(1, [:steak]), latecomer])
  play_until(edit service, 1)
  service.answer(:rush(2))
  expect_mains(edit service, 2, [12, 13], 19)
  expect sent_back(service).is_empty()
}

test "mains wait for a dropped starter's remake to be eaten" {
  var service = small_service([two_courses()])
  play_until(edit service, 2)
  service.answer(:drop(0))
  expect history(edit service) == [(:calamari, 1, none), (:burger, 11, 18), (:calamari, 3, 6)]
}

test "a guest whose starter can't be replaced still gets a main" {
  var service = small_service([two_courses()])
  minute = each(0, 2)
  play_until(edit service, minute)
  for dish in Course.starters.dishes() { service.answer(:sell_out(dish)) }
  service.answer(:drop(0))
  expect service.incidents.last()?.what is some(:went_without(_))
  play_until(edit service, 20)
  expect service.kitchen.plates[1].served_at == minute + 8
}

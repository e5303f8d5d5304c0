// Firing a dish, which starts it ahead of the plan.
import ./incident { Incident }
import ./party { Guest, Party }
import ./review
import ./samples { half_a_grill, history, ordering, play_until, small_service, two_courses }
import ./service { Call, Service }

test "a fired dish starts in that minute, and waits on the pass for its companion" {
  var service = small_service([ordering(1, [:risotto, :fish])])
  play_until(edit service, 3)
  service.answer(:fire(1))
  expect service.kitchen.load(:fryer, 3) == 1 and service.kitchen.portions(:fish) == 8
  expect service.incidents.last() == Incident { at: 3, table: 1, what: :fired(:fish) }
  expect history(edit service) == [(:risotto, 1, 11), (:fish, 3, 11)]
  expect review.reviews(service)[0].complaints.is_empty()
}

test "firing a dish twice cooks it once, and starts no other" {
  var service = half_a_grill([:burger, :burger])
  service.answer(:fire(0))
  once = copy service
  service.answer(:fire(0))
  expect service == once and service.kitchen.portions(:burger) == 8
  expect history(edit service) == [(:burger, 0, 8), (:burger, 1, 8)]
}

test "a fire takes the place that was planned for a rushed table, which stays rushed" {
  var service = small_service([1, 2, 3].map(table => ordering(table, [:burger])))
  service.answer(:rush(3))
  service.answer(:fire(1))
  expect history(edit service) == [(:burger, 14, 21), (:burger, 0, 7), (:burger, 7, 14)]
}

test "a hold still times the mains that weren't fired" {
  guests = [Guest { starter: :calamari, main: :burger }, Guest { main: :risotto }]
  var service = small_service([Party { table: 1, arrives_at: 0, guests, kind: :slow }])
  service.answer(:hold(1, true))
  play_until(edit service, 7)
  service.answer(:fire(2))
  expect history(edit service) == [(:calamari, 1, 4), (:burger, 12, 19), (:risotto, 7, 19)]
}

test "a fired main waits for the starters to be cleared, though it goes cold" {
  var service = small_service([two_courses()])
  service.answer(:fire(1))
  expect service.mark(service.kitchen.plates[1]) == :going_cold
  play_until(edit service, 8)
  service.answer(:send_now(1, :mains))
  expect history(edit service) == [(:calamari, 1, 4), (:burger, 0, 16), (:burger, 19, 26)]
}

test "a swap can be fired, but not the order that it replaced" {
  var service = small_service([ordering(1, [:fish])])
  for call in [Call.sell_out(:fish), :fire(0), :fire(1)] { service.answer(call) }
  expect history(edit service) == [(:fish, none, none), (:steak, 0, 12)]
}

fn expect_refused(edit service: Service, id: Int) {
  before = copy service
  service.answer(:fire(id))
  expect not before.can_fire(id) and service == before
}

test "a dish isn't fired onto a full station" {
  var service = half_a_grill([:burger, :burger, :burger])
  for id in 0..2 { service.answer(:fire(id)) }
  expect_refused(edit service, 2)
}

// The risotto has the stove until 7:10, and a salmon moves there after four minutes.
test "a dish isn't fired if its second step would have no room" {
  var service = small_service([ordering(1, [:risotto]), ordering(2, [:salmon])])
  service.answer(:fire(0))
  play_until(edit service, 5)
  expect service.kitchen.load(:grill, 5) == 0
  expect_refused(edit service, 1)
}

test "a remake isn't fired into the place that its dropped dish still has" {
  var service = small_service([ordering(1, [:steak])])
  service.answer(:fire(0))
  service.answer(:drop(0))
  expect_refused(edit service, 1)
  expect history(edit service) == [(:steak, 0, none), (:steak, 1, 13)]
}

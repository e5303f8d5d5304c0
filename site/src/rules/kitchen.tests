// Returns a kitchen with one place at each station and two portions of everything, in which table
// 1 has ordered these dishes.
fn small_kitchen(dishes: [Dish]) -> Kitchen {
  var kitchen =
    Kitchen(Room { grill: 1, fryer: 1, stove: 1 }, Map.of(Dish.all, dish => (dish, u8(2))))
  for number, dish in dishes { kitchen.order(Seat { table: 1, number }, dish, :ordered) }
  kitchen
}

fn wait_until(edit kitchen: Kitchen, minute: Int) {
  while kitchen.now < minute { kitchen.tick() }
}

test "a full grill takes nothing more until the minute that it's free" {
  var kitchen = small_kitchen([:burger, :salmon])
  expect kitchen.start(0)
  wait_until(edit kitchen, 6)
  expect not kitchen.start(1)
  kitchen.tick()
  expect kitchen.start(1)
}

test "a dish isn't started if its second step would have no room" {
  var kitchen = small_kitchen([:risotto, :salmon])
  expect kitchen.start(0)
  wait_until(edit kitchen, 5)
  expect not kitchen.start(1)
  kitchen.tick()
  expect kitchen.start(1)
}

test "a portion is used when a dish is started, and only once" {
  var kitchen = small_kitchen([:calamari, :calamari, :calamari])
  expect kitchen.portions(:calamari) == 2
  expect kitchen.start(0)
  wait_until(edit kitchen, 3)
  expect not kitchen.start(0)
  expect kitchen.portions(:calamari) == 1
  expect kitchen.start(1)
  wait_until(edit kitchen, 6)
  expect not kitchen.start(2)
  expect kitchen.portions(:calamari) == 0 and kitchen.portions(:fish) == 2
}

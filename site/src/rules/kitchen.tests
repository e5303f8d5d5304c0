import ./samples { small_kitchen }

// Returns a kitchen with one place at each station and two portions of everything, in which table
// 1 has ordered these dishes.
fn with_order(dishes: [Dish]) -> Kitchen {
  var kitchen = small_kitchen(portions: 2)
  for number, dish in dishes {
    expect kitchen.order(Seat { table: 1, number }, dish, :ordered)
  }

  kitchen
}

fn wait_until(edit kitchen: Kitchen, minute: Int) {
  while kitchen.now < minute { kitchen.tick() }
}

test "a full grill takes nothing more until the minute that it's free" {
  var kitchen = with_order([:burger, :salmon])
  expect kitchen.start(0)
  wait_until(edit kitchen, 6)
  expect not kitchen.start(1)
  kitchen.tick()
  expect kitchen.start(1)
}

test "a dish isn't started if its second step would have no room" {
  var kitchen = with_order([:risotto, :salmon])
  expect kitchen.start(0)
  wait_until(edit kitchen, 5)
  expect not kitchen.start(1)
  kitchen.tick()
  expect kitchen.start(1)
}

test "a portion is used when a dish is started, and only once" {
  var kitchen = with_order([:calamari, :calamari, :calamari])
  expect kitchen.portions(:calamari) == 2
  expect kitchen.start(0)
  wait_until(edit kitchen, 3)
  expect not kitchen.start(0)
  expect kitchen.portions(:calamari) == 1
  expect kitchen.start(1)
  wait_until(edit kitchen, 6)
  expect not kitchen.start(2)
  expect kitchen.portions(:calamari) == 0 and kitchen.portions(:fish) == 2
}

test "a main waits on the pass until the starters are cleared" {
  var kitchen = with_order([:calamari, :burger])
  expect kitchen.start(1)
  wait_until(edit kitchen, 7)
  expect not kitchen.serve(1)
  expect kitchen.start(0)
  expect not kitchen.serve(0)
  wait_until(edit kitchen, 10)
  expect kitchen.serve(0)
  expect not kitchen.serve(1)
  expect kitchen.end(0, :cleared)
  expect kitchen.serve(1)
  expect not kitchen.order(Seat { table: 1, number: 0 }, :soup, :ordered)
}

test "another table's starters don't hold a main back" {
  var kitchen = with_order([:soup])
  expect kitchen.order(Seat { table: 2, number: 0 }, :burger, :ordered)
  expect kitchen.start(1)
  wait_until(edit kitchen, 7)
  expect kitchen.serve(1)
}

test "a dropped steak frees its place the next minute, and its remake takes another portion" {
  var kitchen = with_order([:steak])
  expect kitchen.start(0)
  wait_until(edit kitchen, 2)
  expect kitchen.end(0, :binned)
  expect not kitchen.end(0, :binned)
  expect kitchen.order(Seat { table: 1, number: 0 }, :steak, :remake)
  expect not kitchen.start(1)
  expect kitchen.portions(:steak) == 1
  kitchen.tick()
  expect kitchen.start(1)
  expect kitchen.portions(:steak) == 0
}

test "a dish that's sold out isn't started until it's back on" {
  var kitchen = with_order([:fish])
  kitchen.set_sold_out(:fish, true)
  expect not kitchen.start(0)
  kitchen.set_sold_out(:fish, false)
  expect kitchen.start(0)
}

// Table 1's burger, plate 1, is on the pass, and its calamari, plate 0, has just met this fate.
fn with_lost_starter(fate: Fate) -> Kitchen {
  var kitchen = with_order([:calamari, :burger])
  expect kitchen.start(1)
  if fate != :canceled { expect kitchen.start(0) }
  wait_until(edit kitchen, 7)
  if fate == :sent_back { expect kitchen.serve(0) }
  expect kitchen.end(0, fate)
  kitchen
}

test "a main waits for the remake of a starter that's binned, sent back or canceled" {
  var kitchen = with_lost_starter(each(Fate.binned, Fate.sent_back, Fate.canceled))
  expect not kitchen.serve(1)
  expect kitchen.order(Seat { table: 1, number: 0 }, :calamari, :remake)
  expect kitchen.start(2)
  wait_until(edit kitchen, 10)
  expect kitchen.serve(2)
  expect not kitchen.serve(1)
  expect kitchen.end(2, :cleared)
  expect kitchen.serve(1)
}

test "a lost starter can only be written off once no starter is left" {
  var kitchen = with_lost_starter(each(Fate.binned, Fate.sent_back, Fate.canceled))
  for dish in [Dish.calamari, :soup, :prawns] {
    expect not kitchen.write_off(0)
    kitchen.set_sold_out(dish, true)
  }

  expect not kitchen.serve(1)
  expect kitchen.write_off(0)
  expect kitchen.serve(1)
}

test "one guest's starter doesn't make up for another's" {
  var kitchen = with_lost_starter(:binned)
  expect kitchen.order(Seat { table: 1, number: 1 }, :calamari, :ordered)
  expect kitchen.start(2)
  wait_until(edit kitchen, 10)
  expect kitchen.serve(2)
  expect kitchen.end(2, :cleared)
  expect not kitchen.serve(1)
}

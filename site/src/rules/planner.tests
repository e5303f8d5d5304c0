import ./menu { Dish }
import ./plate { Seat }
import ./samples { small_kitchen }

// Returns a kitchen with one place at each station, at minute 0. Each order is a table and a dish.
fn kitchen_with(orders: [(Int, Dish)]) -> Kitchen {
  var kitchen = small_kitchen()
  for number, (table, dish) in orders {
    expect kitchen.order(Seat { table, number }, dish, :ordered)
  }

  kitchen
}

fn two_tickets(rushed: Int = 0) -> List<Ticket> {
  [1, 2].map(table => Ticket { table, arrived_at: 0, is_rushed: table == rushed })
}

test "mains are timed for the minute that the starters should be cleared" {
  plan = make_plan(kitchen_with([(1, :calamari), (1, :burger), (1, :risotto)]), two_tickets())
  expect plan.forecasts.map(it => (it.out_at, it.due_at)) == [(4, 8), (16, 19)]
  expect [0, 1, 2].map(id => plan.starts.get(id)) == [1, 9, 6]
}

test "the second table waits for the grill, unless it's rushed" {
  kitchen = kitchen_with([(1, :burger), (2, :burger)])
  expect make_plan(kitchen, two_tickets()).forecasts
      .map(it => (it.table, it.out_at, it.delayed_by()))
    == [(1, 8, none), (2, 15, :grill)]
  expect make_plan(kitchen, two_tickets(rushed: 2)).forecasts
      .map(it => (it.table, it.out_at, it.delayed_by()))
    == [(2, 8, none), (1, 15, :grill)]
}

test "a rush has to wait for what's already cooking" {
  var kitchen = kitchen_with([(1, :burger), (2, :burger)])
  expect kitchen.start(0)
  plan = make_plan(kitchen, two_tickets(rushed: 2))
  expect plan.starts.get(0) is none and plan.starts.get(1) == 7
}

test "a course that's under way goes ahead of one that was ordered before it" {
  var kitchen = kitchen_with([(1, :burger), (2, :burger), (2, :fish)])
  expect kitchen.start(2)
  plan = make_plan(kitchen, two_tickets())
  expect plan.starts.get(1) == 1 and plan.starts.get(0) == 8
}

// Table 2's mains rank as if its starters went out now, so they're due at 15, and table 1's at 16.
test "courses get their pick in the order that they're due" {
  plan = make_plan(kitchen_with([(1, :burger), (2, :calamari), (2, :burger)]), two_tickets())
  expect plan.forecasts.map(it => (it.table, it.course))
    == [(2, :starters), (2, :mains), (1, :mains)]
}

test "late starters push their mains back" {
  var kitchen = kitchen_with([(1, :fish), (2, :calamari), (2, :burger)])
  expect kitchen.start(0)
  plan = make_plan(kitchen, two_tickets())
  expect plan.forecast(2, :starters)?.out_at == 9
  expect plan.forecast(2, :mains)?.out_at == 21
}

expect make_plan(kitchen_with([]), two_tickets()) == Plan {}

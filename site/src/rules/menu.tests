test "a steak is grilled for nine minutes, and then its frites take three" {
  expect Dish.steak.steps()
    == [Step { station: :grill, from: 0, to: 9 }, Step { station: :fryer, from: 9, to: 12 }]
  expect Dish.steak.station_after(8) == :grill
  expect Dish.steak.station_after(9) == :fryer
  expect Dish.steak.station_after(12) is none
}

test "a risotto has one step" {
  expect Dish.risotto.steps() == [Step { station: :stove, from: 0, to: 10 }]
}

expect Course.starters.dishes() == [:soup, :calamari, :prawns]

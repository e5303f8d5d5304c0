import ../rules/plate { Seat }

test "a tip gives what's spoiled before what's saved" {
  burger = Plate { id: 0, seat: Seat { table: 2, number: 0 }, dish: :burger }
  soup = Plate { id: 1, seat: Seat { table: 7, number: 0 }, dish: :soup }
  expect tip(RushEffect { saved: 0, cost: 0, spoiled: [soup], rescued: [burger] }, true)
    == "Press again to call off the rush. Spoils table 7's onion soup. Saves table 2's burger."
}

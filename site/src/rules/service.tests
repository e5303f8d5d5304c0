import ./samples { history, ordering, play_until, small_service, two_courses }

test "a table's plates start at different times and leave together" {
  var service = small_service([ordering(1, [:fish, :risotto, :burger])])
  expect history(edit service) == [(:fish, 5, 11), (:risotto, 1, 11), (:burger, 4, 11)]
  expect service.now() == 13 and service.tickets.is_empty() and service.holdups.is_empty()
}

test "mains leave as the starters are cleared" {
  var service = small_service([two_courses()])
  expect history(edit service) == [(:calamari, 1, 4), (:burger, 9, 16)]
  expect service.kitchen.plates[0].end?.at == 16
}

test "each minute that a table waits for the grill is recorded" {
  var service = small_service([ordering(1, [:burger]), ordering(2, [:burger, :fish])])
  expect history(edit service) == [(:burger, 1, 8), (:burger, 8, 15), (:fish, 9, 15)]
  expect service.holdups == List.filled(7, Holdup { table: 2, course: :mains, station: :grill })
}

test "the service stays open for a party that's still to come" {
  var service = small_service([Party { ..ordering(1, [:fish]), arrives_at: 30 }])
  play_until(edit service, 29)
  expect service.tickets.is_empty() and not service.is_over()
  expect history(edit service) == [(:fish, 31, 37)]
}

expect small_service([]).is_over()

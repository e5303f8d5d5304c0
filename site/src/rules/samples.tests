// Small services for the tests to share.
import ./kitchen { Kitchen, Room }
import ./menu { Dish }
import ./party { Guest, Party }
import ./service { Service }

// Returns a party that arrives as the service opens, and has no starters.
pub fn ordering(table: Int, mains: [Dish]) -> Party {
  Party { table, arrives_at: 0, guests: mains.map(main => Guest { main }) }
}

// Returns table 1, where one guest has calamari and then a burger.
pub fn two_courses() -> Party {
  Party { table: 1, arrives_at: 0, guests: [Guest { starter: :calamari, main: :burger }] }
}

// Opens a kitchen that has one place at each station.
pub fn small_service(parties: [Party], portions: u8 = 9) -> Service {
  stock = Map.of(Dish.all, dish => (dish, portions))
  Service(Kitchen(Room { grill: 1, fryer: 1, stove: 1 }, stock), parties)
}

// Opens Half a grill's kitchen for one table, which orders only mains.
pub fn half_a_grill(mains: [Dish]) -> Service {
  stock = Map.of(Dish.all, dish => (dish, u8(9)))
  Service(Kitchen(Room { grill: 2, fryer: 3, stove: 3 }, stock), [ordering(1, mains)])
}

pub fn play_until(edit service: Service, minute: Int) {
  for _ in service.now()..minute { service.tick() }
}

// Plays the rest of the service, and returns when each plate was started and served.
pub fn history(edit service: Service) -> List<(Dish, Int?, Int?)> {
  service.play_to_end()
  service.kitchen.plates.map(plate => (plate.dish, plate.started_at, plate.served_at))
}

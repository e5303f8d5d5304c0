// The planner's scratch pad: how many places are spoken for at each station, minute by minute.
import ./kitchen { Kitchen, Room }
import ./menu { Dish, Station }
import ./plate { Plate }

pub type Bookings {
  pub readonly room: Room,
  // The first minute that can be booked. The current one is already under way.
  pub readonly opens_at: Int,
  // A list for each station, which begins at `opens_at` and grows as it's needed.
  taken: List<List<Int>>,
}

// Returns bookings that hold just what's already cooking.
pub fn Bookings.new(kitchen: Kitchen) -> Bookings {
  Bookings.holding(kitchen.plates, kitchen.room, kitchen.now + 1)
}

// Returns bookings that hold the places which these plates took, or will, from `opens_at` on.
pub fn Bookings.holding(plates: [Plate], room: Room, opens_at: Int) -> Bookings {
  var bookings = Bookings { room, opens_at, taken: Station.all.map(_ => List<Int>()) }
  for plate in plates {
    start = plate.started_at else continue
    for minute in max(start, opens_at)..start + plate.dish.minutes {
      if plate.station_at(minute) is some(station) { bookings.add_at(station, minute, 1) }
    }
  }

  bookings
}

// Returns the first station that would have no room for a dish that's started at `start`.
pub fn Bookings.full_station(self, dish: Dish, start: Int) -> Station? {
  for elapsed in 0..Int(dish.minutes) {
    station = dish.station_after(elapsed) else continue
    taken = @taken[Int(station)].get(start + elapsed - @opens_at) else 0
    if taken >= @room.at(station) { return station }
  }

  none
}

// Returns the latest minute, up to `ideal`, at which there's room for all of a dish's steps.
pub fn Bookings.latest_start(self, dish: Dish, ideal: Int) -> Int? {
  for start in reverse @opens_at..ideal + 1 {
    if @full_station(dish, start) is none { return start }
  }

  none
}

// Pretends that a station has all the room that it could want, to see what that would save.
pub fn Bookings.lift_limit(edit self, station: Station) {
  match station {
    :grill => @room.grill = u8.max_value()
    :fryer => @room.fryer = u8.max_value()
    :stove => @room.stove = u8.max_value()
  }
}

pub fn Bookings.book(edit self, dish: Dish, start: Int) { @add(dish, start, 1) }
pub fn Bookings.release(edit self, dish: Dish, start: Int) { @add(dish, start, -1) }

fn Bookings.add(edit self, dish: Dish, start: Int, places: Int) {
  for minute in max(start, @opens_at)..start + dish.minutes {
    station = dish.station_after(minute - start) else continue
    @add_at(station, minute, places)
  }
}

fn Bookings.add_at(edit self, station: Station, minute: Int, places: Int) {
  offset = minute - @opens_at
  edit taken = @taken[Int(station)]
  while taken.size <= offset { taken.push(0) }
  taken[offset] += places
}

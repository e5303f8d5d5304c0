// The planner's scratch pad: how many places are spoken for at each station, minute by minute.
import ./kitchen { Kitchen, Room }
import ./menu { Dish, Station }
import ./plate { Plate }

pub type Bookings {
  pub readonly room: Room,
  // The first minute that can be booked. The current one is already under way.
  pub readonly opens_at: Int,
  // A list for each station, which begins at `opens_at` and grows as it's needed.
  taken: List<List<Int>>,
}
  claim @taken.size == Station.all.size
  claim every method { @opens_at == old @opens_at }
  claim every method except [lift_limit] { @room == old @room }

pub spec fn Bookings.taken_at(self, station: Station, minute: Int) -> Int {
  row = @taken[Int(station)]
  if 0 <= minute - @opens_at < row.size { row[minute - @opens_at] } else { 0 }
}

// The places that a dish needs at a station in a minute, if it's started at `start`.
pub spec fn needs(dish: Dish, start: Int, station: Station, minute: Int) -> Int {
  claim (result == 1) == any step in dish.steps() {
    step.station == station and step.from <= minute - start < step.to
  }

  is_on_first_step = station == dish.first and 0 <= minute - start < dish.first_minutes
  is_on_last_step = station == dish.last and dish.first_minutes <= minute - start < dish.minutes
  if is_on_first_step or is_on_last_step { 1 } else { 0 }
}

// Returns bookings that hold just what's already cooking.
pub fn Bookings.new(kitchen: Kitchen) -> Bookings {
  claim result.room == kitchen.room and result.opens_at == kitchen.now + 1
  claim every station: Station {
    every minute: Int {
      if minute > kitchen.now {
        result.taken_at(station, minute) == kitchen.load(station, minute)
      }
    }
  }

  Bookings.holding(kitchen.plates, kitchen.room, kitchen.now + 1)
}

// Returns bookings that hold the places which these plates took, or will, from `opens_at` on.
pub fn Bookings.holding(plates: [Plate], room: Room, opens_at: Int) -> Bookings {
  claim result.room == room and result.opens_at == opens_at
  claim every station: Station {
    every minute: Int {
      if minute >= opens_at {
        result.taken_at(station, minute) == plates.count(it => it.station_at(minute) == station)
      }
    }
  }

  var bookings = Bookings { room, opens_at, taken: Station.all.map(_ => List<Int>()) }
  for i, plate in plates {
    invariant every station: Station {
      every at: Int {
        if at >= opens_at {
          bookings.taken_at(station, at) == plates[..i].count(it => it.station_at(at) == station)
        }
      }
    }

    spec before = bookings
    start = plate.started_at else continue
    for minute in max(start, opens_at)..start + plate.dish.minutes {
      invariant every station: Station {
        every at: Int {
          is_added = opens_at <= at < minute and plate.station_at(at) == station
          bookings.taken_at(station, at)
            == before.taken_at(station, at) + (if is_added { 1 } else { 0 })
        }
      }

      if plate.station_at(minute) is some(station) { bookings.add_at(station, minute, 1) }
    }
  }

  bookings
}

pub spec fn Bookings.has_room_for(self, dish: Dish, start: Int) -> Bool {
  every station: Station {
    every minute in start..start + dish.minutes {
      needs(dish, start, station, minute) == 0 or @taken_at(station, minute) < @room.at(station)
    }
  }
}

// Returns the first station that would have no room for a dish that's started at `start`.
pub fn Bookings.full_station(self, dish: Dish, start: Int) -> Station? {
  claim (result is none) == @has_room_for(dish, start)

  for elapsed in 0..Int(dish.minutes) {
    station = dish.station_after(elapsed) else continue
    taken = @taken[Int(station)].get(start + elapsed - @opens_at) else 0
    if taken >= @room.at(station) { return station }
  }

  none
}

// Returns the latest minute, up to `ideal`, at which there's room for all of a dish's steps.
pub fn Bookings.latest_start(self, dish: Dish, ideal: Int) -> Int? {
  claim if result is some(start) { @opens_at <= start <= ideal and @has_room_for(dish, start) }

  for start in reverse @opens_at..ideal + 1 {
    if @full_station(dish, start) is none { return start }
  }

  none
}

// Pretends that a station has all the room that it could want, to see what that would save.
pub fn Bookings.lift_limit(edit self, station: Station) {
  match station {
    :grill => @room.grill = u8.max_value()
    :fryer => @room.fryer = u8.max_value()
    :stove => @room.stove = u8.max_value()
  }
}

pub fn Bookings.book(edit self, dish: Dish, start: Int) { @add(dish, start, 1) }
pub fn Bookings.release(edit self, dish: Dish, start: Int) { @add(dish, start, -1) }

fn Bookings.add(edit self, dish: Dish, start: Int, places: Int) {
  claim every station: Station {
    every minute: Int {
      added = if minute >= @opens_at and needs(dish, start, station, minute) == 1 {
        places
      } else {
        0
      }

      @taken_at(station, minute) == (old self).taken_at(station, minute) + added
    }
  }

  for minute in max(start, @opens_at)..start + dish.minutes {
    invariant every station: Station {
      every at: Int {
        added = if @opens_at <= at < minute and needs(dish, start, station, at) == 1 {
          places
        } else {
          0
        }

        @taken_at(station, at) == (old self).taken_at(station, at) + added
      }
    }

    station = dish.station_after(minute - start) else continue
    @add_at(station, minute, places)
  }
}

fn Bookings.add_at(edit self, station: Station, minute: Int, places: Int) {
  claim every other: Station {
    every at: Int {
      added = if other == station and at == minute { places } else { 0 }
      @taken_at(other, at) == (old self).taken_at(other, at) + added
    }
  }

  offset = minute - @opens_at
  edit taken = @taken[Int(station)]
  if taken.size <= offset { taken.grow_by(offset + 1 - taken.size, 0) }
  taken[offset] += places
}

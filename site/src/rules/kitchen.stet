// The record of what has really been cooked. Its fields can only be changed here, and it refuses
// whatever would break a rule, so neither the planner nor the page can break one.
import ./menu { Dish, Station }
import ./plate { Origin, Plate, Seat }

// How many items each station can cook at once.
pub type Places = u8 where it >= 1
pub data Room { grill: Places, fryer: Places, stove: Places }

pub fn Room.at(self, station: Station) -> Int {
  match station {
    :grill => @grill
    :fryer => @fryer
    :stove => @stove
  }
}

pub type Kitchen {
  pub readonly room: Room,
  pub readonly stock: Map<Dish, u8>,
  pub readonly now: Int = 0,
  pub readonly plates: List<Plate> = [],
}
  // No station cooks more items than it has room for, in any minute.
  claim every station: Station {
    every minute: Int {
      @plates.count(plate => plate.station_at(minute) == station) <= @room.at(station)
    }
  }
  // Nothing that's already cooking is rescheduled.
  claim every method { keeps_started(old @plates, @plates) }
  // The kitchen never cooks a portion that it doesn't have.
  claim every dish: Dish { times_started(@plates, dish) <= (@stock.get(dish) else 0) }

spec fn keeps_started(before: [Plate], after: [Plate]) -> Bool {
  before.size <= after.size and every id in 0..before.size {
    if before[id].started_at is not none {
      after[id].started_at == before[id].started_at and after[id].dish == before[id].dish
    }
  }
}

fn times_started(plates: [Plate], dish: Dish) -> Int {
  plates.count(plate => plate.dish == dish and plate.started_at is not none)
}

pub fn Kitchen.new(room: Room, take stock: Map<Dish, u8>) -> Kitchen { Kitchen { room, stock } }

pub fn Kitchen.portions(self, dish: Dish) -> Int {
  claim result >= 0

  Int(@stock.get(dish) else 0) - times_started(@plates, dish)
}

// Returns how many items a station cooks during a minute, counting only plates that have started.
pub fn Kitchen.load(self, station: Station, minute: Int) -> Int {
  @plates.count(plate => plate.station_at(minute) == station)
}

fn Kitchen.has_room_for(self, dish: Dish) -> Bool {
  every minute in @now..@now + dish.minutes {
    Station.all.all(
      station => dish.station_after(minute - @now) != station
        or @load(station, minute) < @room.at(station)
    )
  }
}

pub fn Kitchen.tick(edit self) { @now += 1 }

// Adds a plate that waits to be started. Its id is its position in `plates`.
pub fn Kitchen.order(edit self, seat: Seat, dish: Dish, origin: Origin) {
  @plates.push(Plate { id: @plates.size, seat, dish, origin })
}

// Starts a waiting plate, if there's a portion for it and room for all of its steps. That fixes
// the time of each step, so a dish is never left half cooked.
pub fn Kitchen.start(edit self, id: Int) -> Bool {
  require 0 <= id < @plates.size
  spec was = old @plates[id]
  claim result
    == (was.stage(@now) == :waiting and old @portions(was.dish) > 0 and old @has_room_for(was.dish))
  claim if result { @plates[id].started_at == @now } else { identical(self, old self) }

  // Portions fall by exactly one for each dish started, whether or not it's a remake.
  claim every dish: Dish {
    @portions(dish) == (old self).portions(dish) - (if result and dish == was.dish { 1 } else { 0 })
  }

  plate = @plates[id]
  if plate.stage(@now) != :waiting { return false }
  if @portions(plate.dish) == 0 or not @has_room_for(plate.dish) { return false }
  @plates[id].started_at = @now
  true
}

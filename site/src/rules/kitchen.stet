// The record of what has really been cooked. Its fields can only be changed here, and it refuses
// whatever would break a rule, so neither the planner nor the page can break one.
import ./menu { Course, Dish, Station }
import ./plate { End, Fate, Origin, Plate, Seat, Stage }

// How many items each station can cook at once.
pub type Places = u8 where it >= 1
pub data Room { grill: Places, fryer: Places, stove: Places }

pub fn Room.at(self, station: Station) -> Int {
  match station {
    :grill => @grill
    :fryer => @fryer
    :stove => @stove
  }
}

pub type Kitchen {
  pub readonly room: Room,
  pub readonly stock: Map<Dish, u8>,
  pub readonly now: Int = 0,
  pub readonly plates: List<Plate> = [],
  pub readonly sold_out: Set<Dish> = Set(),
}
  // No station cooks more items than it has room for, in any minute.
  claim every station: Station {
    every minute: Int {
      @plates.count(plate => plate.station_at(minute) == station) <= @room.at(station)
    }
  }
  // Nothing that's already cooking is rescheduled, and nothing else about a plate is rewritten.
  claim every method { keeps_history(old @plates, @plates) }
  claim every method {
    every id, plate in @plates { is_not_backdated((old @plates).get(id), plate, @now) }
  }
  claim every method except [tick] { @now == old @now }
  claim every method except [set_sold_out] { @sold_out == old @sold_out }
  // The kitchen never cooks a portion that it doesn't have.
  claim every dish: Dish { times_started(@plates, dish) <= (@stock.get(dish) else 0) }
  // Only starting a dish changes the portions that remain, and nothing changes the room.
  claim every method except [start] {
    every dish: Dish { @portions(dish) == (old self).portions(dish) }
  }
  claim every method { @room == old @room and @stock == old @stock }
  // A main course never leaves before all of its table's starters have been cleared away.
  claim every main in @plates {
    every starter in @plates { is_in_order(@plates, starter, main) }
  }
  // Nothing gets around that by writing a plate off without `write_off`'s check.
  claim every method except [write_off] {
    every id, plate in @plates {
      plate.written_off_at == (old @plates).get(id)?.written_off_at
    }
  }
  claim every id, plate in @plates { plate.id == id and has_possible_history(plate, @now) }

// It isn't enough for the starter to have gone. Unless it was written off, either it or a later one
// for the same guest has to have been cleared from the table.
spec fn is_in_order(plates: [Plate], starter: Plate, main: Plate) -> Bool {
  left_at = main.served_at else return true
  if starter.seat.table != main.seat.table { return true }
  if starter.dish.course != :starters or main.dish.course != :mains { return true }
  starter.end is some(end) and end.at <= left_at and any last in plates {
    last.seat == starter.seat
      and last.dish.course == :starters
      and last.id >= starter.id
      and was_settled_by(last, left_at)
  }
}

spec fn was_settled_by(plate: Plate, minute: Int) -> Bool {
  (plate.end is some(end) and end.fate == :cleared and end.at <= minute)
    or (plate.written_off_at is some(at) and at <= minute)
}

// No plate is removed or given to another guest, and each of its times is set only once.
pub spec fn keeps_history(before: [Plate], after: [Plate]) -> Bool {
  before.size <= after.size and every id in 0..before.size { follows_from(before[id], after[id]) }
}

spec fn follows_from(was: Plate, plate: Plate) -> Bool {
  plate.seat == was.seat
    and plate.dish == was.dish
    and plate.origin == was.origin
    and plate.ordered_at == was.ordered_at
    and (was.started_at is none or plate.started_at == was.started_at)
    and (was.served_at is none or plate.served_at == was.served_at)
    and (was.end is none or plate.end == was.end)
    and (was.written_off_at is none or plate.written_off_at == was.written_off_at)
}

// Whichever of these times have just been set are the current minute.
spec fn is_not_backdated(was: Plate?, plate: Plate, now: Int) -> Bool {
  (plate.started_at == was?.started_at or plate.started_at == now)
    and (plate.served_at == was?.served_at or plate.served_at == now)
    and (plate.end == was?.end or plate.end?.at == now)
}

spec fn changes_only(id: Int, before: [Plate], after: [Plate]) -> Bool {
  after.size == before.size and every i in 0..before.size { i == id or after[i] == before[i] }
}

// Nothing is recorded before it happens, and no plate is served before it's fully cooked.
spec fn has_possible_history(plate: Plate, now: Int) -> Bool {
  (plate.started_at else now) <= now
    and (if plate.served_at is some(at) {
      plate.started_at is some(start) and start + plate.dish.minutes <= at <= now
    })
    and (if plate.end is some(end) { end.at <= now and can_befall(end.fate, plate) })
    and (if plate.written_off_at is some(at) { at <= now and plate.is_lost() })
}

// Only a plate that reached its table can be cleared, and only one that's unstarted canceled.
spec fn can_befall(fate: Fate, plate: Plate) -> Bool {
  match fate {
    :canceled => plate.started_at is none
    :binned => plate.started_at is not none and plate.served_at is none
    :cleared | :sent_back => plate.served_at is not none
  }
}

fn times_started(plates: [Plate], dish: Dish) -> Int {
  plates.count(plate => plate.dish == dish and plate.started_at is not none)
}

pub fn Kitchen.new(room: Room, take stock: Map<Dish, u8>) -> Kitchen {
  claim result.room == room and result.now == 0 and result.plates.is_empty()
  claim every dish: Dish { result.portions(dish) == ((old stock).get(dish) else 0) }

  Kitchen { room, stock }
}

pub fn Kitchen.portions(self, dish: Dish) -> Int {
  claim result >= 0

  Int(@stock.get(dish) else 0) - times_started(@plates, dish)
}

pub fn Kitchen.waiting(self, dish: Dish) -> List<Plate> {
  @plates.filter(plate => plate.dish == dish and plate.stage(@now) == :waiting)
}

// Returns the portions of a dish that can still be promised to someone.
pub fn Kitchen.spare_portions(self, dish: Dish) -> Int {
  spec promised = @plates.count(plate => plate.dish == dish and plate.stage(@now) == :waiting)
  claim (result > 0) == (not @sold_out.has(dish) and @portions(dish) > promised)

  if @sold_out.has(dish) { return 0 }
  @portions(dish) - @waiting(dish).size
}

// Returns how many items a station cooks during a minute, counting only plates that have started.
pub fn Kitchen.load(self, station: Station, minute: Int) -> Int {
  @plates.count(plate => plate.station_at(minute) == station)
}

// The kitchen and its claim both use `Room.at`, so they'd agree even if that mixed two stations up.
pub proof fn each_station_keeps_to_its_own_room(kitchen: Kitchen, minute: Int) {
  claim kitchen.load(:grill, minute) <= kitchen.room.grill
  claim kitchen.load(:fryer, minute) <= kitchen.room.fryer
  claim kitchen.load(:stove, minute) <= kitchen.room.stove

  prove every station: Station { kitchen.load(station, minute) <= kitchen.room.at(station) }
}

fn Kitchen.has_room_for(self, dish: Dish) -> Bool {
  // A dish is only turned away if one of its steps would really meet a full station.
  claim result or any step in dish.steps() {
    any minute in @now + step.from..@now + step.to {
      @load(step.station, minute) >= @room.at(step.station)
    }
  }

  @first_clash(dish) is none
}

// Returns where and when a dish that was started now would first meet a full station.
pub fn Kitchen.first_clash(self, dish: Dish) -> (Station, Int)? {
  claim if result is some((station, minute)) {
    dish.station_after(minute - @now) == station and @load(station, minute) >= @room.at(station)
  } else {
    every minute in @now..@now + dish.minutes {
      every station: Station {
        dish.station_after(minute - @now) != station or @load(station, minute) < @room.at(station)
      }
    }
  }

  for minute in @now..@now + dish.minutes {
    station = dish.station_after(minute - @now) else continue
    if @load(station, minute) >= @room.at(station) { return (station, minute) }
  }

  none
}

pub fn Kitchen.tick(edit self) {
  claim @now == old @now + 1 and @plates == old @plates

  @now += 1
}

// Adds a plate that waits to be started. Its id is its position in `plates`. It's too late to
// order a starter once one of the table's mains has left.
pub fn Kitchen.order(edit self, seat: Seat, dish: Dish, origin: Origin) -> Bool {
  spec has_main_left = any plate in old @plates {
    plate.seat.table == seat.table and plate.dish.course == :mains and plate.served_at is not none
  }

  claim result == (dish.course == :mains or not has_main_left)
  claim if result {
    @plates == old @plates + [Plate { id: old @plates.size, seat, dish, origin, ordered_at: @now }]
  } else {
    identical(self, old self)
  }

  if dish.course == :starters and @has_served_mains(seat.table) { return false }
  @plates.push(Plate { id: @plates.size, seat, dish, origin, ordered_at: @now })
  true
}

fn Kitchen.has_served_mains(self, table: Int) -> Bool {
  @plates.any(plate => plate.is_for(table, :mains) and plate.served_at is not none)
}

pub fn Kitchen.set_sold_out(edit self, dish: Dish, is_sold_out: Bool) {
  claim @sold_out.has(dish) == is_sold_out and @plates == old @plates
  claim every other: Dish {
    other == dish or @sold_out.has(other) == (old @sold_out).has(other)
  }

  if is_sold_out { @sold_out.add(dish) } else { @sold_out.swap_remove(dish) }
}

pub fn Kitchen.can_start(self, plate: Plate) -> Bool {
  plate.stage(@now) == :waiting
    and not @sold_out.has(plate.dish)
    and @portions(plate.dish) > 0
    and @has_room_for(plate.dish)
}

// Starts a waiting plate, if there's a portion for it and room for all of its steps. That fixes
// the time of each step, so a dish is never left half cooked.
pub fn Kitchen.start(edit self, id: Int) -> Bool {
  require 0 <= id < @plates.size
  spec was = old @plates[id]
  spec is_in_stock = old @portions(was.dish) > 0 and not (old @sold_out).has(was.dish)
  claim result == (was.stage(@now) == :waiting and is_in_stock and old @has_room_for(was.dish))
  claim if result {
    @plates[id] == Plate { ..was, started_at: @now }
  } else {
    identical(self, old self)
  }

  claim changes_only(id, old @plates, @plates)

  // Portions fall by exactly one for each dish started, whether or not it's a remake.
  claim every dish: Dish {
    @portions(dish) == (old self).portions(dish) - (if result and dish == was.dish { 1 } else { 0 })
  }

  if not @can_start(@plates[id]) { return false }
  @plates[id].started_at = @now
  prove every station: Station {
    every minute: Int {
      if @plates[id].station_at(minute) == station {
        (old self).load(station, minute) < @room.at(station)
      }
    }
  }

  true
}

pub fn Kitchen.are_starters_cleared(self, table: Int) -> Bool {
  @plates.all(plate => not plate.is_for(table, :starters) or @is_done_with(plate))
}

// A guest whose starter was lost is still owed one, even before its remake has been ordered.
fn Kitchen.is_done_with(self, starter: Plate) -> Bool {
  starter.end is not none
    and @plates.any(
      it => it.id >= starter.id
        and it.seat == starter.seat
        and it.dish.course == :starters
        and (it.end?.fate == :cleared or it.written_off_at is not none)
    )
}

pub fn Kitchen.can_serve(self, plate: Plate) -> Bool {
  // A plate on the pass is refused only if its leaving now would put a main ahead of a starter.
  spec leaving = Plate { ..plate, served_at: @now }
  spec is_its_turn = every starter in @plates { is_in_order(@plates, starter, leaving) }
  claim result == (plate.stage(@now) == :on_pass and is_its_turn)

  plate.stage(@now) == :on_pass
    and (plate.dish.course == :starters or @are_starters_cleared(plate.seat.table))
}

// Sends a plate from the pass to its table, unless it's a main that has to wait.
pub fn Kitchen.serve(edit self, id: Int) -> Bool {
  require 0 <= id < @plates.size
  spec was = old @plates[id]
  claim result == (old self).can_serve(was)
  claim if result {
    @plates[id] == Plate { ..was, served_at: @now }
  } else {
    identical(self, old self)
  }

  claim changes_only(id, old @plates, @plates)

  if not @can_serve(@plates[id]) { return false }
  @plates[id].served_at = @now
  true
}

table can_end(stage: Stage, fate: Fate) -> Bool {
  :waiting             | :canceled              => true
  :cooking or :on_pass | :binned                => true
  :served              | :cleared or :sent_back => true
  _                    | _                      => false
}

// Ends a plate's life, if that fate can befall it where it is.
pub fn Kitchen.end(edit self, id: Int, fate: Fate) -> Bool {
  require 0 <= id < @plates.size
  spec was = old @plates[id]
  claim result == (was.end is none and can_befall(fate, was))
  claim if result {
    @plates[id] == Plate { ..was, end: End { at: @now, fate } }
  } else {
    identical(self, old self)
  }

  claim changes_only(id, old @plates, @plates)

  if not can_end(@plates[id].stage(@now), fate) { return false }
  @plates[id].end = End { at: @now, fate }
  true
}

// Gives up on replacing a lost plate. That's refused while any dish of its course can be had.
pub fn Kitchen.write_off(edit self, id: Int) -> Bool {
  require 0 <= id < @plates.size
  spec was = old @plates[id]
  spec has_run_out = every dish: Dish {
    dish.course != was.dish.course or (old self).spare_portions(dish) <= 0
  }

  claim result == (was.is_lost() and was.written_off_at is none and has_run_out)
  claim if result {
    @plates[id] == Plate { ..was, written_off_at: @now }
  } else {
    identical(self, old self)
  }

  claim changes_only(id, old @plates, @plates)

  plate = @plates[id]
  if not plate.is_lost() or plate.written_off_at is not none { return false }
  if plate.dish.course.dishes().any(dish => @spare_portions(dish) > 0) { return false }
  @plates[id].written_off_at = @now
  true
}

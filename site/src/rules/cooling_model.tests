// A slow model of cold plates, which tries every way to time a course. It shares no code with the
// planner's search.
import ./kitchen { Room }
import ./menu { Dish }
import ./pickup { Pickup }
import ./service { Service }

pub data Cooking { dish: Dish, start: Int }

// A station is at its fullest just as one of its steps begins.
fn fits(room: Room, all: [Cooking]) -> Bool {
  steps = all.flat_map(
    it => it.dish.steps().map(step => (step.station, it.start + step.from, it.start + step.to))
  )
  steps.all(
    ((station, from, _)) => steps.count(it => it.0 == station and it.1 <= from < it.2)
      <= room.at(station)
  )
}

// Whether the dishes can join what's cooking, start after `now` and each wait 0 to 6 minutes.
pub fn can_be_warm(room: Room, cooking: [Cooking], dishes: [Dish], now: Int, out_at: Int) -> Bool {
  if not fits(room, cooking) { return false }
  dish = dishes.first() else return true
  any wait in 0..=6 {
    start = out_at - wait - dish.minutes
    start > now and can_be_warm(room, cooking + [Cooking { dish, start }], dishes[1..], now, out_at)
  }
}

pub fn is_too_small(room: Room, dishes: [Dish]) -> Bool {
  not can_be_warm(room, [], dishes, 0, 100)
}

pub fn expect_no_course_begins_cold(service: Service) {
  for forecast in service.plan.forecasts {
    plates = Pickup(service.kitchen, forecast.table, forecast.course).plates
      .filter(plate => plate.served_at is none)
    if plates.any(plate => plate.started_at is not none) { continue }
    waits = plates.map(plate => {
      start = service.plan.starts.get(plate.id) else panic("a plate has no start")
      forecast.out_at - start - plate.dish.minutes
    })

    expect waits.all(wait => wait < 7)
      or is_too_small(service.kitchen.room, plates.map(plate => plate.dish))
  }
}

// A course that has begun can only use what's left by those that had their pick before it.
pub fn expect_begun_courses_save_what_they_can(service: Service) {
  in_kitchen = service.kitchen.plates.filter(it => it.served_at is none and it.end is none)
  for turn, forecast in service.plan.forecasts {
    var around = List<Cooking>(), started = List<Cooking>(), waiting = List<Cooking>()
    for plate in in_kitchen {
      start = plate.started_at else service.plan.starts.get(plate.id) else panic("no start")
      item = Cooking { dish: plate.dish, start }
      is_ahead = service.plan.forecasts[..turn].any(it => plate.is_for(it.table, it.course))
      if is_ahead or start <= service.now() { around.push(item) }
      if not plate.is_for(forecast.table, forecast.course) { continue }
      if start <= service.now() { started.push(item) } else { waiting.push(item) }
    }

    first_ready = started.map(it => it.start + it.dish.minutes).min() else continue
    spoils_more = waiting.any(it => forecast.out_at - it.start - it.dish.minutes >= 7)
    if not spoils_more and forecast.out_at - first_ready < 7 { continue }

    // It couldn't have kept every plate warm, or kept the unstarted ones warm and been no later.
    dishes = waiting.map(it => it.dish)
    latest = if spoils_more { max(forecast.out_at, first_ready + 6) } else { first_ready + 6 }
    for out_at in forecast.request.soonest..=latest {
      expect not can_be_warm(service.kitchen.room, around, dishes, service.now(), out_at)
    }
  }
}

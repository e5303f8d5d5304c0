// These play whole evenings while an expediter makes calls at random.
import ./cooling_model { expect_begun_courses_save_what_they_can, expect_no_course_begins_cold }
import ./menu { Station }
import ./plate { Plate }
import ./samples { random_call }

test "an evening has its tables, one critic, and three spare portions of each dish" {
  evening = each(Evening.early, Evening.friday, Evening.short_grill)
  service = evening.open(evening.seed)
  expect service.parties.size == evening.tables
  expect service.parties.count(party => party.kind == :critic) == 1
  steaks = service.parties.sum(party => party.guests.count(guest => guest.main == :steak))
  expect service.kitchen.portions(:steak) == steaks + 3
}

// The kitchen's claims only cover plates that have started, so this checks the plan as well.
fn expect_plan_fits(service: Service) {
  var load = Map<(Station, Int), Int>()
  for plate in service.kitchen.plates {
    if plate.end is not none or plate.served_at is not none { continue }
    planned = service.plan.starts.get(plate.id)
    expect (planned is none) == (plate.started_at is not none)
    start = plate.started_at else planned else panic("a plate has no start")
    expect planned is none or start > service.now()
    forecast = service.plan.forecast(plate.seat.table, plate.dish.course) else panic("no forecast")
    expect start + plate.dish.minutes <= forecast.out_at
    for step in plate.dish.steps() {
      for minute in step.from..step.to {
        load.get_or_insert((step.station, start + minute), 0) += 1
      }
    }
  }

  expect load.all((place, count) => count <= service.kitchen.room.at(place.0))
}

fn expect_everyone_is_accounted_for(service: Service) {
  for party in service.parties {
    wanted = party.guests.size + party.guests.count(guest => guest.starter is not none)
    eaten =
      service.kitchen.plates.count(plate => plate.seat.table == party.table and is_eaten(plate))
    unfed = service.incidents.count(it => it.table == party.table and it.what is :went_without(_))
    expect eaten + unfed == wanted
  }
}

// This checks the starters that were really eaten, without asking the kitchen which those are.
fn expect_mains_follow_starters(service: Service) {
  eaten = service.kitchen.plates.filter(is_eaten)
  for starter in eaten.filter(plate => plate.dish.course == :starters) {
    end = starter.end else panic("a starter was never cleared")
    expect end.fate == :cleared
    for main in service.kitchen.plates {
      if main.is_for(starter.seat.table, :mains) and main.served_at is some(left_at) {
        expect left_at >= end.at
      }
    }
  }
}

fn is_eaten(plate: Plate) -> Bool {
  plate.served_at is not none and plate.end?.fate != :sent_back
}

test "whatever is called, the plan fits, the evening ends and no guest is forgotten" (
  evening: Evening,
  seed: u16,
) {
  set_time_limit(120s)
  var service = evening.open(seed), rng = random.new(seed)
  while not service.is_over() {
    expect service.now() < 600
    while rng.chance(0.4) { service.answer(random_call(edit rng, service)) }
    expect_plan_fits(service)
    expect_no_course_begins_cold(service)
    expect_begun_courses_save_what_they_can(service)
    service.tick()
  }

  expect_everyone_is_accounted_for(service)
  expect_mains_follow_starters(service)
}

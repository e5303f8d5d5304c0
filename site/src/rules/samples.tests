// What the rules' tests share: small kitchens and services, random calls, and whole evenings.
import random { Rng }
import ./evening { Evening }
import ./kitchen { Kitchen, Room }
import ./menu { Course, Dish }
import ./party { Guest, Party }
import ./review
import ./service { Call, Service }
import ./sitting { Entry, Seed, Sitting }

// Returns a party that arrives as the service opens, and has no starters.
pub fn ordering(table: Int, mains: [Dish]) -> Party {
  Party { table, arrives_at: 0, guests: mains.map(main => Guest { main }) }
}

// Returns table 1, where one guest has calamari and then a burger.
pub fn two_courses() -> Party {
  Party { table: 1, arrives_at: 0, guests: [Guest { starter: :calamari, main: :burger }] }
}

// Returns a kitchen that has so many portions of every dish.
pub fn stocked(room: Room, portions: u8) -> Kitchen {
  Kitchen(room, Map.of(Dish.all, dish => (dish, portions)))
}

// Returns a kitchen that has one place at each station.
pub fn small_kitchen(portions: u8 = 9) -> Kitchen {
  stocked(Room { grill: 1, fryer: 1, stove: 1 }, portions)
}

pub fn small_service(parties: [Party], portions: u8 = 9) -> Service {
  Service(small_kitchen(portions: portions), parties)
}

// Opens Half a grill's kitchen for one table, which orders only mains.
pub fn half_a_grill(mains: [Dish]) -> Service {
  Service(stocked(Room { grill: 2, fryer: 3, stove: 3 }, 9), [ordering(1, mains)])
}

pub fn play_until(edit service: Service, minute: Int) {
  for _ in service.now()..minute { service.tick() }
}

// Plays the rest of the service, and returns when each plate was started and served.
pub fn history(edit service: Service) -> List<(Dish, Int?, Int?)> {
  service.play_to_end()
  service.kitchen.plates.map(plate => (plate.dish, plate.started_at, plate.served_at))
}

pub fn random_dish(edit rng: Rng, dishes: [Dish]) -> Dish { dishes[rng.below(dishes.size)] }

// Without fires, a seed makes the calls that it always has, which some examples rely on.
pub fn random_call(edit rng: Rng, service: Service, has_fires: Bool = true) -> Call {
  table = 1 + rng.below(service.parties.size)
  match rng.below(if has_fires { 16 } else { 12 }) {
    0 | 1 => :rush(table)
    2 => :hold(table, rng.chance(0.7))
    3 | 4 | 5 => :send_now(table, Course.all[rng.below(Course.all.size)])
    6 => :sell_out(random_dish(edit rng, Dish.all))
    7 => :put_back(random_dish(edit rng, Dish.all))
    8..=11 => :drop(rng.below(service.kitchen.plates.size))
    else => random_fire(edit rng, service)
  }
}

// Picks any dish that hasn't started, whether or not there's room for it.
pub fn random_fire(edit rng: Rng, service: Service) -> Call {
  waiting = service.plan.starts.keys()
  :fire(if waiting.is_empty() { 0 } else { waiting[rng.below(waiting.size)] })
}

// Plays an evening's usual guests to closing, with each call made in its minute.
pub fn played_with(evening: Evening, calls: [(Int, Call)]) -> Sitting {
  var sitting = Sitting(evening, evening.seed)
  for (minute, call) in calls {
    while sitting.service.now() < minute { expect sitting.play(:tick) }
    expect sitting.play(:call(call))
  }

  sitting.play_to_end()
  sitting
}

// Returns a sitting as it stood at each moment, from opening to closing, under random calls.
pub fn random_moments(evening: Evening, seed: Seed) -> List<Sitting> {
  var sitting = Sitting(evening, seed), rng = random.new(seed), moments: List<Sitting> = [sitting]
  while not sitting.service.is_over() {
    entry: Entry = if rng.chance(0.25) {
      :call(random_call(edit rng, sitting.service))
    } else {
      :tick
    }

    if sitting.play(entry) { moments.push(sitting) }
  }

  moments
}

// Returns the score and each table's, as the report has them after skipping to closing.
pub fn skip_from(moment: Sitting) -> (Int, Map<Int, Int>) {
  var skipped = copy moment
  skipped.play_to_end()
  reviews = review.reviews(skipped.service)
  (
    review.mean_score(reviews) else panic("no score"),
    Map.of(reviews, it => (it.party.table, it.score())),
  )
}

import random { Rng }
import ./evening { Evening }
import ./party { Guest }
import ./plate { Plate }
import ./samples { ordering, play_until, random_call, small_service, two_courses }

fn reviews_of(parties: [Party]) -> List<Review> {
  var service = small_service(parties)
  service.play_to_end()
  reviews(service)
}

test "a table that's served hot and on time has no complaints" {
  [review] = reviews_of([two_courses()]) else panic("one table")
  expect review.delays.is_empty() and review.coolest == 74 and review.score() == 100
}

// The burgers leave at minutes 8, 15 and 22, and are due at 16.
test "the third burger is six minutes late because of the grill" {
  (kind, score) = each((Kind.regular, 82), (Kind.critic, 64), (Kind.hurried, 46))
  all = reviews_of([1, 2, 3].map(table => Party { ..ordering(table, [:burger]), kind }))
  expect all.map(review => rank_causes(review.delays)) == [[], [], [(:grill, 6)]]
  expect all[2].score() == score
}

// The second risotto starts at 11 and is dropped at 15. Its remake runs from 16 to 26, which is ten
// minutes late, and ten were spent waiting for the stove.
test "a wait for a station is blamed before a remake is" {
  unlucky = Party { table: 2, arrives_at: 0, guests: [Guest { main: :risotto, luck: :dropped }] }
  expect rank_causes(reviews_of([ordering(1, [:risotto]), unlucky])[1].delays) == [(:stove, 10)]
}

// Here it's served at 21 and comes back at 23, so its remake runs from 24 to 34.
test "what the stations don't explain is put down to remakes" {
  unlucky = Party { table: 2, arrives_at: 0, guests: [Guest { main: :risotto, luck: :sent_back }] }
  all = reviews_of([ordering(1, [:risotto]), unlucky])
  expect rank_causes(all[1].delays) == [(:stove, 10), (:remakes, 8)]
  expect all[1].score() == 46 and mean_score(all) == 73
}

// The second burger waits seven minutes for the grill, and both leave at 15. They're due at 16, so
// only the cold one's remake, from 18 to 25, makes the table late.
test "recooking a cold plate is charged to remakes, once the wait for a small grill has been" {
  expect rank_causes(reviews_of([ordering(1, [:burger, :burger])])[0].delays)
    == [(:grill, 7), (:remakes, 2)]
}

test "of two fish in one basket, the first is served lukewarm" {
  [review] = reviews_of([ordering(1, [:fish, :fish])]) else panic("one table")
  expect review.complaints == [:lukewarm] and review.coolest == 50 and review.score() == 94
}

// The first fish is ready at 7, the second at 13, and the third at 19.
test "a course that's sent ahead twice is one split course" {
  var service = small_service([ordering(1, [:fish, :fish, :fish])])
  for minute in [7, 13] {
    play_until(edit service, minute)
    service.answer(:send_now(1, :mains))
  }

  service.play_to_end()
  expect reviews(service)[0].complaints == [:late, :late, :late, :split]
}

expect mean_score([]) is none

test "remakes are only blamed at a table that had one" (evening: Evening, seed: u16) {
  var service = evening.open(seed), rng = random.new(seed)
  while not service.is_over() {
    if rng.chance(0.2) { service.answer(:rush(1 + rng.below(evening.tables))) }
    if rng.chance(0.2) {
      service.answer(:hold(1 + rng.below(evening.tables), rng.chance(0.7)))
    }

    service.tick()
  }

  for review in reviews(service) {
    expect not review.delays.has(:remakes)
      or service.kitchen.plates.any(
        it => it.seat.table == review.party.table and it.origin != :ordered
      )
  }
}

test "changing an order costs more than hearing at the outset that a dish is off" {
  var service =
    small_service([ordering(1, [:fish]), Party { ..ordering(2, [:fish]), arrives_at: 30 }])
  service.answer(:sell_out(:fish))
  service.play_to_end()
  expect reviews(service).map(review => review.score()) == [90, 95]
}

// Two fish keep the fryer until 13, so table 2's calamari has to wait, and is due at 8.
fn behind_the_fryer() -> Service {
  var service = small_service([ordering(1, [:fish, :fish]), Party { ..two_courses(), table: 2 }])
  service.answer(:rush(1))
  service
}

fn sell_out_of(edit service: Service, course: Course) {
  for dish in course.dishes() { service.answer(:sell_out(dish)) }
}

// The burger was being kept for after the calamari. It now starts at 13, and leaves at 20.
test "mains aren't late for the time that they were kept behind a starter that never came" {
  var service = behind_the_fryer()
  play_until(edit service, 12)
  expect service.plan.forecast(2, :mains)?.out_at == 28
  sell_out_of(edit service, :starters)
  expect service.plan.forecast(2, :mains).map(it => (it.out_at, it.due_at)) == (20, 27)
  service.play_to_end()
  expect not reviews(service)[1].delays.has(:remakes)
}

test "a wait is still reported if the dish never comes" {
  var service = behind_the_fryer()
  play_until(edit service, 12)
  sell_out_of(edit service, :starters)
  service.play_to_end()
  review = reviews(service)[1]
  expect rank_causes(review.delays) == [(:fryer, 4)] and review.fared() == :late([(:fryer, 4)])
}

// Random calls seldom take a whole course off the menu, so this does it on purpose.
fn make_ruinous_calls(edit rng: Rng, edit service: Service) {
  while rng.chance(0.3) { service.answer(random_call(edit rng, service)) }
  for course in Course.all {
    if rng.chance(if course == :starters { 0.1 } else { 0.02 }) {
      sell_out_of(edit service, course)
    }

    if rng.chance(0.7) {
      for dish in course.dishes() { service.answer(:put_back(dish)) }
    }
  }
}

test "whatever runs out, a table that had nothing remade or swapped isn't late for remakes" (
  evening: Evening,
  seed: u16,
) {
  set_time_limit(120s)
  var service = evening.open(seed), rng = random.new(seed)
  while not service.is_over() {
    make_ruinous_calls(edit rng, edit service)
    service.tick()
  }

  for review in reviews(service) {
    plates = service.kitchen.plates.filter(it => it.seat.table == review.party.table)

    // A swap that's canceled in the minute that it's ordered can't have cost any time.
    expect not review.delays.has(:remakes)
      or plates.any(it => it.origin != :ordered and it.end?.at != it.ordered_at)
  }
}

// This looks at the plates that were kept, and not at the table's complaints.
fn got_every_dish(party: Party, service: Service) -> Bool {
  kept = service.kitchen.plates.count(
    it => it.seat.table == party.table and it.served_at is not none and it.end?.fate != :sent_back
  )

  kept == party.guests.size + party.guests.count(guest => guest.starter is not none)
}

test "whatever runs out, a table is on time just if every guest got every course, and none late" (
  evening: Evening,
  seed: u16,
) {
  set_time_limit(120s)
  var service = evening.open(seed), rng = random.new(seed)
  while not service.is_over() {
    make_ruinous_calls(edit rng, edit service)
    service.tick()
  }

  for review in reviews(service) {
    is_late = not review.delays.is_empty()
    got_nothing =
      service.kitchen.plates.all(it => it.seat.table != review.party.table or it.served_at is none)
    expect (review.fared() is :on_time) == (got_every_dish(review.party, service) and not is_late)
    expect (review.fared() is :late(_)) == is_late
    expect (review.fared() is :never_served) == (got_nothing and not is_late)
  }
}

// Notes how late each course that's on a ticket is at `minute`.
fn note_lateness(edit lateness: Map<(Int, Course), Int>, service: Service, minute: Int) {
  for it in service.plan.forecasts { lateness[(it.table, it.course)] = max(0, minute - it.due_at) }
}

test "a course is reported as late as it was when it last left its ticket" (
  evening: Evening,
  seed: u16,
) {
  set_time_limit(120s)
  var service = evening.open(seed), rng = random.new(seed), lateness = Map<(Int, Course), Int>()
  while not service.is_over() {
    note_lateness(edit lateness, service, service.now())
    make_ruinous_calls(edit rng, edit service)
    note_lateness(edit lateness, service, service.now() + 1)
    service.tick()
  }

  for review in reviews(service) {
    expect review.delays.size == Course.all.sum(it => lateness.get((review.party.table, it)) else 0)
  }
}

// Whether a plate left while the kitchen still had another of its course to finish.
fn went_ahead(plate: Plate, other: Plate) -> Bool {
  left_at = plate.served_at else return false
  other.dish.course == plate.dish.course
    and other.ordered_at <= left_at
    and (other.served_at else other.end?.at) is some(at)
    and at > left_at
}

test "a table complains once of each course that was split, and of each plate that had cooled" (
  evening: Evening,
  seed: u16,
) {
  set_time_limit(120s)
  var service = evening.open(seed), rng = random.new(seed)
  while not service.is_over() {
    service.answer(:drop(rng.below(service.kitchen.plates.size)))
    for it in copy service.plan.forecasts {
      if rng.chance(0.3) { service.answer(:send_now(it.table, it.course)) }
    }

    service.tick()
  }

  for review in reviews(service) {
    plates = service.kitchen.plates.filter(it => it.seat.table == review.party.table)
    ahead = plates.filter(plate => plates.any(other => went_ahead(plate, other)))
    waits = plates.filter_map(it => (try it.served_at) - (try it.started_at) - it.dish.minutes)
    expect review.complaints.count(it => it == :split)
      == Set.of(ahead.map(it => it.dish.course)).size
    expect review.complaints.count(it => it == :lukewarm) == waits.count(it => 3 <= it < 7)
    expect review.complaints.count(it => it == :cold) == waits.count(it => it >= 7)
  }
}

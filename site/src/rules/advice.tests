import ./evening { Evening }
import ./samples { played_with, random_moments, skip_from }
import ./sitting { Seed }

fn advised(played: Sitting) -> (Int, Call, Int)? {
  found = try better_call(played)
  (found.press.minute, found.press.call, found.outlook)
}

test "of two minutes that tie, the earlier is advised" {
  expect advised(played_with(:early, [])) == (20, :rush(5), 95)
  expect skip_from(played_with(:early, [(21, :rush(5))])).0 == 95
}

test "a press that only matches her score isn't advised" {
  expect advised(played_with(:early, [(20, :rush(5))])) is none
}

test "a minute is taken as it stood after her calls, so lifting a hold can be advised" {
  rush: (Int, Call) = (20, :rush(5))
  hold: (Int, Call) = (20, :hold(4, true))
  expect advised(played_with(:early, each([rush, hold], [hold, rush]))) == (20, :hold(4, false), 95)
}

// From 7:20 to 7:24, a press that changes nothing has the outlook of 95 that she then threw away.
test "a press that's worth nothing isn't advised, however much it beats her score by" {
  played = played_with(:early, [(20, :rush(5)), (25, :sell_out(:risotto))])
  expect skip_from(played).0 == 90 and advised(played) == (7, :rush(3), 94)
}

test "a better call keeps her earlier sell-out" {
  set_time_limit(120s)
  played = played_with(:short_grill, [(0, :sell_out(:steak)), (20, :put_back(:steak))])
  expect skip_from(played).0 == 69 and advised(played) == (34, :rush(6), 75)
}

// The model's buttons, each with its place among its table's. They're read from the plates.
fn buttons(service: Service, table: Int) -> List<(Int, Call)> {
  ticket = service.tickets.first_where(it => it.table == table) else return []
  owed = service.kitchen.plates.filter(
    it => it.seat.table == table and it.served_at is none and it.end is none
  )
  var found = List<(Int, Call)>()
  if not owed.is_empty() {
    found.push((0, :rush(if ticket.is_rushed { none } else { table })))
  }

  if owed.any(it => it.dish.course == :mains and it.started_at is none)
      and not service.kitchen.are_starters_cleared(table) {
    found.push((1, :hold(table, not ticket.is_held)))
  }

  for plate in owed {
    if service.kitchen.can_serve(plate) { found.push((2, :send_now(table, plate.dish.course))) }
  }

  found
}

test "the better call is the best of all that qualify, by a slow model" (seed: Seed) {
  set_time_limit(120s)
  moments = random_moments(:early, seed)
  played = moments[moments.size - 1]
  score = skip_from(played).0
  var qualified = List<((Int, Int, Int, Int), Call)>()
  for minute in 0..played.service.now() {
    moment = moments.last_where(it => it.service.now() == minute) else panic("no such minute")
    before = skip_from(moment).0
    for table in 1..=Evening.early.tables {
      for (place, call) in buttons(moment.service, table) {
        var pressed = copy moment
        expect pressed.play(:call(call))
        after = skip_from(pressed).0
        if after - before > 0 and after > score {
          qualified.push(((-after, minute, table, place), call))
        }
      }
    }
  }

  expect advised(played) == qualified.min_by(it => it.0).map(it => (it.0.1, it.1, -it.0.0))
}

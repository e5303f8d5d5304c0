// Works out when to start every plate that's waiting. A plan is only a proposal: it's made afresh
// after each change, around whatever is already cooking, and the kitchen checks each start.
import ./blame { Request }
import ./bookings { Bookings }
import ./kitchen { Kitchen }
import ./menu { Course, Dish, Station }
import ./party { lingering_minutes }
import ./pickup { Pickup, last_dealt_with }
import ./timing

// How long a table is expected to spend on its starters.
pub const eating_minutes = 12

// A hold is for slow eaters, so it adds just the time that they linger.
pub const hold_minutes = lingering_minutes

// How long a table will happily wait for its starters, for its mains after those are cleared, and
// for its mains if it has no starters. After that, the course is late.
const starters_patience = 8
const mains_patience = 3
const mains_only_patience = 16

pub data Ticket { table: Int, arrived_at: Int, is_rushed: Bool = false, is_held: Bool = false }

pub data Forecast {
  table: Int,
  course: Course,
  out_at: Int,
  due_at: Int,
  request: Request,
  // Whether a station costs the course the coming minute, by having no room for a dish that
  // needed to start then.
  is_slipping: Bool,
}

// Returns the station that's delaying the course, if any is. That takes several more searches, so
// it's only worked out for the forecasts that need it.
pub fn Forecast.delayed_by(self) -> Station? {
  if @out_at > @request.soonest { @request.bottleneck() } else { none }
}

// `starts` has the minute at which to start each waiting plate, by its id.
pub data Plan { starts: Map<Int, Int> = Map(), forecasts: List<Forecast> = [] }

pub fn Plan.forecast(self, table: Int, course: Course) -> Forecast? {
  @forecasts.first_where(it => it.table == table and it.course == course)
}

// Returns how much later each of a table's open courses would go out under another plan for the
// same kitchen. Its mains come last.
pub fn Plan.delays_in(self, other: Plan, table: Int) -> List<Int> {
  own = @forecasts.filter(it => it.table == table)
  own.map(was => {
    moved = other.forecast(table, was.course) else panic("the plans have different courses")
    moved.out_at - was.out_at
  })
}

pub fn make_plan(kitchen: Kitchen, tickets: [Ticket]) -> Plan {
  var plan = Plan {}, bookings = Bookings(kitchen)
  for (ticket, pickup) in queue(kitchen, tickets) {
    starters_out = plan.forecast(ticket.table, :starters)?.out_at else kitchen.now
    plan.add(
      edit bookings,
      pickup,
      pace(kitchen, ticket, pickup.course, starters_out),
      ticket.is_rushed,
    )
  }

  plan
}

// Returns the open courses in the order that they get their pick of the stations. A rushed table
// is first, then courses that are under way, and then whichever is due soonest.
fn queue(kitchen: Kitchen, tickets: [Ticket]) -> List<(Ticket, Pickup)> {
  var ranked = List<((Bool, Bool, Int), Ticket, Pickup)>()
  for ticket in tickets {
    // Starters take on the rank of their mains, which can't be timed until the starters have been.
    mains = Pickup(kitchen, ticket.table, :mains)
    for pickup in [Pickup(kitchen, ticket.table, :starters), mains] {
      if not pickup.is_open() { continue }
      is_under_way = pickup.under_way() + mains.under_way() > 0
      due_at = pace(kitchen, ticket, pickup.course, kitchen.now).due_at
      ranked.push(((not ticket.is_rushed, not is_under_way, due_at), ticket, pickup))
    }
  }

  ranked.sorted_by(entry => entry.0).map(entry => (entry.1, entry.2))
}

// A table is ready for a course at `wanted_at`, and finds it late after `due_at`.
pub data Pace { wanted_at: Int, due_at: Int }

// `starters_out` is when the starters are expected to leave the pass, if they haven't yet.
pub fn pace(kitchen: Kitchen, ticket: Ticket, course: Course, starters_out: Int) -> Pace {
  // Mains are kept back for starters. So whatever becomes of one, there's still time to cook any
  // main afterward without its being late.
  claim every starter in kitchen.plates {
    if course == :mains
        and starter.is_for(ticket.table, :starters)
        and (starter.served_at else starter.end?.at) is some(left_at) {
      every main: Dish { left_at + 1 + main.minutes <= result.due_at }
    }
  }

  arrived_at = ticket.arrived_at
  if course == :starters {
    return Pace { wanted_at: arrived_at, due_at: arrived_at + starters_patience }
  }

  // A starter that never came is allowed as long as one that did.
  freed_at = last_dealt_with(kitchen, ticket.table, :starters) else arrived_at
  earliest_due = freed_at + eating_minutes + mains_patience

  starters = Pickup(kitchen, ticket.table, :starters)
  if starters.plates.is_empty() {
    return Pace {
      wanted_at: arrived_at,
      due_at: max(earliest_due, arrived_at + mains_only_patience),
    }
  }

  eating = eating_minutes + if ticket.is_held { hold_minutes } else { 0 }

  // A table that's taking longer than expected might finish at any minute.
  expected = max((starters.served_at() else starters_out) + eating, kitchen.now + 1)
  cleared_at = starters.cleared_at() else expected
  Pace { wanted_at: cleared_at, due_at: max(earliest_due, cleared_at + mains_patience) }
}

fn Plan.add(edit self, edit bookings: Bookings, pickup: Pickup, wanted: Pace, is_rushed: Bool) {
  // The longest dishes are the hardest to fit, so they go first.
  waiting = pickup.plates
    .filter(plate => plate.started_at is none)
    .sorted_by(plate => -Int(plate.dish.minutes))
  dishes = waiting.map(plate => plate.dish)
  opens_at = bookings.opens_at
  soonest = max(wanted.wanted_at, soonest_ready(pickup, opens_at))
  urgency = if is_rushed { timing.rush_urgency } else { 1 + pickup.under_way() }
  cold_at = pickup.cold_at()
  request = Request { bookings, dishes, soonest, urgency, cold_at }

  booked = timing.book_course(edit bookings, dishes, soonest, urgency, cold_at: cold_at)
  for i, plate in waiting { @starts[plate.id] = booked.starts[i] }

  @forecasts.push(Forecast {
    table: pickup.table,
    course: pickup.course,
    out_at: booked.out_at,
    due_at: wanted.due_at,
    request,
    is_slipping: waiting.any(
      plate => opens_at + plate.dish.minutes == soonest and @starts.get(plate.id) != opens_at
    ),
  })
}

// Returns when a course could be ready if every station had room.
fn soonest_ready(pickup: Pickup, opens_at: Int) -> Int {
  var soonest = opens_at
  for plate in pickup.plates {
    soonest = max(soonest, (plate.started_at else opens_at) + plate.dish.minutes)
  }

  soonest
}

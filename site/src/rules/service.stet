// A dinner service, played out a minute at a time. There's no chance in it, so the same guests and
// the same calls always make the same evening.
import ./blame { LostMinute }
import ./heat
import ./incident { Happening, Incident }
import ./kitchen { Kitchen, keeps_history }
import ./menu { Course, Dish, Station }
import ./party { Luck, Party, lingering_minutes }
import ./pickup { Pickup }
import ./planner { Forecast, Plan, Ticket }
import ./plate { Fate, Origin, Plate, Seat }

part call_proofs, calls, marks, orders, previews

// How long after a plate is served its guest decides whether to keep it.
const tasting_minutes = 2

// A minute that a course lost because a station was full.
pub data Holdup { table: Int, course: Course, station: Station }

pub type Service {
  pub readonly kitchen: Kitchen,
  pub readonly parties: List<Party>,
  // The tickets of the tables that have ordered, and haven't yet accepted all of their food.
  pub readonly tickets: List<Ticket> = [],
  pub readonly plan: Plan = Plan {},
  // A lost minute becomes a holdup when its table finishes, and its cause can be known.
  lost: List<LostMinute> = [],
  pub readonly holdups: List<Holdup> = [],
  pub readonly incidents: List<Incident> = [],
  // The ids of the plates that were fired, in that order.
  pub readonly fired: List<Int> = [],
}
  // The kitchen's rules would mean little if a service could swap its kitchen for another.
  claim every method { keeps_history(old @kitchen.plates, @kitchen.plates) }
  claim every method {
    @kitchen.room == old @kitchen.room and @kitchen.stock == old @kitchen.stock
  }
  claim every method except [tick, play_to_end] { @kitchen.now == old @kitchen.now }

pub fn Service.new(take kitchen: Kitchen, take parties: List<Party>) -> Service {
  var service = Service { kitchen, parties }
  service.take_orders()
  service.replan()
  service
}

pub fn Service.now(self) -> Int { @kitchen.now }

pub fn Service.party(self, table: Int) -> read Party {
  @parties.first_where(party => party.table == table) else panic("no party has table {table}")
}

pub fn Service.has_finished(self, party: Party) -> Bool {
  party.arrives_at <= @now() and not @tickets.any(ticket => ticket.table == party.table)
}

pub fn Service.is_over(self) -> Bool { @parties.all(party => @has_finished(party)) }

pub fn Service.tick(edit self) {
  claim @kitchen.now == old @kitchen.now + (if (old self).is_over() { 0 } else { 1 })

  if @is_over() { return }
  @record_lost_minutes()
  @kitchen.tick()
  @start_plates()
  @suffer_mishaps()
  for table in @tickets.map(ticket => ticket.table) {
    @clear_starters(table)
    for course in Course.all { @send_if_complete(Pickup(@kitchen, table, course)) }
  }

  for ticket in @tickets.filter(it => @is_satisfied(it.table)) { @close_ticket(ticket.table) }
  @take_orders()
  @replan()
}

pub fn Service.play_to_end(edit self) {
  claim closes_as(old self, self)

  while not @is_over() {
    invariant every closed: Service {
      if closes_as(self, closed) { closes_as(old self, closed) }
    }

    @tick()
  }
}

// Whether a service that gets no more calls ends up as `closed`.
pub spec fn closes_as(service: Service, closed: Service) -> Bool {
  decreases max(0, closed.now() - service.now())
  claim if result { service.now() <= closed.now() }

  if service.is_over() { return identical(service, closed) }
  service.now() < closed.now() and ticked(service) is some(next) and closes_as(next, closed)
}

// Only the claims use this. To a proof, its result is none if it doesn't return.
fn ticked(service: Service) -> Service? {
  var next = copy service
  next.tick()
  next
}

pub proof fn closes_one_way(service: Service, one: Service, other: Service) {
  decreases max(0, one.now() - service.now())
  claim if closes_as(service, one) and closes_as(service, other) { identical(one, other) }

  if not service.is_over() and service.now() < one.now() and ticked(service) is some(next) {
    closes_one_way(next, one, other)
  }
}

fn Service.replan(edit self) { @plan = planner.make_plan(@kitchen, @tickets) }

fn Service.record_lost_minutes(edit self) {
  for forecast in @plan.forecasts {
    if not forecast.is_slipping { continue }
    Forecast { table, course, request, .. } = forecast
    plates = @kitchen.plates.filter(it => it.seat.table == table)
    since = plates.map(it => it.written_off_at else it.ordered_at).max() else panic("no order")
    @lost.push(LostMinute { table, course, since, request })
  }
}

fn Service.close_ticket(edit self, table: Int) {
  for course in Course.all {
    lost = @lost.filter(it => it.table == table and it.course == course)
    for station in blame.charge(lost, @kitchen) { @holdups.push(Holdup { table, course, station }) }
  }

  @lost.retain(it => it.table != table)
  @tickets.retain(ticket => ticket.table != table)
}

fn Service.start_plates(edit self) {
  for id, minute in @plan.starts {
    if minute == @kitchen.now and not @kitchen.start(id) { panic("the plan broke a rule") }
  }
}

fn Service.note(edit self, table: Int, what: Happening) {
  @incidents.push(Incident { at: @now(), table, what })
}

fn Service.end(edit self, id: Int, fate: Fate) {
  if not @kitchen.end(id, fate) { panic("plate {id} can't be {fate.name}") }
}

// Returns the plates of a course that could leave the pass now.
pub fn Service.ready_to_leave(self, pickup: Pickup) -> List<Plate> {
  pickup.plates.filter(plate => @kitchen.can_serve(plate))
}

fn Service.send_if_complete(edit self, pickup: Pickup) {
  if pickup.plates.all(plate => plate.served_at is not none or @kitchen.can_serve(plate)) {
    @send(pickup)
  }
}

// Sends whichever of a course's plates may leave, even if that splits it.
fn Service.send(edit self, pickup: Pickup) {
  ready = @ready_to_leave(pickup)
  if ready.is_empty() { return }
  for plate in ready {
    if not @kitchen.serve(plate.id) { panic("plate {plate.id} can't be served") }
  }

  is_split = Pickup(@kitchen, pickup.table, pickup.course).is_open()
  @note(pickup.table, if is_split { :split(pickup.course) } else { :served(pickup.course) })
}

fn Service.clear_starters(edit self, table: Int) {
  starters = Pickup(@kitchen, table, :starters)
  served_at = starters.served_at() else return
  lingering = if @party(table).kind == :slow { lingering_minutes } else { 0 }
  finished_at = served_at + planner.eating_minutes + lingering
  if starters.cleared_at() is none and @now() >= finished_at {
    for plate in starters.plates { @end(plate.id, :cleared) }
  }
}

// Whether a table has nothing more to come, and nothing left to send back.
fn Service.is_satisfied(self, table: Int) -> Bool {
  @kitchen.plates.all(
    plate => plate.seat.table != table or plate.end is not none or @is_kept_main(plate)
  )
}

fn Service.is_kept_main(self, plate: Plate) -> Bool {
  served_at = plate.served_at else return false
  plate.dish.course == :mains and @now() >= served_at + tasting_minutes
}

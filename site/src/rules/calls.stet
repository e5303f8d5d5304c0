// The part of a service that answers the expediter. A call that comes too late, such as dropping a
// plate that has just left, does nothing.
part of service

pub type Call =
  // Only one table can be rushed at a time, so this replaces any other.
  | rush(table: Int?)
  | hold(table: Int, is_held: Bool)
  | drop(plate: Int)
  | send_now(table: Int, course: Course)
  | sell_out(Dish)
  | put_back(Dish)

pub fn Service.answer(edit self, call: Call) {
  match call {
    :rush(table) => for edit ticket in @tickets { ticket.is_rushed = ticket.table == table }
    :hold(table, is_held) => for edit ticket in @tickets {
      if ticket.table == table { ticket.is_held = is_held }
    }
    :drop(id) => @drop_plate(id)
    :send_now(table, course) => @send(Pickup(@kitchen, table, course))
    :sell_out(dish) => @sell_out(dish)
    :put_back(dish) => @kitchen.set_sold_out(dish, false)
  }

  @replan()
}

// Whether a table has mains that a hold could still put back.
pub fn Service.can_hold(self, table: Int) -> Bool {
  not @kitchen.are_starters_cleared(table)
    and Pickup(@kitchen, table, :mains).plates.any(plate => plate.started_at is none)
}

fn Service.drop_plate(edit self, id: Int) {
  plate = copy (@kitchen.plates.get(id) else return)
  match plate.stage(@now()) {
    :cooking => @remake(plate, :binned, :dropped(plate.dish))
    :on_pass => @remake(plate, :binned, :refired(plate.dish))
    :waiting | :served | :gone => return
  }
}

// What's already cooking is still served, but everyone else who ordered the dish chooses again.
fn Service.sell_out(edit self, dish: Dish) {
  @kitchen.set_sold_out(dish, true)
  for plate in @kitchen.waiting(dish) {
    @end(plate.id, :canceled)
    @order(plate.seat, dish, :swap, replaces: plate.id)
  }
}

// The minutes that a rush would save its table, and would cost all the others together. Each of
// those counts the course that's put back most, since a delay to starters carries over to mains.
pub data RushEffect { saved: Int, cost: Int }

pub fn Service.rush_effect(self, table: Int) -> RushEffect {
  tickets = @tickets.map(ticket => Ticket { ..ticket, is_rushed: ticket.table == table })
  rushed = planner.make_plan(@kitchen, tickets)
  others = tickets.filter(ticket => not ticket.is_rushed)
  worst = others.filter_map(ticket => @plan.delays_in(rushed, ticket.table).max())
  RushEffect {
    saved: -(@plan.delays_in(rushed, table).last() else 0),
    cost: worst.sum(minutes => max(0, minutes)),
  }
}

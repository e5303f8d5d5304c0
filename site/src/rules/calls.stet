// The part of a service that answers the expediter. A call that comes too late, such as dropping a
// plate that has just left, does nothing.
part of service

pub type Call =
  // Only one table can be rushed at a time, so this replaces any other.
  | rush(table: Int?)
  | hold(table: Int, is_held: Bool)
  | drop(plate: Int)
  | send_now(table: Int, course: Course)
  | sell_out(Dish)
  | put_back(Dish)
  | fire(plate: Int)

pub fn Service.answer(edit self, call: Call) {
  claim if call is :rush(table) {
    identical(@kitchen, old @kitchen)
      and identical(@plan, planner.make_plan(@kitchen, with_rush(old @tickets, table)))
  }

  claim if call is :hold(table, is_held) {
    identical(@plan, planner.make_plan(old @kitchen, with_hold(old @tickets, table, is_held)))
  }

  // Rushes and holds stay in force, and whatever hasn't started is planned around the fired dish.
  claim if call is :fire(_) {
    identical(@tickets, old @tickets) and identical(@plan, planner.make_plan(@kitchen, @tickets))
  }

  // The dish starts in this very minute, and nothing happens to any other.
  claim if call is :fire(id) {
    @kitchen.plates.size == old @kitchen.plates.size and every i, was in old @kitchen.plates {
      is_fired = i == id and (old self).can_fire(id)
      @kitchen.plates[i] == (if is_fired { Plate { ..was, started_at: @now() } } else { was })
    }
  }

  claim if call is :fire(id) and not (old self).can_fire(id) { identical(@kitchen, old @kitchen) }

  match call {
    :rush(table) => @tickets = with_rush(@tickets, table)
    :hold(table, is_held) => @tickets = with_hold(@tickets, table, is_held)
    :drop(id) => @drop_plate(id)
    :send_now(table, course) => @send(Pickup(@kitchen, table, course))
    :sell_out(dish) => @sell_out(dish)
    :put_back(dish) => @kitchen.set_sold_out(dish, false)
    :fire(id) => @fire_plate(id)
  }

  @replan()
}

fn with_rush(tickets: [Ticket], table: Int?) -> List<Ticket> {
  tickets.map(ticket => Ticket { ..ticket, is_rushed: ticket.table == table })
}

fn with_hold(tickets: [Ticket], table: Int, is_held: Bool) -> List<Ticket> {
  tickets.map(ticket => if ticket.table == table { Ticket { ..ticket, is_held } } else { ticket })
}

fn Service.drop_plate(edit self, id: Int) {
  plate = copy (@kitchen.plates.get(id) else return)
  match plate.stage(@now()) {
    :cooking => @remake(plate, :binned, :dropped(plate.dish))
    :on_pass => @remake(plate, :binned, :binned_from_pass(plate.dish))
    :waiting | :served | :gone => return
  }
}

// What's already cooking is still served, but everyone else who ordered the dish chooses again.
fn Service.sell_out(edit self, dish: Dish) {
  @kitchen.set_sold_out(dish, true)
  for plate in @kitchen.waiting(dish) {
    @end(plate.id, :canceled)
    @order(plate.seat, dish, :swap, replaces: plate.id)
  }
}

fn Service.fire_plate(edit self, id: Int) {
  if not @can_fire(id) { return }
  if not @kitchen.start(id) { panic("plate {id} can't be fired") }
  @fired.push(id)
  Plate { seat, dish, .. } = @kitchen.plates[id]
  @note(seat.table, :fired(dish))
}

// Whether a table has a course that's still to go out.
pub fn Service.can_rush(self, table: Int) -> Bool { @plan.forecasts.any(it => it.table == table) }

// Returns the table that's rushed once this one's button is pressed. A second press calls it off.
pub fn Service.rushed_by_pressing(self, table: Int) -> Int? {
  if @tickets.any(it => it.table == table and it.is_rushed) { none } else { table }
}

// Whether a table still has starters to clear, and a main that hasn't started.
pub fn Service.can_hold(self, table: Int) -> Bool {
  not @kitchen.are_starters_cleared(table)
    and Pickup(@kitchen, table, :mains).plates.any(plate => plate.started_at is none)
}

// A dish may be fired into a place that's planned for another, but not one that's needed by a dish
// that has started.
pub fn Service.can_fire(self, id: Int) -> Bool {
  claim result
    == (@kitchen.plates.get(id) is some(plate)
      and plate.stage(@now()) == :waiting
      and not @kitchen.sold_out.has(plate.dish)
      and @kitchen.portions(plate.dish) > 0
      and @kitchen.first_clash(plate.dish) is none)

  @kitchen.plates.get(id) is some(plate) and @kitchen.can_start(plate)
}

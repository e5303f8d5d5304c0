// The part of a service that works out what a press would do, for the buttons' tips.
part of service

// What pressing a table's Rush button would do.
pub data RushEffect {
  // The minutes that it would save its table, and would cost all the others together. Each of those
  // counts the course that's put back most, since a delay to starters carries over to mains.
  saved: Int,
  cost: Int,
  // The plates that would gain a cold mark, and those that would lose one.
  spoiled: List<Plate> = [],
  rescued: List<Plate> = [],
}

pub fn Service.rush_effect(self, table: Int) -> RushEffect {
  rushed = @rushed_by_pressing(table)
  pressed = planner.make_plan(@kitchen, with_rush(@tickets, rushed))
  spoiled = @newly_marked(@plan, pressed)
  rescued = @newly_marked(pressed, @plan)

  // Calling a rush off gives no minutes.
  if rushed is none { return RushEffect { saved: 0, cost: 0, spoiled, rescued } }

  others = @tickets.filter(ticket => ticket.table != table)
  worst = others.filter_map(ticket => @plan.delays_in(pressed, ticket.table).max())
  RushEffect {
    saved: -(@plan.delays_in(pressed, table).last() else 0),
    cost: worst.sum(minutes => max(0, minutes)),
    spoiled,
    rescued,
  }
}

// When a table's mains are to go out now, and once it has been held or had its hold lifted.
pub data HoldEffect { from: Int, to: Int }

pub fn Service.hold_effect(self, table: Int, is_held: Bool) -> HoldEffect {
  pressed = planner.make_plan(@kitchen, with_hold(@tickets, table, is_held))
  HoldEffect { from: mains_out_at(@plan, table), to: mains_out_at(pressed, table) }
}

fn mains_out_at(plan: Plan, table: Int) -> Int {
  plan.forecast(table, :mains)?.out_at else panic("an open course has no forecast")
}

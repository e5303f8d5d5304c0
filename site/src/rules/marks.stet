// The part of a service that marks the plates which its plan leaves to go cold.
part of service

pub table Mark | label: Str {
  going_cold   | "going cold"
  cold         | "cold"
}

pub fn Service.mark(self, plate: Plate) -> Mark? {
  claim if plate.stage(@now()) is :served | :gone {
    result is none
  } else {
    (plate.started_at else @plan.starts.get(plate.id)) is some(start)
      and @plan.forecast(plate.seat.table, plate.dish.course) is some(forecast)
      and (result is not none) == (start + plate.dish.minutes + 7 <= forecast.out_at)
  }

  claim if result is some(mark) {
    (mark == :cold)
      == (plate.started_at is some(start) and start + plate.dish.minutes + 7 <= @now())
  }

  if not is_marked(plate, @plan) { return none }
  if heat.minutes_waited(plate, @now()) < heat.cold_after { :going_cold } else { :cold }
}

fn is_marked(plate: Plate, plan: Plan) -> Bool {
  if plate.served_at is not none or plate.end is not none { return false }
  start = plate.started_at else plan.starts.get(plate.id) else panic("a plate has no start")
  forecast =
    plan.forecast(plate.seat.table, plate.dish.course) else panic("an open course has no forecast")
  forecast.out_at - (start + plate.dish.minutes) >= heat.cold_after
}

// Returns the plates that a change of plan would mark, by table and then in ticket order.
fn Service.newly_marked(self, before: Plan, after: Plan) -> List<Plate> {
  claim every plate in @kitchen.plates {
    result.has(plate) == (is_marked(plate, after) and not is_marked(plate, before))
  }

  @kitchen.plates
    .filter(plate => is_marked(plate, after) and not is_marked(plate, before))
    .sorted_by(plate => (plate.seat.table, Int(plate.dish.course), plate.seat.number))
}

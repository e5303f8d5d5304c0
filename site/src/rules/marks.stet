// The part of a service that marks the plates which its plan leaves to go cold.
part of service

pub table Mark | label: Str {
  going_cold   | "going cold"
  cold         | "cold"
}

pub fn Service.mark(self, plate: Plate) -> Mark? {
  if plate.served_at is not none or plate.end is not none { return none }
  start = try (plate.started_at else @plan.starts.get(plate.id))
  ready_at = start + plate.dish.minutes
  out_at = try @plan.forecast(plate.seat.table, plate.dish.course)?.out_at
  if out_at - ready_at < heat.cold_after { return none }
  if @now() - ready_at < heat.cold_after { :going_cold } else { :cold }
}

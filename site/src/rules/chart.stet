// Lays out every step of the evening, cooked or planned, in the places of its station.
import ./menu { Station }
import ./plate { Plate }
import ./service { Service }

// One step of one plate, from minute `from` up to minute `to`.
pub data Bar { plate: Plate, station: Station, from: Int, to: Int, place: Int = 0 }

// Each step takes the first place that's free when it begins. Steps choose in order of time, so
// nothing that's planned later can move one that has begun. Within a minute, fired dishes come
// last.
pub fn bars(service: Service, station: Station) -> List<Bar> {
  var all = service.kitchen.plates.flat_map(plate => steps_of(service, plate))
  all.retain(bar => bar.station == station)
  all.sort_by(bar => (bar.from, service.fired.find(bar.plate.id) else -1))

  var free_at = List.filled(service.kitchen.room.at(station), 0)
  for edit bar in all {
    bar.place = free_at.find_where(minute => minute <= bar.from) else panic("a station is overfull")
    free_at[bar.place] = bar.to
  }

  all
}

fn steps_of(service: Service, plate: Plate) -> List<Bar> {
  start = plate.started_at else service.plan.starts.get(plate.id) else return []
  stop = if plate.end is some(end) { end.at + 1 } else { start + plate.dish.minutes }
  steps = plate.dish.steps().filter(step => start + step.from < stop)
  steps.map(step => Bar {
    plate,
    station: step.station,
    from: start + step.from,
    to: min(start + step.to, stop),
  })
}

// Each place is a row of the plan, and these sort from the top down.
pub fn Bar.row(self) -> (Int, Int) { (Int(@station), @place) }

// Returns the bar that's closest in time, on the nearest row below or above that has any.
pub fn Bar.neighbor(self, among: [Bar], is_below: Bool) -> Bar? {
  rows = among.map(bar => bar.row())
  row = if is_below {
    rows.filter(it => it > @row()).min()
  } else {
    rows.filter(it => it < @row()).max()
  }

  among.filter(bar => bar.row() == row).min_by(bar => (bar.from + bar.to - @from - @to).abs())
}

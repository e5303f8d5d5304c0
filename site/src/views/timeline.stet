// The plan: a row for each place at each station, which slides past a line that marks the present.
import ../rules/chart { Bar }
import ../rules/menu { Dish, Station }
import ../shift
import ./labels { TableChip, clock, hue }

const minutes_behind = 3
const minutes_ahead = 28
const minutes_between_marks = 5

live first_minute = max(0, shift.service.now() - minutes_behind)
live last_minute = shift.service.now() + minutes_ahead

pub view Timeline() {
  <section class="panel plan" aria-label="The plan">
    <header>
      <h2>"The plan"</h2>
      <span>"Solid bars have started, and never move. Outlined ones are replanned."</span>
    </header>
    <div class="chart">
      <div class="names">
        <span class="out">"Out"</span>
        for station in Station.all {
          <span
            class="tone-{station.name} lanes"
            style.--places={shift.service.kitchen.room.at(station)}
          >
            {station.label}
          </span>
        }
      </div>
      <div class="window" style.--behind={minutes_behind} style.--ahead={minutes_ahead}>
        <div class="track" style.--now={F64(shift.service.now()) + shift.fraction}>
          <Marks/>
          for station in Station.all { <Lanes station={station}/> }
        </div>
      </div>
    </div>
  </section>
}

// Draws the times, and which tables go out at each.
view Marks() {
  <div class="marks">
    for minute in @first_minute..=@last_minute {
      if minute % minutes_between_marks == 0 { <time style.--from={minute}>{clock(minute)}</time> }
      leaving = shift.service.plan.forecasts.filter(it => it.out_at == minute)
      if not leaving.is_empty() {
        <span class="leaving" style.--from={minute}>
          for forecast in leaving key forecast.table { <TableChip table={forecast.table}/> }
        </span>
      }
    }
  </div>
}

view Lanes(station: Station) {
  live bars = chart.bars(shift.service, station)

  // They stay in order of id, since a bar that's moved among its siblings would jump, and not
  // slide.
  live shown = @bars
    .filter(bar => bar.to > @first_minute and bar.from <= @last_minute)
    .sorted_by(bar => bar.plate.id)

  <div class="tone-{station.name} lanes" style.--places={shift.service.kitchen.room.at(station)}>
    for bar in @shown key bar.plate.id { <StepBar bar={bar}/> }
  </div>
}

view StepBar(bar: Bar) {
  live table = bar.plate.seat.table
  live summary = "T{@table} {bar.plate.dish.label}, {clock(bar.from)} to {clock(bar.to)}"

  <div
    class="bar"
    class.started={bar.plate.started_at is not none}
    class.binned={bar.plate.end?.fate == :binned}
    class.dimmed={shift.spotlight is some(lit) and lit != @table}
    role="img"
    aria-label={@summary}
    data-tip={@summary}
    style.--from={bar.from}
    style.--to={bar.to}
    style.--gone={
      if bar.from < shift.service.now() < bar.to { shift.service.now() - bar.from } else { 0 }
    }
    style.--place={bar.place}
    style.--hue={hue(@table)}
  >
    <b>"T{@table}"</b>" {short_name(bar.plate.dish, bar.station)}"
  </div>
}

fn short_name(dish: Dish, station: Station) -> Text {
  if dish == :steak and station == :fryer { "frites" } else { dish.name }
}

// The plan: a row for each place at each station, which slides past a line that marks the present.
import widgets/list_keys
import ../rules/chart { Bar }
import ../rules/menu { Dish, Station }
import ../shift
import ../spotlight
import ../words { clock }
import ./labels { TableChip, hue }

const minutes_behind = 3
const minutes_ahead = 28
const minutes_between_marks = 5

live first_minute = max(0, shift.service.now() - minutes_behind)
live last_minute = shift.service.now() + minutes_ahead

// The last minute only comes into view as the plan slides.
live right_edge = @last_minute + (if shift.fraction > 0.0 { 1 } else { 0 })

// The bars that are in view, in the order that they'd be read.
live in_view = Station.all
  .flat_map(station => chart.bars(shift.service, station))
  .filter(bar => bar.to > @first_minute and bar.from < @right_edge)
  .sorted_by(bar => (bar.row(), bar.from))

live lit_table = spotlight.table_among(shift.service.tickets)

fn name_of(bar: Bar) -> Text { "{bar.station.name}-{bar.plate.id}" }

fn summary(bar: Bar) -> Text {
  "T{bar.plate.seat.table} {bar.plate.dish.label}, {clock(bar.from)} to {clock(bar.to)}"
}

// Left and right run on from one row to the next, so they alone reach every bar.
fn move_focus(event: KeyEvent, from: Size?) {
  if event.alt or event.ctrl or event.meta { return }
  along_row = list_keys.move_for(event.key, :row)
  move = along_row else list_keys.move_for(event.key, :column) else return
  event.prevent_default()
  next = if along_row is none and from is some(at) {
    @in_view[at].neighbor(@in_view, move == :next)
  } else {
    list_keys.item_after(move, from, @in_view.size, :stop, _ => true).map(at => @in_view[at])
  }

  if next is some(bar) { Window.focus("bar-{name_of(bar)}") }
}

pub view Timeline() {
  var focused_name: Text? = none
  live focused = @in_view.find_where(bar => name_of(bar) == @focused_name)

  <section class="panel plan" aria-label="The plan">
    <header>
      <h2>"The plan"</h2>
      // A key or a scroll closes a bar's tooltip, so its times are shown here as well.
      if @focused is some(at) {
        <b class="times">{summary(@in_view[at])}</b>
      } else {
        <span>"Solid bars have started, and never move. Outlined ones are replanned."</span>
      }
    </header>
    // The chart is the one Tab stop. It steps aside while a bar has the focus, so Shift+Tab leaves.
    <div
      class="chart"
      role="group"
      aria-label="Bars, reached by the arrow keys"
      tabindex={if @focused is none { 0 } else { -1 }}
      on.focus={@focused_name = none}
      on.keydown={move_focus(event, @focused)}
    >
      <div class="names">
        <span class="out">"Out"</span>
        for station in Station.all {
          <span
            class="tone-{station.name} lanes"
            style.--places={shift.service.kitchen.room.at(station)}
          >
            {station.label}
          </span>
        }
      </div>
      <div class="window" style.--behind={minutes_behind} style.--ahead={minutes_ahead}>
        <div class="track" style.--now={F64(shift.service.now()) + shift.fraction}>
          <Marks/>
          for station in Station.all {
            <Lanes station={station} focused_name={edit @focused_name}/>
          }
        </div>
      </div>
    </div>
  </section>
}

// Draws the times, and which tables go out at each.
view Marks() {
  <div class="marks">
    for minute in @first_minute..=@last_minute {
      if minute % minutes_between_marks == 0 { <time style.--from={minute}>{clock(minute)}</time> }
      leaving = shift.service.plan.forecasts.filter(it => it.out_at == minute)
      if not leaving.is_empty() {
        <span class="leaving" style.--from={minute}>
          for forecast in leaving key forecast.table { <TableChip table={forecast.table}/> }
        </span>
      }
    }
  </div>
}

view Lanes(station: Station, edit focused_name: Text?) {
  // They stay in order of id, since a bar that's moved among its siblings would jump, and not
  // slide.
  live shown = @in_view.filter(bar => bar.station == station).sorted_by(bar => bar.plate.id)

  <div class="tone-{station.name} lanes" style.--places={shift.service.kitchen.room.at(station)}>
    for bar in @shown key bar.plate.id { <StepBar bar={bar} focused_name={edit @focused_name}/> }
  </div>
}

view StepBar(bar: Bar, edit focused_name: Text?) {
  live table = bar.plate.seat.table

  <div
    id="bar-{name_of(bar)}"
    class="bar"
    class.started={bar.plate.started_at is not none}
    class.binned={bar.plate.end?.fate == :binned}
    class.dimmed={@lit_table is some(lit) and lit != @table}
    role="img"
    aria-label={summary(bar)}
    data-tip={summary(bar)}
    tabindex="-1"
    on.focus={@focused_name = name_of(bar)}
    on.blur={@focused_name = none}
    style.--from={bar.from}
    style.--to={bar.to}
    style.--gone={
      if bar.from < shift.service.now() < bar.to { shift.service.now() - bar.from } else { 0 }
    }
    style.--place={bar.place}
    style.--hue={hue(@table)}
  >
    <b>"T{@table}"</b>" {short_name(bar.plate.dish, bar.station)}"
  </div>
}

fn short_name(dish: Dish, station: Station) -> Text {
  if dish == :steak and station == :fryer { "frites" } else { dish.name }
}

// The pass, where finished plates cool until they can leave.
import ../rules/heat
import ../rules/menu { Course }
import ../rules/pickup { Pickup }
import ../rules/plate { Plate }
import ../shift
import ../words { plate_label }
import ./food { Plated }
import ./labels { TableChip }

live pickups = shift.service.tickets
  .flat_map(ticket => Course.all.map(course => Pickup(shift.service.kitchen, ticket.table, course)))
  .filter(pickup => pickup.plates.any(plate => is_shown(plate)))

// A well-timed plate leaves in the minute that it's ready, so it's shown on its way out.
fn is_shown(plate: Plate) -> Bool {
  plate.stage(shift.service.now()) == :on_pass or plate.served_at == shift.service.now()
}

pub view Pass() {
  <section class="panel pass" aria-label="The pass">
    <header>
      <h2>"The pass"</h2>
      <span>"Lukewarm after {heat.lukewarm_after} min, cold after {heat.cold_after}"</span>
    </header>
    <div class="shelf" tabindex="-1">
      for pickup in @pickups key "{pickup.table} {pickup.course.name}" { <Group pickup={pickup}/> }
      if @pickups.is_empty() { <p class="bare">"No plates are waiting."</p> }
    </div>
  </section>
}

view Group(pickup: Pickup) {
  <div class="group">
    <div class="plates">
      for plate in pickup.plates {
        if is_shown(plate) { <Cooling plate={plate}/> }
      }
    </div>
    <p>
      <span class="reason"><TableChip table={pickup.table}/>" {reason(pickup)}"</span>
      if not shift.service.ready_to_leave(pickup).is_empty() {
        <button
          class="small primary"
          aria-label="Send table {pickup.table} now"
          data-tip="Send these ahead of the rest"
          on.click={shift.call(:send_now(pickup.table, pickup.course))}
        >
          "Send"
        </button>
      }
    </p>
  </div>
}

fn reason(pickup: Pickup) -> Text {
  now = shift.service.now()
  if not pickup.plates.any(plate => plate.stage(now) == :on_pass) { return "away!" }
  if shift.service.ready_to_leave(pickup).is_empty() { return "still on starters" }
  forecast = shift.service.plan.forecast(pickup.table, pickup.course)
    else panic("an open course has no forecast")
  "rest in {forecast.out_at - now} min"
}

view Cooling(plate: Plate) {
  live waited = heat.minutes_waited(plate, shift.service.now())
  live has_left = plate.served_at is not none

  <button
    class="plain plate warmth-{heat.warmth(@waited).name}"
    style.--chill={min(1.0, F64(@waited) / F64(heat.cold_after))}
    aria-label="Refire {plate_label(plate)}"
    aria-description="{heat.degrees(@waited)} degrees, {heat.warmth(@waited).name}"
    data-tip={if @has_left { "On its way to the table" } else { "Bin this plate and cook another" }}
    disabled={@has_left}
    on.click={shift.call(:drop(plate.id))}
  >
    <svg viewBox="-32 -32 64 64" aria-hidden="true">
      <g class="china"><Plated dish={plate.dish}/></g>
      <circle class="gauge" r="30" pathLength="1" transform="rotate(-90)"/>
      <g class="steam">
        <path d="M-10 4c-6 -8 6 -12 0 -22M0 0c-6 -8 6 -12 0 -22M10 4c-6 -8 6 -12 0 -22"/>
      </g>
    </svg>
    <span class="degrees">"{heat.degrees(@waited)}°"</span>
  </button>
}

// The rail of paper tickets, one for each table that's waiting for food.
import ../rules/menu { Course }
import ../rules/pickup { Pickup }
import ../rules/planner { Forecast, Ticket }
import ../rules/plate { Plate }
import ../shift
import ../spotlight
import ../words { clock, kind_label }
import ./help { Briefing }
import ./labels { TableChip }
import ./ticket_buttons { Fire, TicketButtons }

const briefing_minutes = 3

pub view Rail() {
  // A button that's removed doesn't report losing the focus, which then comes to the rail.
  <section class="rail" aria-label="Tickets" tabindex="-1" on.focus={spotlight.focus_on(none)}>
    for ticket in shift.service.tickets key ticket.table { <Paper ticket={ticket}/> }
    if shift.service.now() < briefing_minutes {
      <Briefing/>
    } else if shift.service.tickets.is_empty() {
      <p class="lull">"The rail is clear. More tables are on their way."</p>
    }
  </section>
}

view Paper(ticket: Ticket) {
  live kind = shift.service.party(ticket.table).kind

  <article
    class="ticket"
    class.rushed={ticket.is_rushed}
    aria-label="Table {ticket.table}"
    on.pointerenter={spotlight.point_at(ticket.table)}
    on.pointermove={spotlight.note_pointer_move()}
    on.pointerleave={spotlight.point_at(none)}
    on.focusin={spotlight.focus_on(ticket.table)}
    on.focusout={spotlight.focus_on(none)}
  >
    <header>
      <TableChip table={ticket.table}/>
      if @kind != :regular {
        <span class="kind kind-{@kind.name}">{kind_label(@kind)}</span>
      }
      <time>{clock(ticket.arrived_at)}</time>
    </header>
    <div class="courses">
      for course in Course.all {
        pickup = Pickup(shift.service.kitchen, ticket.table, course)
        if not pickup.plates.is_empty() { <CourseLines pickup={pickup}/> }
      }
    </div>
    <TicketButtons ticket={ticket}/>
  </article>
}

view CourseLines(pickup: Pickup) {
  <div class="course">
    if shift.service.plan.forecast(pickup.table, pickup.course) is some(forecast) {
      <h3><span>{pickup.course.label}</span>" " <span>"out {clock(forecast.out_at)}"</span></h3>
      <ul>
        for plate in pickup.plates { <PlateLine plate={plate}/> }
      </ul>
      if trouble(forecast) is some(words) {
        <p class="trouble" class.late={forecast.out_at > forecast.due_at}>{words}</p>
      }
    } else {
      <h3 class="done">
        <span>{pickup.course.label}</span>
        " "
        <span>
          if pickup.cleared_at() is none { "eating" } else { "cleared" }
        </span>
      </h3>
    }
  </div>
}

fn trouble(forecast: Forecast) -> Text? {
  late = forecast.out_at - forecast.due_at
  match forecast.delayed_by() {
    some(station) if late > 0 => "{late} min late, {station.name} full"
    some(station) => "Waits for the {station.name}"
    none if late > 0 => "{late} min late"
    none => none
  }
}

view PlateLine(plate: Plate) {
  // The line gets the focus when its button goes, so a second Enter can't press another.
  <li class="stage-{plate.stage(shift.service.now()).name}" tabindex="-1">
    <span>
      {plate.dish.label}
      if plate.origin != :ordered { <abbr title={plate.origin.name}>"↻"</abbr> }
    </span>
    " "
    <span class="where">
      if shift.service.plan.starts.get(plate.id) is some(start) {
        <Fire plate={plate} planned_at={start}/>
      } else {
        {whereabouts(plate)}
      }
    </span>
    if shift.service.mark(plate) is some(mark) {
      " "
      <b class="mark mark-{mark.name}">{mark.label}</b>
    }
  </li>
}

fn whereabouts(plate: Plate) -> Text {
  now = shift.service.now()
  if plate.station_at(now) is some(station) { return station.name }
  if plate.stage(now) == :on_pass { "pass" } else { "sent" }
}

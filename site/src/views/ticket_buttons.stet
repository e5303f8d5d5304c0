// The calls that can be made from a ticket.
import ../rules/kitchen { Kitchen }
import ../rules/menu { Dish }
import ../rules/planner { Ticket }
import ../rules/plate { Plate }
import ../rules/service { HoldEffect, RushEffect }
import ../shift
import ../words { clock, name_plate, plate_label }

pub view TicketButtons(ticket: Ticket) {
  if shift.service.can_rush(ticket.table) {
    <footer>
      <Rush table={ticket.table} is_rushed={ticket.is_rushed}/>
      if shift.service.can_hold(ticket.table) {
        <Hold table={ticket.table} is_held={ticket.is_held}/>
      }
    </footer>
  }
}

// A waiting dish's planned time. With no room it can still be focused, so that its tip can say why.
pub view Fire(plate: Plate, planned_at: Int) {
  <button
    class="plain fire"
    aria-label="Fire {plate_label(plate)}"
    aria-description="Planned for {clock(planned_at)}"
    aria-disabled={not shift.service.can_fire(plate.id)}
    data-tip={fire_tip(shift.service.kitchen, plate.dish)}
    data-tip-side="right"
    on.click={shift.call(:fire(plate.id))}
  >
    {clock(planned_at)}
  </button>
}

fn fire_tip(kitchen: Kitchen, dish: Dish) -> Text {
  (station, minute) = kitchen.first_clash(dish) else return "Fire it now"
  if minute == kitchen.now { return "No room to fire it: the {station.name} is full" }
  "No room to fire it: the {station.name} will be full at {clock(minute)}"
}

view Hold(table: Int, is_held: Bool) {
  <button
    class="plain"
    aria-label="Hold table {table}"
    aria-pressed={is_held}
    data-tip={hold_tip(shift.service.hold_effect(table, not is_held), is_held)}
    on.click={shift.call(:hold(table, not is_held))}
  >
    <b>
      if is_held { "Held" } else { "Hold" }
    </b>
  </button>
}

fn hold_tip(effect: HoldEffect, is_held: Bool) -> Text {
  opening: Text = if is_held {
    "Press again to lift the hold"
  } else {
    "Allow {planner.hold_minutes} more minutes for starters"
  }

  if effect.to == effect.from { return "{opening}. The mains stay at {clock(effect.from)}." }
  "{opening}. The mains move from {clock(effect.from)} to {clock(effect.to)}."
}

view Rush(table: Int, is_rushed: Bool) {
  live effect = shift.service.rush_effect(table)

  <button
    class="plain rush"
    class.worthwhile={@effect.saved > 0}
    aria-label="Rush table {table}"
    aria-pressed={is_rushed}
    data-tip={rush_tip(@effect, is_rushed)}
    on.click={shift.call(:rush(shift.service.rushed_by_pressing(table)))}
  >
    <b>
      if is_rushed { "Rushed" } else { "Rush" }
    </b>
    if @effect.saved > 0 { " −{@effect.saved} min" }
    if not @effect.spoiled.is_empty() {
      " "
      <b class="spoils">"spoils {@effect.spoiled.size}"</b>
    }
  </button>
}

fn rush_tip(effect: RushEffect, is_rushed: Bool) -> Text {
  opening: Text = if is_rushed { "Press again to call off the rush" } else { explain_rush(effect) }
  sentences = [("Spoils", effect.spoiled), ("Saves", effect.rescued)].filter_map(
    ((verb, plates)) => "{verb} {try name_all(plates)}."
  )
  if sentences.is_empty() { opening } else { "{opening}. {sentences.join(" ")}" }
}

fn explain_rush(effect: RushEffect) -> Text {
  gain = if effect.saved > 0 { "Finishes {effect.saved} min sooner" } else { "Finishes no sooner" }
  if effect.cost == 0 { return "{gain}, and delays nobody" }
  "{gain}, and costs other tables {effect.cost} min in all"
}

fn name_all(plates: [Plate]) -> Text? {
  var names = plates.map(plate => name_plate(plate))
  last = try names.pop()
  if names.is_empty() { last } else { "{names.join(", ")} and {last}" }
}

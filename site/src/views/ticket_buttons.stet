// The calls that can be made from a ticket.
import ../rules/planner { Ticket }
import ../rules/service { RushEffect }
import ../shift

pub view TicketButtons(ticket: Ticket) {
  if shift.service.plan.forecasts.any(it => it.table == ticket.table) {
    <footer>
      <Rush table={ticket.table} is_rushed={ticket.is_rushed}/>
      if shift.service.can_hold(ticket.table) {
        <button
          class="plain"
          aria-label="Hold table {ticket.table}"
          aria-pressed={ticket.is_held}
          data-tip="Time the mains for {planner.hold_minutes} minutes later"
          on.click={shift.call(:hold(ticket.table, not ticket.is_held))}
        >
          <b>
            if ticket.is_held { "Held" } else { "Hold" }
          </b>
        </button>
      }
    </footer>
  }
}

view Rush(table: Int, is_rushed: Bool) {
  live effect = shift.service.rush_effect(table)

  <button
    class="plain rush"
    class.worthwhile={@effect.saved > 0}
    aria-label="Rush table {table}"
    aria-pressed={is_rushed}
    data-tip={if is_rushed { "Press again to call off the rush" } else { explain(@effect) }}
    on.click={shift.call(:rush(if is_rushed { none } else { table }))}
  >
    <b>
      if is_rushed { "Rushed" } else { "Rush" }
    </b>
    if @effect.saved > 0 { " −{@effect.saved} min" }
  </button>
}

fn explain(effect: RushEffect) -> Text {
  gain = if effect.saved > 0 { "Finishes {effect.saved} min sooner" } else { "Finishes no sooner" }
  if effect.cost == 0 { return "{gain}, and delays nobody" }
  "{gain}, and costs other tables {effect.cost} min in all"
}

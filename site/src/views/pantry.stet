// The portions that remain of each dish, and the buttons that declare one sold out.
import ../rules/menu { Dish }
import ../shift
import ./food { Plated }

pub view Pantry() {
  <section class="panel pantry" aria-label="Portions">
    <header><h2>"Portions"</h2><span>"Each dish started takes one"</span></header>
    <ul>
      for dish in Dish.all { <Shelf dish={dish}/> }
    </ul>
  </section>
}

view Shelf(dish: Dish) {
  live portions = shift.service.kitchen.portions(dish)
  live on_order = shift.service.kitchen.waiting(dish).size
  live is_sold_out = shift.service.kitchen.sold_out.has(dish)

  <li class="dish-{dish.name}" class.off={@is_sold_out or @portions == 0}>
    <svg viewBox="-28 -28 56 56" aria-hidden="true"><Plated dish={dish}/></svg>
    <div class="dish">
      <b>{dish.label}</b>
      <small>
        for step in dish.steps() key step.from {
          <span class="step tone-{step.station.name}">
            "{step.station.name} {step.to - step.from} "
          </span>
        }
      </small>
    </div>
    <div class="count"><b>"{@portions} left"</b>" " <small>"{@on_order} on order"</small></div>
    <button
      class="small"
      aria-label="{dish.label} sold out"
      aria-pressed={@is_sold_out}
      data-tip={if @is_sold_out { "Offer it again" } else { warning(@on_order) }}
      disabled={@portions == 0}
      on.click={shift.call(if @is_sold_out { :put_back(dish) } else { :sell_out(dish) })}
    >
      if @portions == 0 { "Gone" } else if @is_sold_out { "Put back" } else { "Sell out" }
    </button>
  </li>
}

fn warning(on_order: Int) -> Text {
  if on_order == 0 { return "Take it off the menu" }
  "Take it off the menu. {on_order.with_noun("guest", "guests")} will have to choose again"
}

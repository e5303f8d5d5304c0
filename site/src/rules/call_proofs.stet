// What's proved of pressing a button, beyond the claims on `answer` itself.
part of service

// What a Rush button says it spoils and saves is exactly what pressing it does to the marks.
pub proof fn a_rush_does_what_it_says(service: Service, table: Int) {
  claim if service.rush_effect(table) returns effect
      and after_call(service, :rush(service.rushed_by_pressing(table))) returns after {
    after.kitchen.plates == service.kitchen.plates and every plate in service.kitchen.plates {
      if service.mark(plate) returns was and after.mark(plate) returns now {
        effect.spoiled.has(plate) == (was is none and now is not none)
          and effect.rescued.has(plate) == (was is not none and now is none)
      }
    }
  }
}

// The times that a Hold button gives are its table's mains', just before and after it's pressed.
pub proof fn a_hold_does_what_it_says(service: Service, table: Int, is_held: Bool) {
  claim if service.hold_effect(table, is_held) returns effect
      and after_call(service, :hold(table, is_held)) returns after {
    service.plan.forecast(table, :mains)?.out_at == effect.from
      and after.plan.forecast(table, :mains)?.out_at == effect.to
  }
}

// However it's pressed, a double press of Fire takes at most one portion, and only of that dish.
pub proof fn a_double_press_cooks_once(service: Service, id: Int, dish: Dish) {
  claim if after_call(service, :fire(id)) returns once
      and after_call(once, :fire(id)) returns twice {
    used = service.kitchen.portions(dish) - twice.kitchen.portions(dish)
    twice.kitchen.plates == once.kitchen.plates
      and 0 <= used <= (if service.kitchen.plates.get(id)?.dish == dish { 1 } else { 0 })
  }
}

// Only the claims use this.
fn after_call(service: Service, call: Call) -> Service {
  var after = copy service
  after.answer(call)
  after
}

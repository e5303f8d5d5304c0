// The part of a service that puts plates on order: first choices, remakes and substitutes.
part of service

// How far into its cooking an unlucky dish is dropped.
const fumble_minutes = 4

fn Service.take_orders(edit self) {
  for party in @parties.filter(party => party.arrives_at == @now()) {
    @tickets.push(Ticket { table: party.table, arrived_at: @now() })
    @note(party.table, :arrived(party.guests.size))
    for number, guest in party.guests {
      seat = Seat { table: party.table, number }
      if guest.starter is some(starter) { @order(seat, starter, :ordered) }
      @order(seat, guest.main, :ordered)
    }
  }
}

// Orders the dish that a guest wants, or else the one of that course that there's most of. If it's
// in place of a plate that was lost, `replaces` is that plate's id.
fn Service.order(edit self, seat: Seat, wanted: Dish, origin: Origin, replaces: Int? = none) {
  if @kitchen.spare_portions(wanted) > 0 { return @add_plate(seat, wanted, origin) }

  others = wanted.course.dishes().filter(dish => @kitchen.spare_portions(dish) > 0)
  match others.max_by(dish => @kitchen.spare_portions(dish)) {
    none => {
      @note(seat.table, :went_without(wanted))
      if replaces is some(id) and not @kitchen.write_off(id) {
        panic("plate {id} can't be written off")
      }
    }
    some(instead) if origin == :ordered => {
      @note(seat.table, :missed(wanted, instead))
      @add_plate(seat, instead, :ordered)
    }
    some(instead) => {
      @note(seat.table, :swapped(wanted, instead))
      @add_plate(seat, instead, :swap)
    }
  }
}

fn Service.add_plate(edit self, seat: Seat, dish: Dish, origin: Origin) {
  if not @kitchen.order(seat, dish, origin) { panic("a starter was ordered after the mains") }
}

fn Service.remake(edit self, plate: Plate, fate: Fate, why: Happening) {
  @end(plate.id, fate)
  @note(plate.seat.table, why)
  @order(plate.seat, plate.dish, :remake, replaces: plate.id)
}

// Remakes whatever is dropped or comes back this minute. Bad luck only strikes a guest's first
// main, but any plate that was served cold comes back.
fn Service.suffer_mishaps(edit self) {
  now = @now()
  for plate in @kitchen.plates.filter(plate => plate.end is none) {
    if plate.started_at == now - fumble_minutes and @luck(plate) == :dropped {
      @remake(plate, :binned, :dropped(plate.dish))
    } else if plate.served_at == now - tasting_minutes {
      if heat.warmth(heat.minutes_waited(plate, now)) == :cold {
        @remake(plate, :sent_back, :came_back_cold(plate.dish))
      } else if @luck(plate) == :sent_back {
        @remake(plate, :sent_back, :came_back_wrong(plate.dish))
      }
    }
  }
}

fn Service.luck(self, plate: Plate) -> Luck {
  if plate.origin != :ordered or plate.dish.course != :mains { return :fine }
  @party(plate.seat.table).guests[plate.seat.number].luck
}

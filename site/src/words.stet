// The words that several parts of the page share, so that they all write a thing the same way.
import ./rules/hindsight { TimedCall }
import ./rules/menu { Dish }
import ./rules/party { Kind }
import ./rules/plate { Plate }
import ./rules/sitting { Sitting }

const opening_hour = 7

pub fn clock(minute: Int) -> Text {
  "{(opening_hour - 1 + minute / 60) % 12 + 1}:{(minute % 60).zero_pad(2)}"
}

test clock {
  0   => "7:00"
  65  => "8:05"
  300 => "12:00"
  360 => "1:00"
}

// Names a dish within a sentence.
pub fn name_dish(dish: Dish) -> Text { dish.label.lower_ascii() }

// Names a plate within a sentence, as in "table 5's risotto".
pub fn name_plate(plate: Plate) -> Text { "table {plate.seat.table}'s {name_dish(plate.dish)}" }

// Names the rush that a call ends, as in "table 5's rush".
pub fn name_rush(ending: TimedCall, played: Sitting) -> Text {
  table = hindsight.rushed_before(played, ending.position) else return "the rush"
  "table {table}'s rush"
}

// Tells one plate's button from another's, as in "Risotto, table 5 seat 1".
pub fn plate_label(plate: Plate) -> Text {
  "{plate.dish.label}, table {plate.seat.table} seat {plate.seat.number + 1}"
}

pub table kind_label(kind: Kind) -> Str {
  :regular => ""
  :hurried => "In a hurry"
  :critic  => "Critic"
  :slow    => "Slow eaters"
}

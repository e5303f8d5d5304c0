// Puts what happens to a table into words.
import ./rules/incident { Incident }
import ./rules/menu { Dish }

pub fn is_bad(incident: Incident) -> Bool {
  incident.what is not (:arrived(_) | :served(_) | :split(_) | :fired(_) | :refired(_))
}

pub fn describe(incident: Incident) -> Text {
  table = "Table {incident.table}"
  match incident.what {
    :arrived(guests) => "{table} ordered for {guests}."
    :served(course) => "{table}'s {course.name} are away."
    :split(course) => "{table} got some of its {course.name} ahead."
    :fired(dish) => "{table}'s {named(dish)} was fired."
    :dropped(dish) => "{table}'s {named(dish)} hit the floor."
    :refired(dish) => "{table}'s {named(dish)} went in the bin."
    :came_back_cold(dish) => "{table} sent back cold {named(dish)}."
    :came_back_wrong(dish) => "{table} sent back overcooked {named(dish)}."
    :missed(wanted, instead) => "{table} wanted {named(wanted)}, and took {named(instead)}."
    :swapped(wanted, instead) => "{table} had to swap {named(wanted)} for {named(instead)}."
    :went_without(dish) => "{table} got nothing in place of {named(dish)}."
  }
}

pub fn named(dish: Dish) -> Text { dish.label.lower_ascii() }

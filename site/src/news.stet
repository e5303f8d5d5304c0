// Puts what happens to a table into words.
import ./rules/incident { Incident }
import ./words { name_dish }

pub fn is_bad(incident: Incident) -> Bool {
  incident.what is not (:arrived(_) | :served(_) | :split(_) | :fired(_) | :binned_from_pass(_))
}

pub fn describe(incident: Incident) -> Text {
  table = "Table {incident.table}"
  match incident.what {
    :arrived(guests) => "{table} ordered for {guests}."
    :served(course) => "{table}'s {course.name} are away."
    :split(course) => "{table} got some of its {course.name} ahead."
    :fired(dish) => "{table}'s {name_dish(dish)} was fired."
    :dropped(dish) => "{table}'s {name_dish(dish)} hit the floor."
    :binned_from_pass(dish) => "{table}'s {name_dish(dish)} went in the bin."
    :came_back_cold(dish) => "{table} sent back cold {name_dish(dish)}."
    :came_back_wrong(dish) => "{table} sent back overcooked {name_dish(dish)}."
    :missed(wanted, instead) => "{table} wanted {name_dish(wanted)}, and took {name_dish(instead)}."
    :swapped(wanted, instead) => "{table} had to swap {name_dish(wanted)} for {name_dish(instead)}."
    :went_without(dish) => "{table} got nothing in place of {name_dish(dish)}."
  }
}

// What the restaurant serves, and how each dish is cooked. All times are in whole minutes.

pub table Station | label: Str {
  grill           | "Grill"
  fryer           | "Fryer"
  stove           | "Stove"
}

pub table Course | label: Str {
  starters       | "Starters"
  mains          | "Mains"
}

// A step takes up one place at its station. It runs from minute `from` up to minute `to`, counted
// from when the dish is started.
pub data Step { station: Station, from: Int, to: Int }

// A dish has one step, or two that follow each other with no gap.
pub table Dish | label: Str | course: Course | first: Station | first_minutes: u8 | last: Station
    | minutes: u8 {
  soup     | "Onion soup"    | :starters | :stove | 3  | :grill | 5
  calamari | "Calamari"      | :starters | :fryer | 3  | :fryer | 3
  prawns   | "Garlic prawns" | :starters | :grill | 2  | :stove | 4
  steak    | "Steak frites"  | :mains    | :grill | 9  | :fryer | 12
  burger   | "Burger"        | :mains    | :grill | 7  | :grill | 7
  salmon   | "Salmon"        | :mains    | :grill | 4  | :stove | 8
  fish     | "Fish & chips"  | :mains    | :fryer | 6  | :fryer | 6
  risotto  | "Risotto"       | :mains    | :stove | 10 | :stove | 10
}

pub fn Dish.steps(self) -> List<Step> {
  first = Step { station: @first, from: 0, to: @first_minutes }
  if @first_minutes == @minutes { return [first] }
  [first, Step { station: @last, from: @first_minutes, to: @minutes }]
}

// Returns where the dish is after it has cooked for `elapsed` minutes.
pub fn Dish.station_after(self, elapsed: Int) -> Station? {
  claim every step in @steps() {
    if step.from <= elapsed < step.to { result == step.station }
  }

  claim (result is none) == not (0 <= elapsed < @minutes)

  if elapsed < 0 or elapsed >= @minutes { return none }
  if elapsed < @first_minutes { @first } else { @last }
}

pub fn Course.dishes(self) -> List<Dish> { Dish.all.filter(dish => dish.course == self) }

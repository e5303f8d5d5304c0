// The guests at one table, and what they'll order.
import ./menu { Dish }

// What's going to happen to a guest's first main course.
pub type Luck = fine | dropped | sent_back

pub data Guest { starter: Dish? = none, main: Dish, luck: Luck = :fine }

pub data Party { key table: Int, arrives_at: Int, guests: List<Guest> }

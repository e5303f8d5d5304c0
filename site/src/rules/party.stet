// The guests at one table, and what they'll order.
import ./menu { Dish }

// What's going to happen to a guest's first main course.
pub type Luck = fine | dropped | sent_back

pub data Guest { starter: Dish? = none, main: Dish, luck: Luck = :fine }

// A hurried table minds lateness more than others do, and a critic minds everything more. Slow
// eaters take longer over their starters than the planner expects.
pub type Kind = regular | hurried | critic | slow

// How much longer slow eaters take.
pub const lingering_minutes = 3

pub data Party { key table: Int, arrives_at: Int, guests: List<Guest>, kind: Kind = :regular }

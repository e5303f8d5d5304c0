// The guests at one table, and what they'll order.
import ./menu { Dish }

pub data Guest { starter: Dish? = none, main: Dish }

pub data Party { key table: Int, arrives_at: Int, guests: List<Guest> }

// The evenings that there are to practice on, and how their guests are made up from a seed.
import random { Rng }
import ./kitchen { Kitchen, Room }
import ./menu { Course, Dish }
import ./party { Guest, Kind, Luck, Party }
import ./service { Service }

// `gap` is the usual number of minutes between two tickets. Each seed was picked for an evening on
// which good calls do much better than leaving the kitchen alone.
pub table Evening | title: Str     | tables: Int | gap: Int | seed: Int {
  early           | "Early doors"  | 6           | 5        | 7
  friday          | "Friday rush"  | 14          | 4        | 12
  short_grill     | "Half a grill" | 10          | 5        | 7
}

pub table room(evening: Evening) -> Room {
  :early or :friday => Room { grill: 4, fryer: 3, stove: 3 }
  :short_grill      => Room { grill: 2, fryer: 3, stove: 3 }
}

// Each guest or party draws from these, so repeating an item makes it likelier.
const party_sizes = [2, 2, 3, 3, 4]
const kinds: List<Kind> = [:regular, :regular, :regular, :hurried, :slow]

const mains: List<Dish> = [
  :steak, :steak, :steak, :burger, :burger, :salmon, :salmon, :fish, :fish, :risotto, :risotto,
]

const chance_of_starter = 0.45
const chance_of_mishap = 0.07
const spare_portions = 3

pub fn Evening.open(self, seed: Int) -> Service {
  parties = @guest_list(seed)
  Service(Kitchen(room(self), stock_for(parties)), parties)
}

fn Evening.guest_list(self, seed: Int) -> List<Party> {
  var rng = random.new(seed), parties: List<Party> = [first_party()], arrives_at = 0
  for table in 2..=@tables {
    var guests = List<Guest>()
    for _ in 0..draw(edit rng, party_sizes) { guests.push(new_guest(edit rng)) }

    // The critic comes when the kitchen is at its busiest.
    kind = if table == @tables * 2 / 3 { Kind.critic } else { draw(edit rng, kinds) }
    parties.push(Party { table, arrives_at, guests, kind })
    arrives_at += @gap - 2 + rng.below(5)
  }

  parties
}

// Every evening opens with three mains of different lengths, which show the backward timing at
// once.
fn first_party() -> Party {
  guests = [Dish.steak, :salmon, :fish].map(main => Guest { main })
  Party { table: 1, arrives_at: 0, guests }
}

fn new_guest(edit rng: Rng) -> Guest {
  var guest = Guest { main: draw(edit rng, mains) }
  if rng.chance(chance_of_starter) { guest.starter = draw(edit rng, Course.starters.dishes()) }
  if rng.chance(chance_of_mishap) { guest.luck = draw(edit rng, [Luck.dropped, :sent_back]) }
  guest
}

fn draw<T: Copy>(edit rng: Rng, items: [T]) -> T { items[rng.below(items.size)] }

// There's enough for every first choice, and a few remakes of each dish.
fn stock_for(parties: [Party]) -> Map<Dish, u8> {
  guests = parties.flat_map(party => party.guests)
  Map.of(Dish.all, dish => {
    wanted = guests.count(guest => guest.main == dish or guest.starter == dish)
    (dish, u8(wanted + spare_portions))
  })
}

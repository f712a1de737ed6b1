// The twenty houses, and who takes their beat from whom.
import random { Rng }

pub const doors = 10  // on each side of the road
pub const house_count = 20

// How many doors away a house can still see another, on either side of the road.
pub const reach = 2

// Even houses are on the north side, and each faces the odd one after it.
pub type House = Int where 0 <= it < house_count

pub fn door_of(house: House) -> Int { house / 2 }
pub fn side_of(house: House) -> Int { house % 2 }
pub fn house_at(door: Int, side: Int) -> House { door * 2 + side }

// The number on the door, which is what the player sees.
pub fn number_of(house: House) -> Int { house + 1 }

fn is_nearby(house: House, other: House) -> Bool {
  (door_of(house) - door_of(other)).abs() <= reach
}

// A house's depth is how many times the beat is handed on before it gets there.
pub type Street {
  pub readonly leaders: [House?; house_count],
  depths: [Size; house_count],
  timekeeper: House,
}
  // One house keeps its own beat, and all the others follow.
  claim every house in 0..house_count { (@leaders[house] is none) == (house == @timekeeper) }
  // A leader is at most two doors away.
  claim every house in 0..house_count {
    if @leaders[house] is some(leader) { -2 <= house / 2 - leader / 2 <= 2 }
  }
  claim every house in 0..house_count {
    if @leaders[house] is some(leader) { @depths[leader] < @depths[house] }
  }

// Grows the street outward from the timekeeper. A house can only follow one that already has the
// beat, which is why there's never a circle.
pub fn Street.new(edit rng: Rng) -> Street {
  timekeeper: House = rng.below(house_count)
  var leaders: [House?; house_count] = [none; house_count]
  var depths: [Size; house_count] = [0; house_count]
  var has_beat = [false; house_count]
  has_beat[timekeeper] = true

  while has_beat.has(false) {
    invariant has_beat[timekeeper]
    invariant every house in 0..house_count {
      (leaders[house] is not none) == (has_beat[house] and house != timekeeper)
    }

    invariant every house in 0..house_count {
      if leaders[house] is some(leader) {
        has_beat[leader] and is_nearby(house, leader) and depths[leader] < depths[house]
      }
    }

    house: House = rng.below(house_count)
    leader: House = rng.below(house_count)
    if has_beat[leader] and not has_beat[house] and is_nearby(house, leader) {
      leaders[house] = leader
      depths[house] = depths[leader] + 1
      has_beat[house] = true
    }
  }

  Street { leaders, depths, timekeeper }
}

// Whether the beat reaches `house` from `origin`, however many houses are between them.
pub fn Street.follows(self, house: House, origin: House) -> Bool {
  claim result == (@leaders[house] is some(next) and @is_downstream(next, origin))

  leader = @leaders[house] else return false
  leader == origin or @follows(leader, origin)
}

pub fn Street.follower_count(self, origin: House) -> Size {
  claim result == @count_downstream(origin)

  proof following_never_forms_a_circle(self, origin)
  var count: Size = 0
  for house in 0..house_count {
    if @follows(house, origin) { count += 1 }
  }

  count
}

// Whether `house` is `origin` or one of its followers.
pub spec fn Street.is_downstream(self, house: House, origin: House) -> Bool {
  decreases @depths[house]

  house == origin or (@leaders[house] is some(leader) and @is_downstream(leader, origin))
}

// How many other houses an error at `origin` can reach.
pub spec fn Street.count_downstream(self, origin: House) -> Int {
  range_list(0, house_count).count(house => house != origin and @is_downstream(house, origin))
}

// **No circle.** Going from leader to leader never comes back to the house that it started from.
pub proof fn following_never_forms_a_circle(street: Street, house: House) {
  claim if street.leaders[house] is some(leader) { not street.is_downstream(leader, house) }

  if street.leaders[house] is some(leader) { followers_are_deeper(street, leader, house) }
}

proof fn followers_are_deeper(street: Street, house: House, origin: House) {
  claim if street.is_downstream(house, origin) { street.depths[origin] <= street.depths[house] }
  decreases street.depths[house]

  if street.leaders[house] is some(leader) { followers_are_deeper(street, leader, origin) }
}

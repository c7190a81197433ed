// Angles around the trunk, and going on around past north.

// Angles are exact decimals, so the rules that compare them have no rounding errors.
pub type Degrees = Decimal(6)

pub const full_turn: Degrees = 360

// An angle clockwise from north.
pub type Bearing = Degrees where 0 <= it < full_turn

// How far it is from one bearing to another, going clockwise.
pub fn clockwise(from: Bearing, to: Bearing) -> Bearing {
  if from <= to { to - from } else { to + full_turn - from }
}

// The bearing that's this much further clockwise.
pub fn clockwise_from(from: Bearing, angle: Degrees) -> Bearing { (from + angle) % full_turn }

// An item of a list that goes all the way around. The index may be past either end.
pub fn item_around<T>(ring: [T], index: Int) -> read T { ring[index.floor_mod(ring.size)] }

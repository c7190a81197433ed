// A reading is what the arborist found at one angle around the trunk.
import ./compass { Bearing }

// Lengths are exact decimals, so the rules that compare them have no rounding errors.
pub type Length = Decimal(6)

// No trunk comes near this radius in any unit from millimeters up.
const max_radius: Length = 1_000_000

pub type Distance = Length where 0 < it <= max_radius

// A length that the arborist asks to have taken off the measurements.
pub type Allowance = Length where 0 <= it <= max_radius

pub data Drilling { radius: Distance, thickness: Distance } where thickness <= radius

pub fn Drilling.reaches_center(self) -> Bool { @thickness == @radius }

pub type Finding = sound(Drilling) | wound(radius: Distance?)

pub data Reading { line: Int, bearing: Bearing, finding: Finding }

// Other modules' claims are worded with these two, so a slip here would change them too.
pub fn Reading.is_wound(self) -> Bool {
  claim result == (@finding is not :sound(_))

  @finding is :wound(_)
}

pub fn Reading.radius(self) -> Distance? {
  claim if @finding is :sound(drilling) { result == drilling.radius }
  claim if @finding is :wound(radius) { result == radius }

  match @finding {
    :sound(drilling) => drilling.radius
    :wound(radius) => radius
  }
}

// A wound has a thickness of 0, as it may in a file.
pub fn Reading.thickness(self) -> Length {
  if @finding is :sound(drilling) { drilling.thickness } else { 0 }
}

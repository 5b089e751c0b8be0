// Exact lengths, and where the flat sheet's paper goes when the card is folded.
//
// On the flat sheet, `x` runs right from the center line, and `y` runs down from the spine, so the
// wall is where y is negative and the floor is where it's positive. In the open card, `x` is the
// same, `out` is the distance from the wall, and `up` is the distance from the floor.

// Millimeters. A scene gives two places, so the third keeps half of any width exact.
pub type Mm = Decimal(3)

// A length as people write it, such as 12 or 12.5.
pub fn show(length: Mm) -> Text { length.text().without_trailing_zeros() }

// This rounds down, so paper that's just under the limit can't pass.
pub fn diagonal(width: Mm, height: Mm) -> Mm {
  Mm.units((width.units * width.units + height.units * height.units).isqrt())
}

pub spec fn is_in_circle(x: Int, y: Int, radius: Int) -> Bool {
  radius >= 0 and x * x + y * y <= radius * radius
}

// How far (x, y) is inside a circle around (0, 0), rounded down. It's negative outside.
pub fn inside_circle(x: Mm, y: Mm, radius: Mm) -> Mm {
  claim every margin: Mm {
    (result >= margin) == is_in_circle(x.units, y.units, radius.units - margin.units)
  }

  rounded_down = diagonal(x, y)
  is_exact = rounded_down.units.pow(2) == x.units.pow(2) + y.units.pow(2)
  from_center = if is_exact { rounded_down } else { rounded_down + 0.001 }
  radius - from_center
}

pub spec fn ascends(positions: [Mm]) -> Bool {
  every j in 0..positions.size {
    every i in 0..j { positions[i] < positions[j] }
  }
}

// Sorts positions, and drops the repeats.
pub fn in_order(positions: [Mm]) -> List<Mm> {
  claim ascends(result)
  claim every position: Mm { result.has(position) == positions.has(position) }

  var ordered = positions.sorted()
  ordered.dedup()
  ordered
}

// A point of the open card, seen from the side.
pub data Spot { out: Mm, up: Mm }

// Every piece of the open card is parallel to the wall, at some depth, or to the floor, at some
// height.
pub type Plane = upright(depth: Mm) | level(height: Mm)

pub const wall: Plane = :upright(0)
pub const floor: Plane = :level(0)

// Where the sheet's paper at `y` stands, if it's part of this plane. Paper doesn't stretch, so
// going down the sheet means going just as far down or out in the open card.
pub fn Plane.spot(self, y: Mm) -> Spot {
  claim result.out - result.up == y

  match self {
    :upright(depth) => Spot { out: depth, up: depth - y }
    :level(height) => Spot { out: height + y, up: height }
  }
}

// Whether the planes meet at a right angle, and agree on where the sheet's paper at `y` stands.
pub spec fn meet_at(upper: Plane, lower: Plane, y: Mm) -> Bool {
  match (upper, lower) {
    (:upright(depth), :level(height)) | (:level(height), :upright(depth)) => y == depth - height
    else => false
  }
}

// Whether a fold at `y` leads from this plane into the one below it on the sheet.
pub fn Plane.folds_into(self, lower: Plane, y: Mm) -> Bool {
  claim result == meet_at(self, lower, y)

  match (self, lower) {
    (:upright(depth), :level(height)) | (:level(height), :upright(depth)) =>
      depth.checked_sub(height) == y
    else => false
  }
}

expect show(12.5) == "12.5" and show(100) == "100" and show(0) == "0" and show(-0.125) == "-0.125"
expect Plane.upright(30).spot(-10) == Spot { out: 30, up: 40 }
expect Plane.level(40).spot(-10) == Spot { out: 30, up: 40 }

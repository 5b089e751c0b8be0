// A card seen from the side, as stiff panels on free hinges. What can move is found by solving the
// equations of a small motion, with none of the program's rules.
import random { Rng }
import ./geometry { Mm, Plane, floor, wall }
import ./panels { Hinge }

// The first two panels are the wall and the floor.
pub data Linkage { planes: List<Plane>, hinges: List<Hinge> }

// There are few planes to choose from, so that hinges often share a line.
pub fn Linkage.random(raised: Int, edit rng: Rng) -> Linkage {
  var planes: List<Plane> = [wall, floor], hinges = List<Hinge>()
  for _ in 0..raised {
    offset = Mm.units(1 + rng.below(3))
    planes.push(if rng.below(2) == 0 { :upright(offset) } else { :level(offset) })
  }

  for upper, above in planes {
    for lower, below in planes {
      can_fold = above != floor and below != wall and (above is :level(_)) != (below is :level(_))
      if can_fold and rng.below(2) == 0 { hinges.push(Hinge { upper, lower }) }
    }
  }

  Linkage { planes, hinges }
}

// Each panel has three unknowns: how fast it moves out, moves up and turns.
const outward = 0
const upward = 1
const turning = 2

// The factors of a sum that's 0, from a panel, an unknown and a factor for each of its terms.
fn Linkage.equation(self, terms: [(Int, Int, Int)]) -> List<Int> {
  var factors = List.filled(@planes.size * 3, 0)
  for (panel, unknown, factor) in terms { factors[panel * 3 + unknown] = factor }
  factors
}

pub fn Linkage.stays_in_plane(self, panel: Int) -> Bool {
  var known = Equations {}
  for held in [0, 1] {
    for unknown in [outward, upward, turning] { known.add(@equation([(held, unknown, 1)])) }
  }

  // Both panels have to move their hinge in the same way.
  for Hinge { upper, lower } in @hinges {
    (out, up) = match (@planes[upper], @planes[lower]) {
      (:upright(depth), :level(height)) | (:level(height), :upright(depth)) => (depth, height)
      else => panic("a hinge is a right angle")
    }

    for (way, arm) in [(outward, -up.units), (upward, out.units)] {
      known.add(@equation([
        (upper, way, 1),
        (upper, turning, arm),
        (lower, way, -1),
        (lower, turning, -arm),
      ]))
    }
  }

  away = if @planes[panel] is :upright(_) { outward } else { upward }
  [away, turning].all(unknown => known.imply(@equation([(panel, unknown, 1)])))
}

// No row has the unknown that an earlier row begins with.
type Equations { rows: List<List<Int>> = [] }

fn Equations.add(edit self, equation: [Int]) { @rows.push(@eliminate(equation)) }

fn Equations.imply(self, equation: [Int]) -> Bool {
  @eliminate(equation).all(factor => factor == 0)
}

fn Equations.eliminate(self, equation: [Int]) -> List<Int> {
  var rest = copy equation
  for row in @rows {
    first = row.find_where(factor => factor != 0) else continue
    scale = rest[first]
    var common = 0
    for i, factor in row {
      rest[i] = rest[i] * row[first] - factor * scale
      common = common.gcd(rest[i])
    }

    if common > 1 { rest = rest.map(factor => factor / common) }
  }

  rest
}

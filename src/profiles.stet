// The side view of one strip of the card: a staircase from the top of the wall to the front of the
// floor.
import ./geometry { Mm, Plane, floor, meet_at, wall }

// A block seen from the side. It fills the corner between the wall and the floor.
pub data Step { depth: Mm, height: Mm } where depth > 0 and height > 0

// A flat stretch of a strip, from y = start to y = end on the sheet.
pub data Face { plane: Plane, start: Mm, end: Mm }

// `half` is the distance from the spine to either end of the sheet.
pub type Profile { pub readonly half: Mm, pub readonly faces: List<Face> }
  claim @faces.size >= 2
  claim @faces[0].plane == wall and @faces[0].start == -@half
  claim @faces[@faces.size - 1].plane == floor and @faces[@faces.size - 1].end == @half
  claim every face in @faces { face.start < face.end and stays_inside(face, @half) }
  claim every i in 1..@faces.size { are_hinged(@faces[i - 1], @faces[i]) }

// Whether the faces meet at a right angle, at the same line on the sheet and in the open card.
spec fn are_hinged(upper: Face, lower: Face) -> Bool {
  upper.end == lower.start and meet_at(upper.plane, lower.plane, upper.end)
}

// Closing the card lays the wall on the floor, so a point ends up `out + up` from the spine.
pub spec fn stays_inside(face: Face, half: Mm) -> Bool {
  match face.plane {
    :upright(depth) => depth >= 0 and depth - face.end >= 0 and depth + (depth - face.start) <= half
    :level(height) =>
      height >= 0 and height + face.start >= 0 and (height + face.end) + height <= half
  }
}

// Whether some of the face is buried inside the block.
pub spec fn passes_through(face: Face, step: Step) -> Bool {
  match face.plane {
    :upright(depth) => depth < step.depth and depth - face.end < step.height
    :level(height) => height < step.height and height + face.start < step.depth
  }
}

// Whether all of the face lies on the block's front or top.
pub spec fn lies_on(face: Face, step: Step) -> Bool {
  match face.plane {
    :upright(depth) => depth == step.depth and depth - face.start <= step.height
    :level(height) => height == step.height and height + face.end <= step.depth
  }
}

// Merges blocks, by dropping each one that's inside another. The highest comes first.
fn staircase(steps: [Step]) -> List<Step> {
  claim every kept in result { steps.has(kept) }
  claim every step in steps {
    any kept in result { covers(kept, step) }
  }

  claim descends(result)

  var stairs = List<Step>()
  highest_first = steps.sorted_by(step => (-step.height, -step.depth))
  for at, step in highest_first {
    invariant every kept in stairs { highest_first[..at].has(kept) }

    // A step is only dropped if an earlier one, which is at least as high, is also as deep.
    invariant every done in highest_first[..at] {
      any kept in stairs { covers(kept, done) }
    }

    if step.depth > (stairs.last()?.depth else 0) { stairs.push(step) }
  }

  stairs
}

spec fn covers(outer: Step, inner: Step) -> Bool {
  outer.depth >= inner.depth and outer.height >= inner.height
}

spec fn descends(stairs: [Step]) -> Bool {
  every j in 0..stairs.size {
    every i in 0..j {
      stairs[i].depth < stairs[j].depth and stairs[i].height > stairs[j].height
    }
  }
}

// Drapes a strip of paper over these blocks.
pub fn Profile.over(steps: [Step], half: Mm) -> Profile {
  require half > 0
  require every step in steps { step.depth + step.height <= half }
  claim result.half == half

  // Every block is under the paper, and paper is only raised where there's a block.
  claim every face in result.faces {
    every step in steps { not passes_through(face, step) }
  }

  claim every face in result.faces {
    face.plane == wall or face.plane == floor or any step in steps { lies_on(face, step) }
  }

  var faces = List<Face>(), depth: Mm = 0, height = half
  for step in staircase(steps) {
    inward_fold = depth - step.height
    faces.push(Face { plane: :upright(depth), start: depth - height, end: inward_fold })
    faces.push(Face {
      plane: :level(step.height),
      start: inward_fold,
      end: step.depth - step.height,
    })

    depth = step.depth
    height = step.height
  }

  faces.push(Face { plane: :upright(depth), start: depth - height, end: depth })
  faces.push(Face { plane: floor, start: depth, end: half })
  Profile { half, faces }
}

// The plane that the paper just below `y` is folded into.
pub fn Profile.plane_at(self, y: Mm) -> Plane {
  require -@half <= y < @half
  claim every face in @faces {
    if face.start <= y < face.end { face.plane == result }
  }

  @faces[@faces.partition_point(face => face.end <= y)].plane
}

spec fn run(face: Face) -> Mm {
  if face.plane is :level(_) { face.end - face.start } else { 0 }
}

spec fn drop(face: Face) -> Mm {
  if face.plane is :upright(_) { face.end - face.start } else { 0 }
}

// Measured on the flat sheet, a strip's level faces add up to exactly the floor's length, and its
// upright faces to the wall's. So its far end stays on the edge of the floor at every angle, from
// upright to closed.
pub proof fn lengths_match(profile: Profile) {
  claim profile.faces.sum(run) == profile.half and profile.faces.sum(drop) == profile.half

  lengths_reach(profile, profile.faces.size - 1)
}

// The lengths of the faces as far as `last` lead to the spot where that face ends.
proof fn lengths_reach(profile: Profile, last: Size) {
  require last < profile.faces.size

  spec face = profile.faces[last]
  spec out = match face.plane {
    :upright(depth) => depth
    :level(height) => height + face.end
  }

  claim profile.faces[..last + 1].sum(run) == out
  claim profile.faces[..last + 1].sum(drop) == profile.half - (out - face.end)

  if last > 0 { lengths_reach(profile, last - 1) }
}

fn folds(steps: [Step]) -> List<Mm> { Profile.over(steps, 100).faces[1..].map(face => face.start) }

test "a strip with no blocks folds only at the spine" { expect folds([]) == [0] }

test "a block's top is as long as its depth, and its front as long as its height" {
  expect Profile.over([Step { depth: 30, height: 40 }], 100).faces == [
    Face { plane: wall, start: -100, end: -40 },
    Face { plane: :level(40), start: -40, end: -10 },
    Face { plane: :upright(30), start: -10, end: 30 },
    Face { plane: floor, start: 30, end: 100 },
  ]
}

test "blocks make a staircase in whatever order they come" {
  low = Step { depth: 30, height: 10 }
  high = Step { depth: 5, height: 50 }
  expect folds([low, high]) == [-50, -45, -5, 20, 30]
  expect folds([high, low]) == [-50, -45, -5, 20, 30]
}

test "a block that's inside another, or flush with it, adds no fold" {
  outer = Step { depth: 30, height: 40 }
  inner = Step { depth: each(10, 30), height: each(10, 40) }
  expect folds([inner, outer]) == [-40, -10, 30]
  expect folds([outer, inner]) == [-40, -10, 30]
}

test "the paper just below a fold belongs to the lower face" {
  profile = Profile.over([Step { depth: 30, height: 40 }], 100)
  expect profile.plane_at(-40.001) == wall
  expect profile.plane_at(-40) == :level(40)
  expect profile.plane_at(99.999) == floor
}

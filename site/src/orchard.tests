import shading { vec2 }

test "a tree can be picked bare, and ripens again as far as a full crop" {
  var orchard = Orchard()
  tree = orchard.plant(vec2(0, 0))
  for _ in 0..full_crop { expect orchard.pick(tree) }
  expect not orchard.pick(tree)

  for _ in 0..40 { orchard.step(0.5) }
  expect orchard.trees[tree].fruit == 4
  for _ in 0..1000 { orchard.step(0.5) }
  expect orchard.trees[tree].fruit == full_crop
}

test "a felled tree bears nothing, and is no longer the nearest" {
  var orchard = Orchard()
  (far, near) = (orchard.plant(vec2(9, 0)), orchard.plant(vec2(0, 4)))
  expect orchard.nearest(vec2(0, 0), 10) == near

  orchard.fell(near)
  for _ in 0..20 { orchard.step(0.5) }
  expect not orchard.pick(near)
  expect orchard.nearest(vec2(0, 0), 10) == far
  expect orchard.nearest(vec2(0, 0), 8) is none
}

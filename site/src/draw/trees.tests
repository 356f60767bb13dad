// A shader is plain code, so its finer points can be tested here without a GPU.

// How many points of a fine grid over a sourplum's crown are bright red.
fn redness(fruit: orchard.Crop) -> Int {
  figure = TreeFigure(Tree { at: vec2(0, 0), species: :sourplum, fruit, growth: 1 })
  var count = 0
  for x in -100..100 {
    for y in -140..-50 {
      if figure.color_at(vec2(F32(x), F32(y)) / 10, 0.1, 0).r > 0.9 { count += 1 }
    }
  }

  count
}

test "a tree shows fruit in proportion to its crop" {
  (bare, half, full) = (redness(0), redness(orchard.full_crop / 2), redness(orchard.full_crop))
  expect bare == 0 and full > 0
  expect (F32(half) / F32(full)).is_near(0.5, 0.05)
}

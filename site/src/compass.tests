import shading { vec2 }

test angle_between {
  10, 50  => 40
  350, 20 => 30
  0, 180  => 180
}

test "bearings run clockwise from east, on a map whose y runs down" {
  expect bearing_of(vec2(3, 0)) == 0
  expect bearing_of(vec2(0, 3)) == 90
  expect bearing_of(vec2(-3, 0)) == 180
  expect bearing_of(vec2(3, -3)) == 315
}

test "every bearing survives being turned into a vector and back" {
  for bearing in 0..360 { expect bearing_of(unit_vector(bearing)) == bearing }
}

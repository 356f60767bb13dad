import ../dice { Dice }

fn standing(rank: Size) -> Baboon {
  var dice = Dice(1)
  Baboon { ..Baboon(rank, vec2(0, 0), 0, edit dice), activity: :leading, faces_right: true }
}

// The color at a point that's measured from the figure's feet, in its own sizes.
fn color_of(baboon: Baboon, x: F32, y: F32) -> Rgba {
  figure = BaboonFigure(baboon, none, 0)
  figure.color_at(figure.feet + vec2(x, y) * figure.size, 0.01)
}

test "the muzzle points the way that a baboon faces" {
  (rightward, leftward) = (standing(1), Baboon { ..standing(1), faces_right: false })
  expect color_of(rightward, 1.14, -1.05).a == 1 and color_of(rightward, -1.14, -1.05).a < 1
  expect color_of(leftward, -1.14, -1.05).a == 1 and color_of(leftward, 1.14, -1.05).a < 1
}

test "a baboon that looks back has its muzzle over its shoulder" {
  (ahead, back) = (standing(1), Baboon { ..standing(1), is_looking_back: true })
  expect color_of(ahead, -0.02, -1.27).a < 1 and color_of(back, -0.02, -1.27).a == 1
  expect color_of(back, 1.14, -1.05).a == 0
}

test "only the alpha has a silver mane" {
  expect color_of(standing(0), 0.3, -0.9).b > 3 * color_of(standing(1), 0.3, -0.9).b
}

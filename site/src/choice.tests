fn pull(bearing: Bearing, supporters: Size) -> Pull {
  Pull { proposal: bearing, bearing, supporters }
}

test "similar proposals are split down the middle, however unequal their parties" {
  expect choose([pull(10, 9), pull(70, 1)], 90, 0) == :middle_course(40)
  expect choose([pull(30, 1), pull(340, 1)], 90, 0) == :middle_course(5)
  expect choose([pull(200, 1), pull(200, 4)], 20, 0) == :middle_course(200)
}

test "compromise holds at the set angle, and fails one degree beyond it" {
  expect choose([pull(0, 2), pull(90, 3)], 90, 0) == :middle_course(45)
  expect choose([pull(0, 2), pull(91, 3)], 90, 0) == :take_side([pull(91, 3)])
}

test "the larger of two opposite parties wins" {
  expect choose([pull(0, 3), pull(180, 2)], 160, each(0, faces - 1)) == :take_side([pull(0, 3)])
}

test "a tie between two is the toss of a coin" {
  pulls = [pull(60, 2), pull(300, 2)]
  for luck in 0..180 { expect choose(pulls, 90, luck) == :take_side([pull(300, 2)]) }
  for luck in 180..360 { expect choose(pulls, 90, luck) == :take_side([pull(60, 2)]) }
}

test "tied directions are equally likely, even if one has two trees in line" {
  pulls = [pull(0, 1), pull(0, 2), pull(120, 3), pull(240, 3)]
  choices = List.filled_by(faces, luck => choose(pulls, 90, luck))
  expect choices.count(choice => choice == :take_side([pull(0, 1), pull(0, 2)])) == 120
  expect choices.count(choice => choice == :take_side([pull(120, 3)])) == 120
  expect choices.count(choice => choice == :take_side([pull(240, 3)])) == 120
}

test "two small parties in one direction outweigh a larger one in the other" {
  pulls = [pull(100, 2), pull(0, 3), pull(120, 2)]
  expect choose(pulls, 90, 0) == :take_side([pull(100, 2), pull(120, 2)])
}

test "proposals on all sides have no middle, though each pair is within the angle" {
  pulls = [pull(0, 1), pull(120, 1), pull(240, 5)]
  expect choose(pulls, 160, 0) == :take_side([pull(120, 1), pull(240, 5)])
  expect choose(pulls, 160, faces - 1) == :take_side([pull(0, 1), pull(240, 5)])
}

import shading { vec2 }

fn newborn() -> Baboon {
  var dice = Dice(1)
  Baboon(0, vec2(0, 0), 0, edit dice)
}

test "a baboon walks to a place and stops there" {
  var baboon = newborn()
  for _ in 0..100 {
    baboon.walk_to(vec2(40, 10), 9, 0.1)
    baboon.step(0.1)
  }

  expect (baboon.at - vec2(40, 10)).length() < 0.1 and baboon.velocity.length() < 0.1
}

test "it remembers the last three trees that it learned, and demotes a bare one" {
  var baboon = newborn()
  for tree in [1, 2, 3, 2, 4] { baboon.learn(tree) }
  expect baboon.remembered == [4, 2, 3]

  baboon.think_less_of(4)
  baboon.think_less_of(9)
  expect baboon.remembered == [2, 3, 4]
}

test "it fancies only a tree that it remembers" (seed: u32) {
  var baboon = newborn(), dice = Dice(seed)
  expect baboon.fancy(edit dice) is none
  for tree in [5, 8] { baboon.learn(tree) }
  expect baboon.fancy(edit dice) is some(5 | 8)
}

test "when a tree that it has in mind is felled, it recalls the one that it last lost" {
  (a, b, c, d, e) = (1, 2, 3, 4, 5)
  var baboon = newborn()
  for tree in [a, b, c, d, e] { baboon.learn(tree) }
  expect baboon.remembered == [e, d, c]

  baboon.forget(d)
  expect baboon.remembered == [e, c, b]

  baboon.forget(a)
  baboon.forget(e)
  expect baboon.remembered == [c, b]
}

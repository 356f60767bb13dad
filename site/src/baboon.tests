import shading { vec2 }

fn newborn() -> Baboon {
  var dice = Dice(1)
  Baboon(0, vec2(0, 0), 0, edit dice)
}

test "a baboon walks to a place and stops there" {
  var baboon = newborn()
  for _ in 0..100 {
    baboon.walk_to(vec2(40, 10), 9, 0.1)
    baboon.step(0.1)
  }

  expect (baboon.at - vec2(40, 10)).length() < 0.1 and baboon.velocity.length() < 0.1
}

test "it remembers the last three trees that it learned, and demotes a bare one" {
  var baboon = newborn()
  for tree in [1, 2, 3, 2, 4] { baboon.learn(tree) }
  expect baboon.trees_in_mind() == [4, 2, 3]

  baboon.think_less_of(4)
  baboon.think_less_of(9)
  expect baboon.trees_in_mind() == [2, 3, 4]
}

test "it fancies only a tree that it remembers" (seed: u32) {
  var baboon = newborn(), dice = Dice(seed)
  expect baboon.fancy(edit dice) is none
  for tree in [5, 8] { baboon.learn(tree) }
  expect baboon.fancy(edit dice) is some(5 | 8)
}

test "when a tree that it has in mind is felled, it recalls the one that it last lost" {
  (a, b, c, d, e) = (1, 2, 3, 4, 5)
  var baboon = newborn()
  for tree in [a, b, c, d, e] { baboon.learn(tree) }
  expect baboon.trees_in_mind() == [e, d, c]

  baboon.forget(d)
  expect baboon.trees_in_mind() == [e, c, b]

  baboon.forget(a)
  baboon.forget(e)
  expect baboon.trees_in_mind() == [c, b]
}

type FewTrees = Int where 0 <= it < 8
type News = seen(FewTrees) | felled(FewTrees) | bare(FewTrees)

// A slow model of the rule, which keeps the lost trees apart, in the order that they were lost.
test "whatever it learns, loses or finds bare, it has the same trees in mind as a model" (
  history: List<News>,
) {
  var baboon = newborn(), in_mind = List<Size>(), lost = List<Size>()
  for news in history {
    match news {
      :seen(tree) => {
        baboon.learn(tree)
        lost.retain(other => other != tree)
        in_mind.retain(other => other != tree)
        in_mind.insert(0, tree)
        if in_mind.size == 4 { lost.push(in_mind.remove(3)) }
      }
      :felled(tree) => {
        baboon.forget(tree)
        lost.retain(other => other != tree)
        if in_mind.find(tree) is some(place) {
          _ = in_mind.remove(place)
          if lost.pop() is some(recalled) { in_mind.push(recalled) }
        }
      }
      :bare(tree) => {
        baboon.think_less_of(tree)
        if in_mind.find(tree) is some(place) { in_mind.push(in_mind.remove(place)) }
      }
    }

    expect baboon.trees_in_mind() == in_mind
  }
}

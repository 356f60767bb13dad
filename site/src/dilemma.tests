import shading { vec2 }
import ./trial { Trial, fig_or_waterberry }

fn Trial.dilemma(self) -> Dilemma? { dilemma_of(@troop, @orchard) }

test "from every point of the breaking curve, the trees are the set angle apart" (limit: Limit) {
  trial = fig_or_waterberry()
  dilemma = trial.dilemma() else panic("there should be a dilemma")
  for tenth in 1..10 {
    point = point_on_arc(dilemma.trees[0].at, dilemma.trees[1].at, limit, F32(tenth) / 10)
    expect point.x < 100
    (to_left, to_right) = (vec2(100, -40) - point, vec2(100, 40) - point)
    apart = to_left.cross(to_right).atan2(to_left.dot(to_right)).to_degrees()
    expect apart.is_near(F32(limit), 0.01)
  }
}

test "the lines of sight start at the first follower to get up, and end with the last decision" {
  var trial = fig_or_waterberry()
  while not trial.troop.baboons.any(baboon => baboon.activity == :compromising) { trial.step() }

  dilemma = trial.dilemma() else panic("there should be a dilemma")
  expect trial.troop.baboons.any(
    baboon => baboon.activity == :compromising and baboon.at == dilemma.at
  )
  expect dilemma.trees.map(tree => tree.species) == [:waterberry, :fig]

  while trial.events.size < 9 {
    expect trial.dilemma() is not none
    trial.step()
  }

  expect trial.dilemma() is none
}

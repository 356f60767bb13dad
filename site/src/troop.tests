import ./trial { Trial }

pub fn reverse_ranks(edit troop: Troop) {
  lowest = troop.baboons.size - 1
  for edit baboon in troop.baboons { baboon.rank = lowest - baboon.rank }
}

// Runs a troop through several musters with its hunger held steady, and returns the trees proposed.
fn proposed_by(hunger: F32, remembered: [Size]) -> Set<Size> {
  var trial = Trial([vec2(100, -40), vec2(100, 0), vec2(100, 40)], seed: 3)
  for edit baboon in trial.troop.baboons {
    for tree in remembered { baboon.learn(tree) }
  }

  var proposed = Set<Size>()
  for _ in 0..2000 {
    for edit baboon in trial.troop.baboons { baboon.hunger = hunger }
    trial.step()
    for proposal in trial.troop.council.proposals { proposed.add(proposal.tree) }
  }

  proposed
}

test "hungry baboons propose the trees that they remember, and no others" {
  expect proposed_by(1, [0, 2]) == Set.of([0, 2])
  expect proposed_by(1, []).size == 0
}

test "well fed baboons propose nothing" { expect proposed_by(0.4, [0, 2]).size == 0 }

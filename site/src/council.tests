fn tally(council: Council) -> List<Size> { council.proposals.map(proposal => proposal.supporters) }

// Members 0 and 1 have each proposed a tree, and member 2 backs the second.
fn debate() -> Council {
  var council = Council(5)
  expect council.propose(0, 70) and council.propose(1, 71) and council.back(2, 1)
  council
}

test "a proposer counts as its own first supporter" { expect tally(debate()) == [1, 2] }

test "nobody can be counted twice" {
  var council = debate()
  expect not council.back(2, 0) and not council.back(2, 1) and not council.propose(2, 72)
  expect tally(council) == [1, 2]
}

test "an animal from outside the troop can't be counted" {
  var council = debate()
  expect not council.back(5, 0) and not council.propose(5, 72)
}

test "a felling frees one whole party, and its proposal can't be backed again" {
  var council = debate()
  council.dissolve(1)
  expect tally(council) == [1, 0] and council.unfelled() == [0]
  expect not council.back(2, 1) and council.back(2, 0) and council.back(1, 0)
}

test "only a proposer who is alone may withdraw, and then it can join another party" {
  var council = debate()
  expect not council.withdraw(1)
  expect council.withdraw(0)
  expect not council.back(3, 0)
  expect council.back(0, 1)
  expect tally(council) == [0, 3]
}

// Each of these trees is tapped in turn.
pub fn line_up_of(taps: [Size], alpha: Size? = none, members: Size = 12) -> LineUp {
  var line_up = LineUp(members)
  for tree in taps { expect line_up.add(tree) is none }
  line_up.put_alpha(alpha)
  line_up
}

fn LineUp.counts(self) -> List<(Size, Size)> {
  @parties.map(party => (party.tree, party.supporters))
}

test "parties are listed as they were made, and the alpha begins undecided" {
  line_up = line_up_of([7, 3, 7, 3, 3, 3])
  expect line_up.counts() == [(7, 2), (3, 4)] and line_up.alpha is none
}

test "the alpha is one of its party's number, and is undecided once that party goes" {
  var line_up = line_up_of([7, 7, 3], alpha: 7)
  line_up.remove(7)
  expect line_up.counts() == [(7, 1), (3, 1)] and line_up.alpha == 7
  line_up.remove(7)
  expect line_up.counts() == [(3, 1)] and line_up.alpha is none

  line_up.put_alpha(7)
  expect line_up.add(7) is none and line_up.alpha is none
}

test "the alpha stays where it is when an earlier party goes" {
  var line_up = line_up_of([7, 7, 3], alpha: 3)
  line_up.drop(7)
  expect line_up == line_up_of([3], alpha: 3)
}

test "a fifth party is refused, and so is the last undecided member" {
  var line_up = line_up_of([0, 1, 2, 3], members: 6)
  expect line_up.add(4) == :fifth_party and line_up.add(3) is none
  expect line_up.add(3) == :last_undecided
  expect line_up == line_up_of([0, 1, 2, 3, 3], members: 6)
}

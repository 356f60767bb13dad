import ./lineup { line_up_of }
import ./trial { Trial, spot_at }

// A hungry troop of 12, in which everyone remembers the first three of five trees.
fn hungry_troop() -> (Troop, Orchard) {
  var Trial { troop, orchard, .. } = Trial(List.filled_by(5, place => spot_at(place * 30)))
  for edit baboon in troop.baboons { (baboon.hunger, baboon.known) = (1, [0, 1, 2]) }
  (troop, orchard)
}

type TreeNumber = Int where 1 <= it <= 4
type Taps = List<TreeNumber> where 1 <= it.size <= 11

test "any line-up sets out exactly, whoever the alpha is, and nobody else proposes" (
  taps: Taps,
  alpha: TreeNumber?,
  is_upside_down: Bool,
) {
  var (troop, orchard) = hungry_troop()
  if is_upside_down { reverse_ranks(edit troop) }
  line_up = line_up_of(taps.map(tree => Size(tree)), alpha: alpha.map(tree => Size(tree)))
  expect troop.stage(line_up)

  var events = List<Event>()
  while troop.phase is not :traveling { troop.step(edit orchard, 90, 0.1, edit events) }
  expect troop.council.proposals.map(proposal => (proposal.tree, proposal.supporters))
    == line_up.parties.map(party => (party.tree, party.supporters))
  expect troop.destination(if is_upside_down { 11 } else { 0 }) == line_up.alpha
  expect troop.baboons.count(baboon => baboon.activity == :leading) == taps.size
}

test "only those who don't have their tree in mind learn it, as their favorite" {
  var (troop, _) = hungry_troop()
  troop.baboons[4].known = [0, 1, 2, 4]
  expect troop.stage(line_up_of([2, 2, 4, 4]))
  memories = troop.baboons.map(baboon => baboon.known)
  expect memories[3] == [4, 0, 1, 2] and memories[4] == [4, 0, 1, 2]
  expect memories.count(known => known == [0, 1, 2]) == 10
}

test "a line-up waits for all of those whom it needs to be hungry, and for nobody else" {
  var (troop, _) = hungry_troop()
  for member in [0, 3, 11] { troop.baboons[member].hunger = peckish }
  expect troop.is_ready_for(line_up_of([1, 2]))
  expect troop.not_yet_hungry(line_up_of([1, 2], alpha: 2)) == 1
  expect troop.not_yet_hungry(line_up_of([1, 1, 2, 2], alpha: 2)) == 2
  expect not troop.is_ready_for(line_up_of([1, 2, 2]))
}

test "a troop that's held proposes nothing, however hungry it is" {
  var (troop, orchard) = hungry_troop()
  var events = List<Event>()
  for _ in 0..1000 {
    troop.step(edit orchard, 90, 0.1, edit events, is_held: true)
  }

  expect troop.phase is :resting and troop.council.proposals.is_empty()
}

import ./baboon { Activity }

const north = 0
const south = 1

// One troop at the origin. From the line between them, its two trees are 90° apart at x = 60.
data Trial { troop: Troop, orchard: Orchard, limit: Limit, events: List<Event> = [] }

// The first members speak for these trees, so the alpha speaks for the first.
fn trial_of(speakers: [Size], limit: Limit = 90) -> Trial {
  var orchard = Orchard(), troop = Troop(vec2(0, 0), 12, 7)
  for y in [-40, 40] { _ = orchard.plant(vec2(100, F32(y))) }
  for member, tree in speakers { troop.speak_for(member, tree) }
  troop.set_out()
  Trial { troop, orchard, limit }
}

fn Trial.run_until(edit self, is_done: fn(Troop) -> Bool) {
  for _ in 0..900 {
    if is_done(@troop) { return }
    @troop.step(edit @orchard, @limit, 0.1, edit @events)
  }

  panic("it didn't happen in a minute and a half")
}

fn Trial.run_until_alpha_is(edit self, activity: Activity) {
  @run_until(troop => troop.baboons[0].activity == activity)
}

fn Trial.final_tally(edit self) -> List<Size> {
  @run_until(
    troop => troop.baboons.all(
      baboon => baboon.activity is :feeding | :going_home
        or (baboon.activity == :resting and baboon.weighing.is_empty())
    )
  )
  @troop.council.proposals.map(proposal => proposal.supporters)
}

test "followers keep to the middle, and part just where the trees are the set angle apart" {
  (limit, fork_x) = each((60, 30.7), (90, 60.0), (130, 81.3))
  var trial = trial_of([north, north, south, south, south], limit: limit)
  expect trial.final_tally() == [2, 10]
  expect trial.events.size == 7
  for event in trial.events {
    expect event is :compromise_broke(at) and (at.x - F32(fork_x)).abs() < 2 and at.y.abs() < 5
  }
}

test "proposals that are opposed from the start get no compromise at all" {
  var trial = trial_of([north, north, north, south, south], limit: 20)
  expect trial.final_tally() == [10, 2] and trial.events.is_empty()
}

test "the alpha attracts nobody against two, turns back, and joins them" {
  var trial = trial_of([north, south, south])
  trial.run_until_alpha_is(:turning_back)
  turned_at = trial.troop.baboons[0].at
  expect turned_at.y < -5 and trial.troop.council.is_undecided(0)

  trial.run_until_alpha_is(:marching)
  expect trial.troop.baboons[0].at.length() < turned_at.length() - 5
  expect trial.final_tally() == [0, 12]
  expect trial.events.count(event => event is :turned_back) == 1
}

test "a proposer walks off toward its tree, and looks back" {
  var trial = trial_of([north, south])
  trial.run_until(troop => troop.baboons[0].is_looking_back)
  expect trial.troop.baboons[0].at.x > 8 and trial.troop.baboons[0].at.y < 0
}

test "an unopposed proposer is followed by everyone" {
  var trial = trial_of([south])
  expect trial.final_tally() == [12] and trial.events.is_empty()
}

test "when every animal has a proposal of its own, they all turn back" {
  var trial = trial_of([])
  trial.troop = Troop(vec2(0, 0), 2, 7)
  for member, tree in [north, south] { trial.troop.speak_for(member, tree) }
  trial.troop.set_out()
  expect trial.final_tally() == [0, 0] and trial.events == [:turned_back, :turned_back]
}

test "two proposals for the very same spot are settled on arrival" {
  var trial = trial_of([north, 2, 2])
  _ = trial.orchard.plant(vec2(100, -40))
  expect trial.final_tally() == [0, 12]
}

test "the troop comes home fed, and each animal has eaten one fruit" {
  var trial = trial_of([north, north, south, south, south])
  trial.run_until(troop => troop.phase is :resting)
  expect trial.troop.baboons.all(baboon => baboon.at.length() < 12 and baboon.hunger < 0.7)
  expect trial.orchard.trees.map(tree => orchard.full_crop - tree.fruit) == [2, 10]
  expect trial.troop.council.proposals.is_empty()
}

test "those who find a tree bare stay hungry, and think less of it" {
  var trial = trial_of([south])
  while trial.orchard.pick(south) {}
  for edit baboon in trial.troop.baboons { baboon.remembered = [south, north] }
  trial.run_until(troop => troop.phase is :resting)
  expect trial.troop.baboons.all(
    baboon => baboon.hunger == 1 and baboon.remembered == [north, south]
  )
}

test "among three proposals, the followers fork twice" {
  var trial = trial_of([north, north, 2, 2, 2, south, south])
  _ = trial.orchard.plant(vec2(125, -15))
  expect trial.final_tally() == [2, 8, 2]
  expect trial.events.size == 2 * 5
}

type Spots = List<(i8, i8)> where 1 <= it.size <= 6
type Speakers = List<u8> where it.size <= 12

test "wherever the trees are, the journey ends, and nobody goes on alone" (
  spots: Spots,
  speakers: Speakers,
  limit: Limit,
) {
  var trial = trial_of(speakers.map(tree => Size(2 + tree % spots.size)), limit: limit)
  for (x, y) in spots { _ = trial.orchard.plant(vec2(F32(x), F32(y))) }
  trial.run_until(troop => {
    for member, baboon in troop.baboons {
      if baboon.activity is :marching | :feeding {
        expect troop.council.proposals[vote_of(troop, member)].supporters > 1
      }

      if baboon.activity is :compromising | :turning_back {
        expect troop.council.is_undecided(member)
      }
    }

    troop.phase is :resting
  })
}

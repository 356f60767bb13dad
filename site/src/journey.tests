import ./baboon { Activity }
import ./compass { Bearing }
import ./trial { Trial, speakers_of, spot_at }

const north = 0
const south = 1

// From the line between them, these two trees are 90° apart at x = 60.
const two_trees: List<Vec2> = [vec2(100, -40), vec2(100, 40)]

fn Trial.run_until_alpha_is(edit self, activity: Activity) {
  @run_until(troop => troop.baboons[0].activity == activity)
}

fn Trial.tally(self) -> List<Size> {
  @troop.council.proposals.map(proposal => proposal.supporters)
}

fn Trial.final_tally(edit self) -> List<Size> {
  @run_until(
    troop => troop.baboons.all(
      baboon => baboon.activity is :feeding | :going_home
        or (baboon.activity == :resting and baboon.shortlist.is_empty())
    )
  )
  @tally()
}

test "followers keep to the middle, and part just where the trees are the set angle apart" {
  (limit, fork_x) = each((60, 30.7), (90, 60.0), (130, 81.3))
  var trial = Trial(two_trees, limit: limit).debating([north, north, south, south, south])
  expect trial.final_tally() == [2, 10]
  expect trial.events.size == 7
  for event in trial.events {
    expect event is :compromise_broke(at) and (at.x - F32(fork_x)).abs() < 2 and at.y.abs() < 5
  }
}

test "narrowing the angle ends a compromise at once, and widening it doesn't bring one back" {
  var trial = Trial(two_trees).debating([north, north, south, south, south])
  trial.run_until(troop => troop.baboons[5..].all(baboon => baboon.activity == :compromising))
  trial.troop.step(edit trial.orchard, 30, 0.1, edit trial.events)
  expect trial.events.size == 7

  trial.troop.step(edit trial.orchard, 160, 0.1, edit trial.events)
  expect trial.troop.baboons[5..].all(baboon => baboon.activity == :marching)
  expect trial.final_tally() == [2, 10]
}

test "proposals that are opposed from the start get no compromise at all" {
  var trial = Trial(two_trees, limit: 20).debating([north, north, north, south, south])
  expect trial.final_tally() == [10, 2] and trial.events.is_empty()
}

test "the alpha attracts nobody against two, turns back, and joins them" {
  var trial = Trial(two_trees).debating([north, south, south])
  trial.run_until_alpha_is(:turning_back)
  turned_at = trial.troop.baboons[0].at
  expect turned_at.y < -5 and trial.troop.council.is_undecided(0)

  trial.run_until_alpha_is(:marching)
  expect trial.troop.baboons[0].at.length() < turned_at.length() - 5

  // It last saw the others at the fork.
  expect (trial.troop.baboons[0].at - vec2(60, 0)).length() < 6
  expect trial.final_tally() == [0, 12]
  expect trial.events.count(event => event is :turned_back) == 1
}

test "a proposer walks off toward its tree, and looks back" {
  var trial = Trial(two_trees).debating([north, south])
  trial.run_until(troop => troop.baboons[0].is_looking_back)
  expect trial.troop.baboons[0].at.x > 8 and trial.troop.baboons[0].at.y < 0
}

test "an unopposed proposer is followed by everyone" {
  var trial = Trial(two_trees).debating([south])
  expect trial.final_tally() == [12] and trial.events.is_empty()
}

test "when every animal has a proposal of its own, they all turn back" {
  var trial = Trial(two_trees, members: 2).debating([north, south])
  expect trial.final_tally() == [0, 0] and trial.events == [:turned_back, :turned_back]
}

test "two proposals for the very same spot are settled on arrival" {
  var trial = Trial(two_trees + [vec2(100, -40)]).debating([north, 2, 2])
  expect trial.final_tally() == [0, 12]
}

test "the troop comes home fed, and each animal has eaten one fruit" {
  var trial = Trial(two_trees).debating([north, north, south, south, south])
  trial.run_until(troop => troop.phase is :resting)
  expect trial.troop.baboons.all(baboon => baboon.at.length() < 12 and baboon.hunger < 0.7)
  expect trial.fruit_eaten() == [2, 10]
  expect trial.troop.council.proposals.is_empty()
}

test "those who find a tree bare stay hungry, and think less of it" {
  var trial = Trial(two_trees).debating([south])
  while trial.orchard.pick(south) {}
  for edit baboon in trial.troop.baboons { baboon.known = [south, north] }
  trial.run_until(troop => troop.phase is :resting)
  expect trial.troop.baboons.all(
    baboon => baboon.hunger == 1 and baboon.trees_in_mind() == [north, south]
  )
}

test "among three proposals, the followers fork twice" {
  var trial = Trial(two_trees + [vec2(125, -15)]).debating([north, north, 2, 2, 2, south, south])
  expect trial.final_tally() == [2, 8, 2]
  expect trial.events.size == 2 * 5
}

test "a proposer who turns back far from home crosses the whole range to join the others" {
  far_trees = [vec2(-108, 111), vec2(108, -123), vec2(108, -126)]
  var trial = Trial(two_trees + far_trees, limit: 20).debating([3, 2, 2, 4])
  expect trial.final_tally() == [2, 10, 0]
  trial.run_until(troop => troop.phase is :resting, seconds: 30)
}

type Spots = List<(i8, i8)> where 1 <= it.size <= 6
type Speakers = List<u8> where it.size <= 12

// The two usual trees stand by, and the speakers choose among the others.
fn muster_on(spots: Spots, speakers: Speakers, limit: Limit) -> Trial {
  Trial(two_trees + spots.map(((x, y)) => vec2(F32(x), F32(y))), limit: limit)
    .proposing(speakers.map(tree => Size(2 + tree % spots.size)))
}

fn journey_on(spots: Spots, speakers: Speakers, limit: Limit) -> Trial {
  var trial = muster_on(spots, speakers, limit)
  trial.troop.set_out()
  trial
}

fn is_alone(troop: Troop, member: Size) -> Bool {
  vote = troop.council.votes[member]
  vote is not none and troop.council.votes.count(other => other == vote) == 1
}

fn Trial.fruit_eaten(self) -> List<Int> {
  @orchard.trees.map(tree => orchard.full_crop - tree.fruit)
}

test "wherever the trees are, the journey ends, and nobody marches or eats alone" (
  spots: Spots,
  speakers: Speakers,
  limit: Limit,
) {
  var trial = journey_on(spots, speakers, limit), proposals = trial.troop.council.proposals
  trial.run_until(troop => {
    for member, baboon in troop.baboons {
      if is_alone(troop, member) { expect baboon.activity is :leading | :hoping }
      if baboon.activity is :marching | :feeding {
        expect troop.council.proposals[vote_of(troop, member)].supporters > 1
      }

      if baboon.activity is :compromising | :turning_back {
        expect troop.council.is_undecided(member)
      }
    }

    if troop.phase is :traveling { proposals = troop.council.proposals }
    troop.phase is :resting
  }, seconds: 180)

  // Each proposer either ate with its whole party, or turned back and left its tree untouched.
  for proposal in proposals {
    expect proposal.supporters != 1 and trial.fruit_eaten()[proposal.tree] == proposal.supporters
  }

  expect trial.events.count(event => event is :turned_back)
    == proposals.count(proposal => proposal.supporters == 0)
}

type Turns = List<(u8, Limit)> where it.size <= 8

test "the journey ends however the viewer changes the angle along the way" (
  spots: Spots,
  speakers: Speakers,
  turns: Turns,
) {
  var trial = journey_on(spots, speakers, 90)
  for (steps, limit) in turns {
    trial.limit = limit
    for _ in 0..steps % 50 { trial.step() }
  }

  trial.run_until(troop => troop.phase is :resting, seconds: 180)
  expect trial.troop.baboons.all(baboon => baboon.at.length() < 12)
}

test "a lone proposer gives up within two seconds of losing its audience, and walks back" (
  spots: Spots,
  speakers: Speakers,
  limit: Limit,
) {
  var trial = journey_on(spots, speakers, limit)
  var steps_forsaken = List.filled(12, 0), last_step = trial.troop.baboons
  trial.run_until(troop => {
    for member, baboon in troop.baboons {
      is_forsaken = is_alone(troop, member)
        and not troop.baboons.any(other => other.shortlist.has(vote_of(troop, member)))
      steps_forsaken[member] = if is_forsaken { steps_forsaken[member] + 1 } else { 0 }
      expect steps_forsaken[member] <= 20

      // It has arrived once it's within two paces, and takes one more step before it decides.
      was = last_step[member]
      if was.activity == :turning_back and baboon.activity != :turning_back {
        expect (was.at - was.saw_troop_at).length() < 4
      }
    }

    last_step = troop.baboons
    troop.phase is :resting
  }, seconds: 180)
}

test "a lone proposer may lead all the way to a near tree, but turns back without eating" {
  near_tree = vec2(12, -3)
  var trial = Trial(two_trees + [near_tree]).debating([2, south, south])
  trial.troop.baboons[0].seat = Vec2.zero()
  trial.run_until_alpha_is(:hoping)
  expect (trial.troop.baboons[0].at - near_tree).length() < 3 and is_alone(trial.troop, 0)

  trial.run_until_alpha_is(:turning_back)
  expect trial.final_tally() == [0, 12]
  trial.run_until(troop => troop.phase is :resting)
  expect trial.fruit_eaten() == [0, 12, 0]
}

// ## Choosing among several directions

// Each party is given as its tree's bearing from the rock, and its number of supporters.
fn trial_among(
  parties: [(Bearing, Size)],
  limit: Limit,
  seed: Int,
  paces: F32 = 100,
  members: Size? = none,
) -> Trial {
  speakers = speakers_of(parties.map(party => party.1))
  spots = parties.map(party => spot_at(party.0, paces: paces))
  Trial(spots, members: members else max(12, speakers.size + 1), seed: seed, limit: limit)
    .debating(speakers)
}

// Every final count that comes up in 20 runs with different dice.
fn tallies_among(parties: [(Bearing, Size)], limit: Limit) -> Set<List<Size>> {
  Set.of(List.filled_by(20, seed => {
    var trial = trial_among(parties, limit, seed)
    trial.final_tally()
  }))
}

type Decision = joins(Size) | weighs(List<Size>, course: Bearing)

// Everything that a follower on the rock decides, in 60 tries with different dice.
fn decisions_among(parties: [(Bearing, Size)], limit: Limit, paces: F32 = 100) -> Set<Decision> {
  Set.of(List.filled_by(60, seed => {
    var trial = trial_among(parties, limit, seed, paces: paces)
    follower = trial.troop.baboons.size - 1
    trial.troop.baboons[follower].at = trial.troop.home
    match decide(edit trial.troop, follower, trial.orchard, limit, edit trial.events) {
      some(course) => Decision.weighs(trial.troop.baboons[follower].shortlist, course)
      none => Decision.joins(vote_of(trial.troop, follower))
    }
  }))
}

// The larger party is on the left, so a follower that leaned toward it would fork off the line.
test "whichever way the trees lie, followers walk the middle course, and then to the larger party" (
  ahead: Bearing,
  seed: u8,
) {
  var trial = trial_among([((ahead + 335) % 360, 4), ((ahead + 25) % 360, 2)], 90, seed)
  trial.run_until(troop => {
    for member, baboon in troop.baboons {
      if baboon.activity == :feeding and baboon.busy_for < 0.15 {
        tree = compass.unit_vector((ahead + (if member is 4 | 5 { 25 } else { 335 })) % 360) * 100
        expect (baboon.at - tree).length() < 5
      }
    }

    troop.phase is :resting
  })

  // The trees are 90° apart from 48.4 paces along the line between them.
  expect trial.fruit_eaten() == [10, 2] and trial.events.size == 6
  line = compass.unit_vector(ahead)
  for event in trial.events {
    expect event is :compromise_broke(at)
      and at.dot(line).is_near(48.4, 3)
      and at.cross(line).abs() < 10
  }
}

test "parties that are too far apart for a compromise don't outweigh a larger one" {
  expect tallies_among([(0, 2), (100, 2), (210, 3)], 90) == Set.of([[2, 2, 8]])
}

test "at a narrow angle, parties on the same side of the rock still count apart" {
  expect tallies_among([(0, 3), (30, 2), (70, 4)], 20) == Set.of([[3, 2, 7]])
}

test "two lone proposers who disagree both turn back, however chance falls" {
  expect tallies_among([(0, 1), (120, 1), (240, 2)], 90) == Set.of([[0, 0, 12]])
}

test "a follower takes the middle course within the direction that it keeps" {
  expect decisions_among([(0, 3), (100, 2), (120, 2)], 90) == Set.of([:weighs([1, 2], 110)])
}

test "directions may overlap" {
  expect decisions_among([(0, 3), (41, 3), (91, 5)], 90) == Set.of([:weighs([1, 2], 66)])
  expect decisions_among([(0, 3), (41, 3), (90, 5)], 90) == Set.of([:weighs([0, 1, 2], 45)])
}

test "a direction may span 0°, and holds up to the set angle exactly" {
  expect decisions_among([(350, 2), (20, 2), (180, 3)], 30) == Set.of([:weighs([0, 1], 5)])
  expect decisions_among([(350, 2), (20, 2), (180, 3)], 29) == Set.of([:joins(2)])
}

test "chance can give each of the tied directions, and no other" {
  expect decisions_among([(0, 3), (120, 3), (240, 3)], 90)
    == Set.of([:joins(0), :joins(1), :joins(2)])
  expect decisions_among([(0, 3), (120, 3), (240, 2)], 90) == Set.of([:joins(0), :joins(1)])
}

test "a follower who has reached all of the trees still keeps the largest direction" {
  expect decisions_among([(0, 2), (10, 3), (180, 4)], 90, paces: 2) == Set.of([:joins(1)])
}

// A slow model of the rule, which tries every group of parties and shares no code with the real
// one.
fn decisions_allowed(parties: [(Bearing, Size)], limit: Limit) -> Set<Decision> {
  var allowed = Set<Decision>(), most = 0
  for bits in 1..1 << parties.size {
    group =
      List.filled_by(parties.size, party => Size(party)).filter(party => (bits >> party) & 1 == 1)
    course = middle_within(group.map(party => parties[party].0), limit) else continue
    supporters = group.sum(party => Int(parties[party].1))
    if supporters > most { (allowed, most) = (Set(), supporters) }
    if supporters == most {
      allowed.add(if group.size == 1 { :joins(group[0]) } else { :weighs(group, course) })
    }
  }

  allowed
}

// Bearings fit within the angle if some gap between neighbors takes up the rest of the circle.
fn middle_within(bearings: [Bearing], limit: Limit) -> Bearing? {
  in_order = bearings.sorted()
  for place, first in in_order {
    last = if place == 0 { in_order[in_order.size - 1] } else { in_order[place - 1] + 360 }
    if last - first <= limit { return (first + last) / 2 % 360 }
  }

  none
}

type Few = Int where 1 <= it <= 4
type Parties = List<(Bearing, Few)> where 1 <= it.size <= 6

test "a follower can keep any of the largest directions, and nothing else" (
  drawn: Parties,
  limit: Limit,
) {
  parties = drawn.map(((bearing, supporters)) => (bearing, Size(supporters)))
  expect decisions_among(parties, limit) == decisions_allowed(parties, limit)
}

// Generated parties seldom tie or lie just on the set angle, and these often do.
test "a follower agrees with the model however a few supporters are shared among five trees" {
  parties = [0, 90, 91, 181, 270]
    .map(bearing => (Bearing(bearing), Size(each(0..=2))))
    .filter(party => party.1 > 0)
  if parties.is_empty() { return }
  expect decisions_among(parties, 90) == decisions_allowed(parties, 90)
}

test "followers who face a tie go each way about equally often" {
  var wins = [0, 0, 0]
  for seed in 0..900 {
    var trial = trial_among([(0, 3), (120, 3), (240, 3)], 90, seed)
    expect decide(edit trial.troop, 11, trial.orchard, 90, edit trial.events) is none
    wins[vote_of(trial.troop, 11)] += 1
  }

  expect wins.all(count => 250 < count < 350)
}

// ## Felling

test "when one of two trees is felled, everyone joins the other, and nobody gives anything up" {
  var trial = trial_among([(0, 5), (40, 1)], 90, each(0..5))
  trial.run_until(troop => troop.baboons[6..].all(baboon => baboon.activity == :compromising))
  trial.fell(0)
  expect trial.tally() == [0, 1]
  expect trial.final_tally() == [0, 12] and trial.events.is_empty()
}

test "a party whose tree is felled chooses again from where it stands" {
  var trial = trial_among([(0, 5), (120, 3), (240, 2)], 90, each(0..5))
  trial.run_until(troop => troop.baboons[0].at.x > 60)
  expect trial.tally() == [7, 3, 2]
  trial.fell(0)

  // The other two trees are 90° apart from x = 36.6.
  party = [0, 1, 2, 3, 4, 10, 11]
  far_out = party.filter(member => trial.troop.baboons[member].at.x > 38)
  trial.step()
  expect far_out.size >= 5 and trial.events.is_empty()
  expect party.filter(member => trial.troop.baboons[member].activity == :compromising) == far_out

  expect trial.final_tally() == [0, 10, 2] and trial.events.size == far_out.size
  expect trial.events.all(event => event is :compromise_broke(at) and at.x.is_near(36.6, 3))
}

test "those who are feeding when their tree is felled go on to another party's" {
  var trial = trial_among([(0, 8), (120, 4)], 90, 7, members: 12)
  trial.run_until(troop => troop.baboons[..8].all(baboon => baboon.activity == :feeding))
  trial.fell(0)
  trial.run_until(troop => troop.phase is :resting)
  expect trial.fruit_eaten()[1] == 12 and trial.events.is_empty()
}

test "those who have started home when their tree is felled carry on" {
  var trial = trial_among([(0, 8), (120, 4)], 90, 7, members: 12)
  trial.run_until(troop => troop.baboons[..8].all(baboon => baboon.activity == :going_home))
  expect trial.fruit_eaten()[0] == 8

  var spared = copy trial
  trial.fell(0)
  while trial.troop.phase is :traveling {
    expect trial.tally() == [0, 4]
    expect trial.troop.baboons.map(baboon => baboon.at)
      == spared.troop.baboons.map(baboon => baboon.at)
    trial.step()
    spared.step()
  }
}

// These members have proposed these trees, and have been walking off for most of the muster.
fn muster_of(speakers: [Size]) -> Trial {
  var trial = Trial(two_trees).proposing(speakers)
  trial.run_until(troop => troop.phase is :mustering(seconds_left) and seconds_left < 2)
  trial
}

test "when the only proposed tree is felled, everyone goes home, and later proposes another" {
  var trial = muster_of([north, north, north])
  if each(false, true) {
    trial.run_until(troop => troop.baboons.all(baboon => baboon.activity == :marching))
  }

  for member in 0..3 {
    for tree in [south, north] { trial.troop.teach(member, tree) }
  }

  trial.fell(north)
  trial.run_until(troop => {
    expect troop.baboons.all(baboon => baboon.activity is not :leading | :marching | :feeding)
    troop.phase is :resting
  })

  expect trial.troop.baboons.all(baboon => baboon.at.length() < 12) and trial.events.is_empty()
  trial.run_until(troop => troop.phase is :traveling)
  expect trial.troop.council.proposals.map(proposal => proposal.tree) == [south]
}

test "a party whose tree is felled in the muster waits where it is until the others set out" {
  var trial = muster_of([north, north, north, south, south])
  for member in 0..3 {
    trial.troop.teach(member, south)
    trial.troop.baboons[member].hunger = 1
  }

  places = trial.troop.baboons.map(baboon => baboon.at)
  trial.fell(north)
  trial.run_until(troop => {
    for member in 0..3 {
      if troop.phase is :traveling { break }
      expect troop.council.is_undecided(member) and troop.baboons[member].shortlist.is_empty()
      expect (troop.baboons[member].at - places[member]).length() < 2
    }

    troop.phase is :traveling
  })

  expect trial.final_tally() == [0, 12] and trial.events.is_empty()
}

// Each is a number of steps to wait, which may be none, and then a tree to fell.
type Fellings = List<(u8, u8)> where 1 <= it.size <= 6

fn Trial.expect_no_interest_in_stumps(self) {
  proposals = @troop.council.proposals
  for member, baboon in @troop.baboons {
    expect baboon.shortlist.all(number => @orchard.trees[proposals[number].tree].is_standing)
    if @troop.destination(member) is some(tree) { expect @orchard.trees[tree].is_standing }
    if baboon.activity is :leading | :marching | :feeding {
      expect @troop.destination(member) is not none
    }
  }
}

test "whenever trees are felled, nobody heeds a stump, no other party loses anyone, and all get home" (
  spots: Spots,
  speakers: Speakers,
  fellings: Fellings,
  limit: Limit,
) {
  var trial = muster_on(spots, speakers, limit)
  for (steps, drawn) in fellings {
    for _ in 0..steps {
      trial.step()
      trial.expect_no_interest_in_stumps()
    }

    (before, tree) = (copy trial.troop, 2 + drawn % spots.size)
    trial.fell(tree)
    trial.expect_no_interest_in_stumps()
    for member, baboon in trial.troop.baboons {
      if before.destination(member) == tree { continue }
      expect trial.troop.destination(member) == before.destination(member)
      if before.baboons[member].shortlist.is_empty() { expect baboon == before.baboons[member] }
    }
  }

  for _ in 0..1800 {
    if trial.troop.phase is :resting { break }
    trial.step()
    trial.expect_no_interest_in_stumps()
  }

  expect trial.troop.phase is :resting
}

// ## Calling

fn paces_from_its_place(baboon: Baboon) -> F32 { (baboon.at - baboon.seat).length() }

test "a proposer who's called in its last look goes straight to the rock, and doesn't turn back" {
  var trial = Trial(two_trees).debating([north, south, south])
  trial.run_until(troop => troop.baboons[0].activity == :hoping and troop.baboons[0].busy_for > 1.4)
  (from, events) = (copy trial.troop.baboons[0].at, copy trial.events)
  expect trial.troop.call_home() and not events.has(:turned_back)

  way_home = (trial.troop.baboons[0].seat - from).normalize_or_zero()
  trial.run_until(troop => {
    expect (troop.baboons[0].at - from).cross(way_home).abs() < 0.1
    troop.phase is :resting
  }, seconds: 9)

  expect trial.events == events and paces_from_its_place(trial.troop.baboons[0]) < 2
}

test "a party that's at a loss in the muster can be called home" {
  var trial = muster_of([north, north, north])
  trial.fell(north)
  expect trial.troop.call_home()
  trial.run_until(troop => troop.phase is :resting, seconds: 3)
  expect trial.troop.baboons.all(baboon => paces_from_its_place(baboon) < 2)
}

test "a troop can be called from its first proposal until the last one is back" {
  var trial = Trial(two_trees)
  trial.troop.teach(0, north)
  trial.run_until(troop => {
    expect troop.can_be_called() == not troop.council.proposals.is_empty()
    troop.can_be_called()
  })

  trial.run_until(troop => not troop.can_be_called())
  expect trial.fruit_eaten() == [12, 0]
  expect trial.troop.baboons.all(baboon => paces_from_its_place(baboon) < 2)

  home = copy trial.troop
  expect not trial.troop.call_home() and trial.troop == home
}

test "whenever a troop is called, all trot home, and nothing else happens till they're there" (
  spots: Spots,
  speakers: Speakers,
  limit: Limit,
  steps: u8,
) {
  var trial = muster_on(spots, speakers, limit)

  // They're hungry, and know where to go, so only the call keeps them from proposing.
  for edit baboon in trial.troop.baboons { (baboon.hunger, baboon.known) = (1, [north, south]) }
  for _ in 0..steps { trial.step() }
  before = copy trial
  if not trial.troop.call_home() {
    expect trial == before and before.troop.baboons.all(baboon => baboon.activity == :resting)
    return
  }

  // A trot is 13 paces a second, and it takes a moment to turn round and to stop.
  var seconds_left: F32 = 3
  for member, was in before.troop.baboons {
    now = trial.troop.baboons[member]
    expect (now.at, now.velocity, now.hunger) == (was.at, was.velocity, was.hunger)
    seconds_left = max(seconds_left, 3 + paces_from_its_place(was) / 13)
  }

  while trial.troop.phase is not :resting {
    expect seconds_left > 0 and not trial.troop.call_home()
    trial.step()
    seconds_left -= 0.1
    expect trial.tally() == [] and trial.troop.side is none
    expect trial.orchard == before.orchard and trial.events == before.events
  }

  for member, was in before.troop.baboons {
    now = trial.troop.baboons[member]
    expect paces_from_its_place(now) < 4 and now.known == was.known and now.hunger >= was.hunger
    if was.activity == :resting { expect (now.at - was.at).length() < 0.5 }
  }
}

import shading { vec2 }
import ./compass { Bearing }
import ./orchard { Species }
import ./troop { Event }
import ./words

// The alpha has proposed a fig to the southeast, and two others a waterberry to the northeast.
fn debate() -> (Troop, Orchard) {
  var orchard = Orchard(), troop = Troop(vec2(0, 0), 12, 7)
  (fig, waterberry) = (orchard.plant(vec2(100, 40)), orchard.plant(vec2(100, -40)))
  for member, tree in [fig, waterberry, waterberry] { troop.speak_for(member, tree) }
  troop.notice(fig)
  troop.set_out()
  (troop, orchard)
}

test "from every point of the breaking curve, the trees are the set angle apart" (limit: Limit) {
  (troop, orchard) = debate()
  dilemma = dilemma_of(troop, orchard) else panic("there should be a dilemma")
  for tenth in 1..10 {
    point = point_on_arc(dilemma.trees[0].at, dilemma.trees[1].at, limit, F32(tenth) / 10)
    expect point.x < 100
    (to_left, to_right) = (vec2(100, -40) - point, vec2(100, 40) - point)
    apart = to_left.cross(to_right).atan2(to_left.dot(to_right)).to_degrees()
    expect apart.is_near(F32(limit), 0.01)
  }
}

test "the lines of sight start at the first follower to get up, and end with the last decision" {
  var (troop, orchard) = debate()
  var events = List<Event>()
  while not troop.baboons.any(baboon => baboon.activity == :compromising) {
    troop.step(edit orchard, 90, 0.1, edit events)
  }

  dilemma = dilemma_of(troop, orchard) else panic("there should be a dilemma")
  expect troop.baboons.any(baboon => baboon.activity == :compromising and baboon.at == dilemma.at)
  expect dilemma.trees.map(tree => tree.species) == [:waterberry, :fig]

  while events.size < 9 {
    expect dilemma_of(troop, orchard) is not none
    troop.step(edit orchard, 90, 0.1, edit events)
  }

  expect dilemma_of(troop, orchard) is none
}

test "a report counts each party, and says which one has the alpha" {
  (troop, orchard) = debate()
  report = report_on(troop, orchard, 90)
  expect report.size == 12 and report.undecided == 9
  expect report.parties == [
    Party { name: TreeName { species: :fig }, supporters: 1, has_alpha: true },
    Party { name: TreeName { species: :waterberry }, supporters: 2, has_alpha: false },
  ]
  expect report_on(troop, orchard, 30).mood == :taking_sides
}

test "a party is listed as felled, unless its proposer had turned back already" {
  var (troop, orchard) = debate()
  var events = List<Event>()
  while not events.has(:turned_back) { troop.step(edit orchard, 90, 0.1, edit events) }
  for tree in 0..2 {
    orchard.fell(tree)
    troop.forget(tree)
  }

  report = report_on(troop, orchard, 90)
  expect report.undecided == 12 and report.parties.map(party => party.is_felled) == [false, true]
}

// Each of the moods that a troop goes through until it's back at its rock.
fn story_of(edit troop: Troop, edit orchard: Orchard) -> List<Mood> {
  var events = List<Event>(), story = List<Mood>()
  while story.last() != :resting {
    mood = report_on(troop, orchard, 90).mood
    if not story.has(mood) { story.push(mood) }
    troop.step(edit orchard, 90, 0.1, edit events)
  }

  story
}

// The others have eaten and left by the time that the proposer who turned back gets to the tree.
test "the moods tell the story of a journey in order" {
  var (troop, orchard) = debate()
  story = story_of(edit troop, edit orchard)
  expect story[0] is :compromising(40..=48)
  expect story.filter(mood => mood is not :compromising(_)) == [
    :taking_sides, :turning_back, :decided, :some_feeding(2), :some_feeding(1), :going_home,
    :some_going_home, :resting,
  ]
}

test "a troop that arrives together is said to be looking for fruit" {
  var orchard = Orchard(), troop = Troop(vec2(0, 0), 12, 7)
  troop.speak_for(0, orchard.plant(vec2(100, 0)))
  troop.set_out()
  expect story_of(edit troop, edit orchard).filter(mood => mood is not :some_feeding(_))
    == [:decided, :feeding, :going_home, :some_going_home, :resting]
}

test "with two feeding and the rest gone, the card doesn't say that they've all arrived" {
  var (troop, orchard) = debate()
  var events = List<Event>()
  while troop.baboons.count(baboon => baboon.activity == :feeding) != 2
      or troop.baboons.count(baboon => baboon.activity == :going_home) != 10 {
    troop.step(edit orchard, 90, 0.1, edit events)
    expect troop.phase is :traveling
  }

  expect words.mood(report_on(troop, orchard, 90).mood) == "2 of them are still looking for fruit."
}

// ## Sides

// All that the card says of sides on a journey of 12, to these trees with these supporters.
fn sides_told(parties: [(Species, Bearing, Size)], seed: Int) -> List<Text> {
  var orchard = Orchard(), troop = Troop(vec2(0, 0), 12, seed), speakers = List<Size>()
  for (species, bearing, supporters) in parties {
    tree = orchard.plant(compass.unit_vector(bearing) * 100, species: species)
    speakers.grow_by(supporters, tree)
  }

  for member, tree in speakers { troop.speak_for(member, tree) }
  troop.set_out()

  var events = List<Event>(), told = List<Text>()
  while troop.phase is :traveling {
    side = words.side_taken(report_on(troop, orchard, 90))
    if side is some(said) and told.last() != said { told.push(said) }
    expect (side is none) == told.is_empty()
    troop.step(edit orchard, 90, 0.1, edit events)
  }

  expect report_on(troop, orchard, 90).side is none
  told
}

test "the card says what the first follower at each fork kept and dropped, until all are home" {
  told = sides_told([(:fig, 0, 3), (:sourplum, 30, 2), (:waterberry, 180, 4)], each(0..20))
  expect told[0] == "A follower picked fig + sourplum (5) over waterberry (4)."
  expect told.has("A follower picked fig (3) over sourplum (2).")
}

test "dropped parties aren't added together, which would make them seem the larger" {
  expect sides_told([(:fig, 0, 3), (:sourplum, 120, 4), (:waterberry, 240, 3)], 7)
    == ["A follower picked sourplum (4) over fig (3) and waterberry (3)."]
}

test "a follower with one proposal to weigh picks no side" {
  expect sides_told([(:fig, 0, 3)], 7) == []
}

test "a side between two trees of one fruit tells them apart" {
  expect sides_told([(:fig, 0, 3), (:fig, 120, 4)], 7)
    == ["A follower picked fig B (4) over fig A (3)."]
}

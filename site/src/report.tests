import shading { vec2 }
import ./compass { Bearing }
import ./orchard { Species }
import ./trial { Trial, fig_or_waterberry, speakers_of, spot_at }
import ./words

fn Trial.report(self) -> Report {
  report_on(@troop, Staging(@troop.baboons.size), @orchard, @limit)
}

test "a report counts each party, and says which one has the alpha" {
  trial = fig_or_waterberry()
  report = trial.report()
  expect report.size == 12 and report.undecided == 9
  expect report.parties == [
    Party { name: TreeName { species: :fig }, supporters: 1, has_alpha: true },
    Party { name: TreeName { species: :waterberry }, supporters: 2, has_alpha: false },
  ]
  expect Trial { ..trial, limit: 30 }.report().mood == :taking_sides
}

test "a party is listed as felled, unless its proposer had turned back already" {
  var trial = fig_or_waterberry()
  while not trial.events.has(:turned_back) { trial.step() }
  for tree in 0..2 { trial.fell(tree) }

  report = trial.report()
  expect report.undecided == 12 and report.parties.map(party => party.is_felled) == [false, true]
}

// Each of the moods that a troop goes through until it's back at its rock.
fn story_of(edit trial: Trial) -> List<Mood> {
  var story = List<Mood>()
  while story.last() != :resting {
    mood = trial.report().mood
    if not story.has(mood) { story.push(mood) }
    trial.step()
  }

  story
}

// The others have eaten and left by the time that the proposer who turned back gets to the tree.
test "the moods tell the story of a journey in order" {
  var trial = fig_or_waterberry()
  story = story_of(edit trial)
  expect story[0] is :compromising(40..=48)
  expect story.filter(mood => mood is not :compromising(_)) == [
    :taking_sides, :turning_back, :decided, :some_feeding(2), :some_feeding(1), :going_home,
    :some_going_home, :resting,
  ]
}

test "a troop that arrives together is said to be looking for fruit" {
  var trial = Trial([vec2(100, 0)]).debating([0])
  expect story_of(edit trial).filter(mood => mood is not :some_feeding(_))
    == [:decided, :feeding, :going_home, :some_going_home, :resting]
}

test "with two feeding and the rest gone, the card doesn't say that they've all arrived" {
  var trial = fig_or_waterberry()
  while trial.troop.baboons.count(baboon => baboon.activity == :feeding) != 2
      or trial.troop.baboons.count(baboon => baboon.activity == :going_home) != 10 {
    trial.step()
    expect trial.troop.phase is :traveling
  }

  expect words.mood(trial.report().mood) == "2 of them are still looking for fruit."
}

// ## Sides

// All that the card says of sides on a journey of 12, to these trees with these supporters.
fn sides_told(parties: [(Species, Bearing, Size)], seed: Int) -> List<Text> {
  spots = parties.map(party => spot_at(party.1))
  var trial = Trial(spots, species: parties.map(party => party.0), seed: seed)
    .debating(speakers_of(parties.map(party => party.2)))
  var told = List<Text>()
  while trial.troop.phase is :traveling {
    side = words.side_taken(trial.report())
    if side is some(said) and told.last() != said { told.push(said) }
    expect (side is none) == told.is_empty()
    trial.step()
  }

  expect trial.report().side is none
  told
}

test "the card says what the first follower at each fork kept and dropped, until all are home" {
  told = sides_told([(:fig, 0, 3), (:sourplum, 30, 2), (:waterberry, 180, 4)], each(0..20))
  expect told[0] == "A follower picked fig + sourplum (5) over waterberry (4)."
  expect told.has("A follower picked fig (3) over sourplum (2).")
}

test "dropped parties aren't added together, which would make them seem the larger" {
  expect sides_told([(:fig, 0, 3), (:sourplum, 120, 4), (:waterberry, 240, 3)], 7)
    == ["A follower picked sourplum (4) over fig (3) and waterberry (3)."]
}

test "a follower with one proposal to weigh picks no side" {
  expect sides_told([(:fig, 0, 3)], 7) == []
}

test "a side between two trees of one fruit tells them apart" {
  expect sides_told([(:fig, 0, 3), (:fig, 120, 4)], 7)
    == ["A follower picked fig B (4) over fig A (3)."]
}

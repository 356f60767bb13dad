fn Session.tap(edit self, tool: Tool, at: Vec2) { @grant(:tap(tool, @camera.to_window(at))) }

test "the page opens on a troop that's just beginning to compromise" {
  session = Session(each(vec2(1280, 800), vec2(390, 800)))
  troop = session.world.troops[session.watched]
  expect session.report().mood is :compromising(_) and session.camera.sees(troop.home, 0)
  for proposal in troop.council.proposals {
    expect session.camera.sees(session.world.orchard.trees[proposal.tree].at, 0)
  }
}

fn fresh_session() -> Session {
  Session { world: World(1), camera: Camera(savanna.size / 2, vec2(800, 600)), watched: 0 }
}

test "a tree grows where the tap was, even in a pause, and a tap on its crown fells it" {
  var session = fresh_session()
  spot = session.world.troops[0].home + vec2(30, 5)
  session.tap(:plant, spot)
  session.advance(1, :paused)
  tree = session.world.orchard.trees.size - 1
  expect session.world.orchard.nearest(spot, 0.01) == tree
  expect session.world.orchard.trees[tree].growth == 1 and session.world.time == 0

  session.tap(:fell, spot - vec2(5, 12))
  expect not session.world.orchard.trees[tree].is_standing
}

test "watching a distant troop brings the camera to it" {
  var session = fresh_session()
  home = session.world.troops[200].home
  session.tap(:watch, home + vec2(4, 4))
  for _ in 0..30 { session.advance(0.1, :paused) }
  expect session.watched == 200 and session.camera.sees(home, 0)
}

test "fast forward runs eight times as fast" {
  var session = fresh_session()
  session.advance(1, :fast)
  expect session.world.time.is_near(8, 0.11)
}

fn Session.tally(self) -> List<Size> { @report().parties.map(party => party.supporters) }

fn Session.proposed_trees(self) -> List<Vec2> {
  @world.troops[@watched].council.proposals.map(proposal => @world.orchard.trees[proposal.tree].at)
}

test "when the opening troop's favorite tree is felled, the troop changes its mind" {
  var session = Session(vec2(1280, 800))
  expect session.tally() == [2, 5, 3]
  trees = session.proposed_trees()
  session.tap(:fell, trees[1])
  expect session.outcome == :felled(:jackalberry)
  expect session.tally() == [2, 0, 3] and session.report().undecided == 10

  dilemma = watching.dilemma_of(session.world.troops[session.watched], session.world.orchard)
    else panic("there should be a dilemma")
  expect dilemma.trees.map(tree => tree.at) == [trees[0], trees[2]]

  session.advance(20, :normal)
  expect session.tally() == [2, 0, 13]
}

fn Session.memories(self) -> List<List<Size>> {
  @world.troops.flat_map(troop => troop.baboons.map(baboon => baboon.remembered().sorted()))
}

test "trying out six trees leaves every memory as it was, and a grove can still be cleared" {
  set_time_limit(2m)
  var session = Session(vec2(1280, 800))
  (memories, grove) = (session.memories(), session.proposed_trees())
  home = session.world.troops[session.watched].home
  spots = List.filled_by(6, place => home + shading.direction(F32(place)) * 40)
  for spot in spots { expect session.world.plant(spot) is :planted(_, _) }
  for place in each([0, 1, 2, 3, 4, 5], [5, 4, 3, 2, 1, 0], [2, 5, 0, 3, 1, 4]) {
    expect session.world.fell(spots[place], 1) is :felled(_)
  }

  expect session.memories() == memories
  expect session.comes_to(:resting) and session.comes_to(:mustering)

  for tree in grove { expect session.world.fell(tree, 1) is :felled(_) }
  expect session.comes_to(:knows_no_trees)
  expect session.world.orchard.nearest(home, 130) is not none
}

// Whether the watched troop comes to be in this mood within a minute.
fn Session.comes_to(edit self, mood: watching.Mood) -> Bool {
  for _ in 0..600 {
    if @report().mood == mood { return true }
    @advance(0.1, :normal)
  }

  false
}

test "two trees of one fruit have the card's letters at their feet, for as long as they stand" {
  var session = fresh_session()
  home = session.world.troops[0].home
  for place in 0..6 {
    session.tap(:plant, home + shading.direction(F32(place)) * 40)
  }

  while session.tags().is_empty() {
    expect session.report().parties.all(party => party.name.letter is none)
    expect session.world.time < 300
    session.advance(1, :normal)
  }

  var expected = List<(Size, Vec2)>()
  for number, party in session.report().parties {
    letter = party.name.letter else continue
    expected.push((letter, session.camera.to_window(session.proposed_trees()[number])))
  }

  tags = session.tags()
  expect tags.size >= 2 and tags.map(tag => (tag.letter, tag.pixel)) == expected

  session.tap(:fell, session.world.orchard.trees[tags[0].tree].at - vec2(0, 6))
  expect session.tags() == tags[1..]
}

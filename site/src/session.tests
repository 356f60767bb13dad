fn Session.tap(edit self, tool: Tool, at: Vec2) { @grant(:tap(tool, @camera.to_window(at))) }

test "the page opens on a troop that's just beginning to compromise" {
  session = Session(each(vec2(1280, 800), vec2(390, 800)))
  troop = session.world.troops[session.watched]
  expect session.report().mood is :compromising(_) and session.camera.sees(troop.home, 0)
  for proposal in troop.council.proposals {
    expect session.camera.sees(session.world.orchard.trees[proposal.tree].at, 0)
  }
}

fn fresh_session() -> Session {
  Session { world: World(1), camera: Camera(savanna.size / 2, vec2(800, 600)), watched: 0 }
}

test "a tree grows where the tap was, even in a pause, and a tap on its crown fells it" {
  var session = fresh_session()
  spot = session.world.troops[0].home + vec2(30, 5)
  session.tap(:plant, spot)
  session.advance(1, :paused)
  tree = session.world.orchard.trees.size - 1
  expect session.world.orchard.nearest(spot, 0.01) == tree
  expect session.world.orchard.trees[tree].growth == 1 and session.world.time == 0

  session.tap(:fell, spot - vec2(5, 12))
  expect not session.world.orchard.trees[tree].is_standing
}

test "watching a distant troop brings the camera to it" {
  var session = fresh_session()
  home = session.world.troops[200].home
  session.tap(:watch, home + vec2(4, 4))
  for _ in 0..30 { session.advance(0.1, :paused) }
  expect session.watched == 200 and session.camera.sees(home, 0)
}

test "fast forward runs eight times as fast" {
  var session = fresh_session()
  session.advance(1, :fast)
  expect session.world.time.is_near(8, 0.11)
}

fn Session.tally(self) -> List<Size> { @report().parties.map(party => party.supporters) }

fn Session.proposed_trees(self) -> List<Vec2> {
  @world.troops[@watched].council.proposals.map(proposal => @world.orchard.trees[proposal.tree].at)
}

test "when the opening troop's favorite tree is felled, the troop changes its mind" {
  var session = Session(vec2(1280, 800))
  expect session.tally() == [2, 5, 3]
  trees = session.proposed_trees()
  session.tap(:fell, trees[1])
  expect session.outcome == :felled(:jackalberry)
  expect session.tally() == [2, 0, 3] and session.report().undecided == 10

  dilemma = watching.dilemma_of(session.world.troops[session.watched], session.world.orchard)
    else panic("there should be a dilemma")
  expect dilemma.trees.map(tree => tree.at) == [trees[0], trees[2]]

  session.advance(20, :normal)
  expect session.tally() == [2, 0, 13]
}

import shading { vec2 }
import ./baboon { Activity }
import ./dilemma { dilemma_of }
import ./opening {
  crown_of, dilemma_in, eastern_jackalberry, far_fig, jackalberry, sourplum, southern_jackalberry,
  waterberry,
}
import ./record { Line, Record }
import ./words

// Each of these taps comes a second after the last.
fn Session.tap(edit self, tool: Tool, at: Vec2) {
  if @tool != tool { @grant(:pick(tool)) }
  time = (@last_tap?.1.time else 0) + 1000
  @grant(:tap(Tap { pixel: @camera.to_window(at), time }))
}

test "the page opens on a troop that's just beginning to compromise" {
  session = Session(each(vec2(1280, 800), vec2(390, 800)))
  troop = session.world.watched_troop()
  expect session.report().mood is :compromising(_) and session.camera.sees(troop.home, 0)
  for proposal in troop.council.proposals {
    expect session.camera.sees(session.world.orchard.trees[proposal.tree].at, 0)
  }
}

fn fresh_session() -> Session {
  Session { world: World(1), camera: Camera(savanna.size / 2, vec2(800, 600)) }
}

test "a tree grows where the tap was, even in a pause, and a tap on its crown fells it" {
  var session = fresh_session()
  spot = session.world.troops[0].home + vec2(30, 5)
  session.tap(:plant, spot)
  session.advance(1, :paused)
  tree = session.world.orchard.trees.size - 1
  expect session.world.orchard.nearest(spot, 0.01) == tree
  expect session.world.orchard.trees[tree].growth == 1 and session.world.time == 0

  session.tap(:fell, spot - vec2(5, 12))
  expect not session.world.orchard.trees[tree].is_standing
}

test "watching a distant troop brings the camera to it" {
  var session = fresh_session()
  home = session.world.troops[200].home
  session.tap(:watch, home + vec2(4, 4))
  for _ in 0..30 { session.advance(0.1, :paused) }
  expect session.world.watched == 200 and session.camera.sees(home, 0)
}

test "fast forward runs eight times as fast" {
  var session = fresh_session()
  session.advance(1, :fast)
  expect session.world.time.is_near(8, 0.11)
}

fn Session.tally(self) -> List<Size> { @report().parties.map(party => party.supporters) }

fn Session.proposed_trees(self) -> List<Vec2> {
  @world.watched_troop().council.proposals.map(proposal => @world.orchard.trees[proposal.tree].at)
}

test "when the opening troop's favorite tree is felled, the troop changes its mind" {
  var session = Session(vec2(1280, 800))
  expect session.tally() == [2, 5, 3]
  trees = session.proposed_trees()
  session.tap(:fell, trees[1])
  expect session.status.told_with(:fell) == :felled(:jackalberry)
  expect session.tally() == [2, 0, 3] and session.report().undecided == 10

  dilemma = dilemma_in(session)
  expect dilemma.trees.map(tree => tree.at) == [trees[0], trees[2]]

  session.advance(20, :normal)
  expect session.tally() == [2, 0, 13]
}

fn Session.memories(self) -> List<List<Size>> {
  @world.troops.flat_map(troop => troop.baboons.map(baboon => baboon.trees_in_mind().sorted()))
}

test "trying out six trees leaves every memory as it was, and a grove can still be cleared" {
  set_time_limit(2m)
  var session = Session(vec2(1280, 800))
  (memories, grove) = (session.memories(), session.proposed_trees())
  home = session.world.watched_troop().home
  spots = List.filled_by(6, place => home + shading.direction(F32(place)) * 40)
  for spot in spots { expect session.world.plant(spot) is :planted(_, _) }
  for place in each([0, 1, 2, 3, 4, 5], [5, 4, 3, 2, 1, 0], [2, 5, 0, 3, 1, 4]) {
    expect session.world.fell(spots[place], 1) is :felled(_)
  }

  expect session.memories() == memories
  expect session.comes_to(:resting) and session.comes_to(:mustering)

  for tree in grove { expect session.world.fell(tree, 1) is :felled(_) }
  expect session.comes_to(:knows_no_trees)
  expect session.world.orchard.nearest(home, 130) is not none
}

// Whether the watched troop comes to be in this mood within a minute.
fn Session.comes_to(edit self, mood: report.Mood) -> Bool {
  for _ in 0..600 {
    if @report().mood == mood { return true }
    @advance(0.1, :normal)
  }

  false
}

test "two trees of one fruit have the card's letters at their feet, for as long as they stand" {
  var session = fresh_session()
  home = session.world.troops[0].home
  for place in 0..6 {
    session.tap(:plant, home + shading.direction(F32(place)) * 40)
  }

  while session.tags().is_empty() {
    expect session.report().parties.all(party => party.name.letter is none)
    expect session.world.time < 300
    session.advance(1, :normal)
  }

  var expected = List<(Size, Vec2)>()
  for number, party in session.report().parties {
    letter = party.name.letter else continue
    expected.push((letter, session.camera.to_window(session.proposed_trees()[number])))
  }

  tags = session.tags()
  expect tags.size >= 2 and tags.map(tag => (tag.letter, tag.pixel)) == expected

  session.tap(:fell, session.world.orchard.trees[tags[0].tree].at - vec2(0, 6))
  expect session.tags() == tags[1..]
}

// ## Staging

fn Session.tap_tree(edit self, tool: Tool, tree: Size, times: Int = 1) {
  for _ in 0..times { @tap(tool, crown_of(self, tree)) }
}

fn Session.troop(self) -> read Troop { @world.watched_troop() }

fn Session.line_up(self) -> List<(Size, Size)> {
  @world.staging.line_up.parties.map(party => (party.tree, party.supporters))
}

fn Session.run_until(edit self, is_done: fn(Session) -> Bool) {
  for _ in 0..3000 {
    if is_done(self) { return }
    @advance(0.1, :normal)
  }

  panic("it didn't happen in five minutes")
}

// Goes on until this run has just begun.
fn Session.run_to(edit self, run: Size) {
  @run_until(now => now.world.staging.progress(now.troop()) == :running(run))
}

// Two with the alpha against four without, in the opening scene, just after Go.
fn staged_session() -> Session {
  var session = Session(vec2(1280, 800))
  session.tap_tree(:stage, waterberry, times: 2)
  session.tap_tree(:stage, jackalberry, times: 4)
  session.grant(:change(:put_alpha(waterberry)))
  session.grant(:go)
  session
}

test "two with the alpha lose to four without, three times of three" {
  set_time_limit(4m)
  var session = staged_session(), unstaged = Session(vec2(1280, 800))
  while unstaged.troop().phase is :traveling {
    expect session.world.staging.progress(session.troop()) == :finishing_journey
    session.advance(0.1, :normal)
    unstaged.advance(0.1, :normal)
    expect session.troop().baboons == unstaged.troop().baboons
  }

  session.run_until(now => now.troop().phase is :traveling)
  expect session.world.staging.record.runs == 0 and session.report().undecided == 9
  expect session.report().parties
      .map(party => (party.name.text(), party.supporters, party.has_alpha))
    == [("waterberry", 2, true), ("jackalberry", 4, false)]

  session.run_to(3)
  session.grant(:stop)
  session.run_until(now => now.troop().phase is :resting)
  record = copy session.world.staging.record
  expect record.runs == 3 and record.wins == [0, 3]
  for line in record.lines {
    expect line is Line { angle: some(90), counts: [2, 13], broke_at: some(32..=38) }
  }

  session.grant(:sweep)
  session.run_until(now => now.troop().phase is :mustering(_))
  session.run_until(now => now.troop().phase is :resting)
  expect session.world.staging.record == record
}

test "each refusal has its own reason, and changes nothing" {
  var session = Session(vec2(1280, 800))
  session.grant(:go)
  expect session.status.told_with(:stage) == :refused(:no_parties)
  session.tap_tree(:stage, far_fig)
  expect session.status.told_with(:stage) == :refused(:out_of_sight)
  session.tap(:stage, session.troop().home + vec2(-40, -20))
  expect session.status.told_with(:stage) == :nothing_to_stage
    and session.line_up() == []
    and not session.world.staging.is_on

  for tree in [waterberry, sourplum, jackalberry, southern_jackalberry] {
    session.tap_tree(:stage, tree)
  }

  expect session.status.told_with(:stage) is none
  session.tap_tree(:stage, eastern_jackalberry)
  expect session.status.told_with(:stage) == :refused(:fifth_party)
  session.tap_tree(:stage, sourplum, times: 10)
  expect session.status.told_with(:stage) is none
  session.tap_tree(:stage, sourplum)
  expect session.status.told_with(:stage) == :refused(:last_undecided)

  session.grant(:go)
  session.tap_tree(:stage, sourplum)
  expect session.status.told_with(:stage) == :refused(:locked)
  expect session.line_up()
    == [(waterberry, 1), (sourplum, 11), (jackalberry, 1), (southern_jackalberry, 1)]
}

test "the two who set out for the neighbors' tree learn it, and nobody else does in later runs" {
  set_time_limit(4m)
  var session = Session(vec2(1280, 800))
  session.tap_tree(:stage, jackalberry, times: 3)
  session.tap_tree(:stage, southern_jackalberry, times: 2)
  session.grant(:go)
  for run in 1..=3 {
    session.run_to(run)
    expect session.tally() == [3, 2]
    for member, baboon in session.troop().baboons {
      is_going = session.troop().destination(member) == southern_jackalberry
      expect baboon.known.has(southern_jackalberry) == is_going
      if is_going and run == 1 { expect baboon.trees_in_mind()[0] == southern_jackalberry }
    }
  }
}

test "felling a tree of the line-up removes its party, stops the staging and empties the record" {
  set_time_limit(4m)
  var session = staged_session()
  session.run_to(3)
  if each(false, true) { session.run_until(now => now.troop().phase is :traveling) }
  session.tap_tree(:fell, waterberry)
  expect session.tally() == [0, 4] and session.report().mood == :at_a_loss
  expect session.line_up() == [(jackalberry, 4)] and session.world.staging.line_up.alpha is none

  session.run_until(now => now.report().undecided == 0)
  expect session.tally() == [0, 15]
  session.run_until(now => now.troop().phase is :mustering(_))
  expect not session.world.staging.is_on and session.world.staging.record == Record(1)
}

test "after a felling before the first run, no staged run sets out until Go is pressed again" {
  set_time_limit(4m)
  var session = staged_session()
  session.tap_tree(:fell, waterberry)
  session.run_until(now => {
    expect now.troop().phase is not :staged(_)
    now.world.time > 215
  })

  session.grant(:go)
  session.run_to(1)
  expect session.tally() == [4] and session.troop().destination(0) is none
}

test "felling another tree, planting and watching the same troop stop nothing and clear nothing" {
  set_time_limit(4m)
  var session = staged_session()
  session.run_to(3)
  staging = copy session.world.staging
  session.tap_tree(:fell, sourplum)
  expect session.status.told_with(:fell) == :felled(:sourplum)
  session.tap(:plant, session.troop().home + vec2(40, -20))
  expect session.status.told_with(:plant) is some(:planted(_, _))
  session.tap(:watch, session.troop().home)
  expect session.world.staging == staging

  session.run_to(4)
  expect session.tally() == [2, 4] and session.world.staging.record.wins == [0, 3]
}

test "when another troop is watched, the first finishes its run and goes back to its own proposals" {
  set_time_limit(4m)
  var session = staged_session()
  session.run_to(2)
  first = copy session.world.watched
  session.tap(:watch, session.world.troops[120].home)
  expect session.world.watched == 120 and session.line_up() == []

  session.run_until(now => now.world.troops[first].phase is :traveling)
  expect session.world.troops[first].council.proposals.map(party => party.supporters) == [2, 4]
  session.run_until(now => now.world.troops[first].phase is :mustering(_))
  expect not session.world.staging.is_on and session.world.staging.record == Record(0)
}

test "an angle that's changed and put back in a pause still counts as changed" {
  set_time_limit(4m)
  var session = staged_session()
  session.grant(:set_limit(60))
  session.run_to(1)
  session.grant(:set_limit(60))
  session.run_to(2)
  for limit in [65, 60] { session.grant(:set_limit(Limit(limit))) }
  session.run_to(3)
  expect session.world.staging.record.lines.map(line => line.angle) == [none, some(60)]
}

test "the cross visits each standing tree in sight, clockwise, and then the first again" {
  var session = Session(vec2(1280, 800)), visited = List<Size?>()
  session.tap_tree(:fell, sourplum)
  session.camera.zoom = each(0.41, 4, 22)
  cross = each(vec2(640, 400), vec2(903.3, 121.7))
  for _ in 0..7 {
    session.grant(:aim_at_next_tree(cross))
    session.advance(1, :paused)
    visited.push(session.world.orchard.nearest(session.camera.to_world(cross), 7))
  }

  expect visited == [
    eastern_jackalberry,
    southern_jackalberry,
    opening.southwestern_sourplum,
    waterberry,
    jackalberry,
    opening.northeastern_jackalberry,
    eastern_jackalberry,
  ]
}

// ## Calling

// The opening scene, this many seconds on.
fn session_at(seconds: F32) -> Session {
  var session = Session(vec2(1280, 800))
  session.advance(seconds, :normal)
  session
}

fn Session.count_of(self, activity: Activity) -> Size {
  @troop().baboons.count(baboon => baboon.activity == activity)
}

fn places_of(troop: Troop) -> List<Vec2> { troop.baboons.map(baboon => baboon.at) }

fn Session.crops(self) -> List<Int> {
  [waterberry, jackalberry, sourplum].map(tree => Int(@world.orchard.trees[tree].fruit))
}

// Goes on until the called troop is home, which has to be within this many seconds.
fn Session.walk_home(edit self, within: Int) {
  for _ in 0..within * 10 {
    if @troop().phase is :resting { break }

    report = @report()
    expect words.mood(report.mood) == "They've been called home." and not report.can_be_called
    expect report.parties == [] and report.side is none
    expect dilemma_of(@troop(), @world.orchard) is none
    @advance(0.1, :normal)
  }

  expect @troop().phase is :resting
  expect @troop().baboons.all(baboon => (baboon.at - @troop().home - baboon.seat).length() < 3)
}

test "called at once, the opening troop is home in three seconds, and in time proposes again" {
  var session = session_at(0)
  expect session.tally() == [2, 5, 3] and session.report().undecided == 5
  sitters = session.troop().baboons.filter(baboon => baboon.activity == :resting)
  expect not sitters.is_empty() and session.report().can_be_called

  session.grant(:call_home)
  session.walk_home(3)
  expect sitters.all(was => (session.troop().baboons[was.rank].at - was.at).length() < 0.01)
  expect session.troop().baboons.all(baboon => baboon.hunger > 0.5)
  expect session.comes_to(:mustering) and session.report().can_be_called
}

test "a call in a pause moves nobody till it ends, and a second one or another troop is unaffected" {
  set_time_limit(2m)
  var session = session_at(5)
  var uncalled = copy session
  expect session.report().undecided == 5
  session.grant(:call_home)
  session.advance(3, :paused)
  expect session.report().mood == :called and session.world.totals == uncalled.world.totals
  expect session.troop().baboons.map(baboon => baboon.was_at(session.world.lag))
    == uncalled.troop().baboons.map(baboon => baboon.was_at(uncalled.world.lag))

  session.advance(1, :normal)
  on_the_way = copy session
  session.grant(:call_home)
  expect session == on_the_way
  session.walk_home(4)

  session.run_until(now => now.world.time >= 160)
  uncalled.run_until(now => now.world.time >= 160)
  for number, troop in session.world.troops {
    expect (troop == uncalled.world.troops[number]) == (number != session.world.watched)
  }
}

test "twelve who are called while they look for fruit go without, and keep their favorites" {
  var session = session_at(17)
  before = copy session.troop().baboons
  expect session.count_of(:feeding) == 12 and session.report().side is not none
  session.grant(:call_home)
  session.walk_home(10)
  expect session.troop().baboons.map(baboon => (baboon.hunger, baboon.known))
    == before.map(baboon => (baboon.hunger, baboon.known))
  expect session.crops()[..2] == [orchard.full_crop, orchard.full_crop]
}

test "after a call, ten who have eaten walk home as they would have, and five take nothing" {
  var session = session_at(20)
  var uncalled = copy session
  fed = session.troop().baboons.filter(baboon => baboon.hunger < 0.5).map(baboon => baboon.rank)
  expect fed.size == 10
  session.grant(:call_home)
  while session.troop().phase is :called {
    crops = session.crops()
    session.advance(0.1, :normal)
    uncalled.advance(0.1, :normal)
    for tree, fruit in session.crops() { expect fruit >= crops[tree] }
    for member, baboon in session.troop().baboons {
      if fed.has(member) {
        expect baboon.at == uncalled.troop().baboons[member].at
      } else {
        expect baboon.hunger == 1
      }
    }
  }
}

test "a resting troop can't be called, and a call in the muster keeps the undecided at the rock" {
  var session = session_at(34)
  resting = copy session
  expect session.report().mood == :resting and not session.report().can_be_called
  session.grant(:call_home)
  expect session == resting

  session.advance(4, :normal)
  expect session.report().mood == :mustering and session.report().undecided == 7
  sitters = session.troop().baboons.filter(baboon => baboon.activity == :resting)
  session.grant(:call_home)
  expect sitters.size == 7 and session.count_of(:going_home) == 8
  session.walk_home(4)
  expect sitters.all(was => (session.troop().baboons[was.rank].at - was.at).length() < 0.01)
}

test "a call just after Go brings the first run within four seconds" {
  var session = staged_session()
  session.grant(:call_home)
  expect session.report().mood == :called
  session.advance(4, :normal)
  expect session.world.staging.progress(session.troop()) == :running(1)

  session.run_until(now => now.world.staging.record.runs == 1)
  expect session.world.staging.record.lines[0]
    is Line { angle: some(90), counts: [2, 13], broke_at: some(32..=38) }
}

test "a staged run that's called home gets no line, and is run again unless Stop was pressed" {
  set_time_limit(4m)
  var session = staged_session()
  session.run_to(2)
  session.advance(each(0, 10, 28), :normal)
  is_stopped = each(false, true)
  if is_stopped { session.grant(:stop) }
  (record, line_up) = (copy session.world.staging.record, session.line_up())
  session.grant(:call_home)
  session.walk_home(10)
  expect session.world.staging.record == record and session.line_up() == line_up

  session.run_until(now => now.troop().phase is not :resting)
  expect session.world.staging.progress(session.troop())
    == if is_stopped { :stopped } else { :running(2) }
  if not is_stopped { expect session.tally() == [2, 4] }
}

test "a call that comes as the last of a run gets home is too late, and the run has its line" {
  var session = staged_session()
  session.run_to(1)
  session.run_until(now => now.count_of(:resting) == 15)
  session.grant(:call_home)
  expect session.troop().phase is :traveling
  session.advance(0.2, :normal)
  expect session.world.staging.record.runs == 1
}

test "felling a tree and watching another troop don't change the way home, or call the other" {
  var session = session_at(10)
  (first, second) = (copy session.world.watched, 120)
  session.grant(:call_home)
  session.advance(1, :normal)
  var only_called = copy session
  session.tap_tree(:fell, jackalberry)
  session.tap(:watch, session.world.troops[second].home)
  expect session.status.told_with(:fell) == :felled(:jackalberry)
    and session.world.watched == second
  expect session.report().can_be_called

  while only_called.troop().phase is :called {
    session.advance(0.1, :normal)
    only_called.advance(0.1, :normal)
    expect places_of(session.world.troops[first]) == places_of(only_called.troop())
    expect session.troop() == only_called.world.troops[second]
  }

  session.grant(:call_home)
  expect session.report().mood == :called and session.world.troops[first].phase is :resting
}

// ## Keeping the debate in view

// What a phone's panels leave, with a card of this height.
fn below_card(height: F32) -> Area {
  Area { middle: vec2(195, (height + 570) / 2), size: vec2(366, 570 - height) }
}

// Whether the whole of a tree or a rock here is clear of the panels.
fn Session.shows(self, at: Vec2) -> Bool {
  clearing = @clearing else return false
  spare = clearing.size / 2 - (@camera.to_window(at) - clearing.middle).abs()
  min(spare.x, spare.y) >= 12 * @camera.zoom
}

test "on a phone, picking Stage shows any troop's rock and all of the trees that it may use" {
  var session = Session { ..fresh_session(), clearing: below_card(260) }
  session.camera.resize(vec2(390, 760))
  for troop in copy session.world.troops {
    session.tap(:watch, troop.home)
    session.grant(:pick(:stage))
    session.advance(3, :paused)
    expect session.shows(troop.home) and session.camera.zoom > 1
    expect session.usable_trees().all(tree => session.shows(tree.middle()))
  }
}

test "from Go, the debate is kept out from under a growing card, until the viewer moves the view" {
  var session = staged_session()
  session.camera.resize(vec2(390, 760))
  spots = [waterberry, jackalberry].map(tree => session.world.orchard.trees[tree].middle())
  for height in [200, 300, 400] {
    session.clearing = below_card(F32(height))
    session.advance(3, :paused)
    expect session.shows(session.troop().home) and spots.all(spot => session.shows(spot))
  }

  // It doesn't bob up and down as the live count comes and goes.
  still = copy session.camera
  session.clearing = below_card(370)
  session.advance(3, :paused)
  expect session.camera == still

  session.grant(:zoom_by(4))
  session.advance(3, :paused)
  expect session.camera.zoom == still.zoom * 4

  session.tap(:watch, session.troop().home)
  session.advance(3, :paused)
  expect session.shows(session.troop().home) and spots.all(spot => session.shows(spot))
}

// Some phones' windows, and about what their panels leave.
const phones = [
  (vec2(320, 568), Area { middle: vec2(160, 240), size: vec2(296, 220) }),
  (vec2(568, 320), Area { middle: vec2(410, 70), size: vec2(290, 120) }),
  (vec2(844, 390), Area { middle: vec2(570, 130), size: vec2(520, 240) }),
  (vec2(390, 760), below_card(170)),
]

fn Session.shows_troop(self) -> Bool {
  @shows(@troop().home) and @troop().baboons.all(baboon => {
    baboon.trees_in_mind().all(tree => @shows(@world.orchard.trees[tree].middle()))
  })
}

test "on a phone, Watch shows any troop's rock and all of the trees that it has in mind" {
  (window, clearing) = phones[each(0..phones.size)]
  var session = fresh_session()
  session.lay_out(window, clearing)
  for troop in copy session.world.troops {
    session.tap(:watch, troop.home)
    session.advance(3, :paused)
    expect session.troop().home == troop.home and session.shows_troop()
    expect session.camera.zoom > 0.5
  }
}

type Few = Int where 0 <= it < 4

type Doing =
  | turn(phone: Few)
  | grow_card(rows: Few)
  | pick(Tool)
  | tap(place: u8)
  | go
  | stop
  | drag
  | zoom

test "a phone keeps the troop in view whatever the viewer does, until they move the view" (
  doings: List<Doing>,
) {
  set_time_limit(2m)
  var session = fresh_session(), tool = Tool.plant, phone = phones[0], is_moved = false
  for doing in [Doing.turn(0)] + doings {
    (earlier, window) = (copy session.camera, copy session.camera.window)
    var may_move = not is_moved
    match doing {
      :turn(number) => {
        phone = phones[number]
        session.lay_out(phone.0, phone.1)
      }
      :grow_card(rows) => {
        lost = vec2(0, F32(rows) * 18)
        session.lay_out(phone.0, Area {
          middle: phone.1.middle + lost / 2,
          size: phone.1.size - lost,
        })
      }
      :pick(picked) => {
        (tool, may_move) = (picked, may_move or picked == :stage)
        session.grant(:pick(picked))
      }
      :tap(place) => {
        trees = session.usable_trees()
        session.tap(tool, match tool {
          :plant => session.troop().home + shading.direction(F32(place)) * 120
          :watch => session.world.troops[place % 235].home
          _ if trees.is_empty() => session.troop().home
          _ => trees[place % trees.size].middle()
        })

        if tool == :watch { (is_moved, may_move) = (false, true) }
        if tool == :stage { may_move = false }
      }
      :go => session.grant(:go)
      :stop => session.grant(:stop)
      :drag => session.grant(:move(Motion { x: 0, y: 0, dx: 90, dy: -150 }))
      :zoom => session.grant(:zoom_by(2))
    }

    session.advance(3, :paused)
    if doing is :drag | :zoom { is_moved = true }
    is_staged = session.world.staging.is_on
    if not (may_move or is_staged or doing is :drag | :zoom) {
      expect session.camera.center == earlier.center
    }

    // The card may grow over a tree while a line-up is tapped out.
    is_fresh = doing is :pick(_) or session.camera.window != window
    if not is_moved and (tool != :stage or is_staged or is_fresh) { expect session.shows_troop() }
  }
}

test "a window with no room between its panels doesn't zoom out to look for some" {
  var session = Session(vec2(320, 256))
  opening = copy session.camera
  session.lay_out(vec2(320, 256), Area { middle: vec2(160, 60), size: vec2(296, 0) })
  session.advance(3, :paused)
  expect session.camera == opening
}

test "in a large window, the view stays where the opening and Watch put it" {
  var session = Session(vec2(1280, 800))
  opening = copy session.camera
  clearing = Area { middle: vec2(490, 388), size: vec2(956, 600) }
  session.lay_out(vec2(1280, 800), clearing)
  session.tap(:plant, session.troop().home + vec2(120, 20))
  session.advance(3, :paused)
  expect session.status.told_with(:plant) is some(:planted(_, _)) and session.camera == opening

  for number in 0..235 by 10 {
    session.tap(:watch, session.world.troops[number].home)
    goal = copy session.camera.goal
    session.advance(3, :paused)
    expect session.camera.center == goal?.center and session.camera.zoom == 4
  }
}

// ## Quick taps

// Steps between these come to just within half a second and 24 pixels, and to just beyond.
type Pause = Int where 0 <= it < 5
const pauses: List<F64> = [0, 200, 400, 500, 501]
type Place = Int where 0 <= it < 5
const places = [vec2(0, 0), vec2(10, 0), vec2(24, 0), vec2(25, 0), vec2(18, 18)]

type Act = tap(Pause, Place) | pick(Tool) | drag | zoom | next_tree | sweep

// All that a tap could change, as the viewer finds it.
fn Session.looks_like(self, other: Session) -> Bool {
  (@world.watched, @camera, @status) == (other.world.watched, other.camera, other.status)
    and @world.orchard == other.world.orchard
    and @world.staging == other.world.staging
}

test "every tap counts, but for a quick one on the same spot with Watch or Fell" (
  first_tool: Tool,
  acts: List<Act>,
) {
  set_time_limit(2m)
  var session = fresh_session()
  session.camera.zoom = 0.4
  session.grant(:pick(first_tool))

  // The model is handed only the taps that count.
  var model = copy session, tool = first_tool, time = 0.0, earlier: (Tool, Vec2)? = none
  for act in [Act.tap(0, 0)] + acts {
    request: Request = match act {
      :tap(pause, place) => {
        time += pauses[pause]
        :tap(Tap { pixel: vec2(300, 300) + places[place], time })
      }
      :pick(picked) => {
        tool = picked
        :pick(picked)
      }
      :drag => :move(Motion { x: 400, y: 300, dx: 30 })
      :zoom => :zoom_by(2)
      :next_tree => :aim_at_next_tree(vec2(400, 300))
      :sweep => :sweep
    }

    session.grant(request)
    if act is :tap(pause, place) {
      is_echo = earlier is some((was, at))
        and was == tool
        and pauses[pause] <= 500
        and (places[place] - at).length_squared() <= 24 * 24
      if tool is :plant | :stage or not is_echo {
        model.use_tool(model.camera.to_world(vec2(300, 300) + places[place]))
      }

      earlier = (tool, places[place])
    } else {
      model.grant(request)
      if act is :drag | :zoom | :next_tree { earlier = none }
    }

    session.advance(0.1, :paused)
    model.advance(0.1, :paused)
    expect session.looks_like(model)
  }
}

test "with Watch or Fell, a double click anywhere does exactly what one click does" {
  set_time_limit(2m)
  var start = staged_session()
  start.camera.zoom = each(4, 0.4)
  start.grant(:pick(each(Tool.watch, Tool.fell)))
  for x in 40..1280 by 240 {
    for y in 40..800 by 180 {
      var once = copy start
      first = Tap { pixel: vec2(F32(x), F32(y)), time: 0 }
      once.grant(:tap(first))
      once.advance(0.2, :paused)
      var twice = copy once
      twice.grant(:tap(Tap { pixel: first.pixel + vec2(6, 8), time: 200 }))
      expect twice.looks_like(once)
    }
  }
}

// ## Stray taps

test "a tap on a rock watches the troop that lives there, while another is passing" {
  var session = session_at(18)
  spot = vec2(2129, 902 - 5)
  expect session.world.troops.any(troop => {
    troop.baboons.size == 16 and troop.baboons.any(baboon => (baboon.at - spot).length() < 4)
  })

  session.tap(:watch, spot)
  expect session.troop().baboons.size == 17
  expect (session.troop().home - vec2(2129, 902)).length() < 1
}

test "with no line-up, a tap with nobody in reach watches the nearest troop" {
  var session = session_at(0)
  session.tap(:watch, session.camera.to_world(vec2(551, 198)))
  expect session.troop().baboons.size == 16 and session.status.told_with(:watch) is none
}

// The troop of the nearest of these places, if that's within reach.
fn nearest_of(places_held: [(Size, Vec2)], at: Vec2, reach: F32) -> Size? {
  (troop, place) = try places_held.min_by(held => (held.1 - at).length().ordered_bits())
  if (place - at).length() <= reach { troop } else { none }
}

test "Watch takes a rock in reach, or else an animal, or else keeps a line-up as it is" {
  set_time_limit(2m)
  var start = if each(false, true) { staged_session() } else { session_at(0) }
  has_party = start.line_up() != []
  start.advance(18, :normal)
  (zoom, reach) = each((4, 12), (2, 12), (0.8, 30))
  start.camera.zoom = F32(zoom)
  start.grant(:pick(:watch))

  var rocks = List<(Size, Vec2)>(), animals = List<(Size, Vec2)>()
  for number, troop in start.world.troops {
    rocks.push((number, troop.home))
    for baboon in troop.baboons { animals.push((number, baboon.at)) }
  }

  for place in 0..150 {
    at = start.troop().home + shading.direction(F32(place) * 2.4) * F32(place)
    var session = copy start
    session.tap(:watch, at)
    tapped = nearest_of(rocks, at, F32(reach)) else nearest_of(animals, at, F32(reach))
    if tapped is none and has_party {
      expect session.status.told_with(:watch) == :nobody_to_watch
      session.status.note(none)
      expect Session { ..session, last_tap: start.last_tap } == start
    } else {
      expect session.world.watched == (tapped else nearest_of(rocks + animals, at, 1e6))
      expect session.status.told_with(:watch) is none
      expect (session.line_up() != [])
        == (has_party and session.world.watched == start.world.watched)
    }
  }
}

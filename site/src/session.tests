import shading { vec2 }
import ./baboon { Activity }
import ./dilemma { dilemma_of }
import ./opening {
  crown_of, dilemma_in, eastern_jackalberry, far_fig, jackalberry, sourplum, southern_jackalberry,
  waterberry,
}
import ./record { Line, Record }
import ./viewer { fresh_session, session_at, staged_session, tap_at, tap_tree }
import ./words
import ./troop

test "the page opens on a troop that's just beginning to compromise" {
  session = Session(each(vec2(1280, 800), vec2(390, 800)))
  troop = session.world.watched_troop()
  expect session.report().mood is :compromising(_) and session.camera.sees(troop.home, 0)
  for proposal in troop.council.proposals {
    expect session.camera.sees(session.world.orchard.trees[proposal.tree].at, 0)
  }
}

test "a tree grows where the tap was, even in a pause, and a tap on its crown fells it" {
  var session = fresh_session()
  spot = session.world.troops[0].home + vec2(30, 5)
  tap_at(edit session, :plant, spot)
  session.advance(1, :paused)
  tree = session.world.orchard.trees.size - 1
  expect session.world.orchard.nearest(spot, 0.01) == tree
  expect session.world.orchard.trees[tree].growth == 1 and session.world.time == 0

  tap_at(edit session, :fell, spot - vec2(5, 12))
  expect not session.world.orchard.trees[tree].is_standing
}

test "fast forward runs eight times as fast" {
  var session = fresh_session()
  session.advance(1, :fast)
  expect session.world.time.is_near(8, 0.11)
}

fn Session.tally(self) -> List<Size> { @report().parties.map(party => party.supporters) }

fn Session.proposed_trees(self) -> List<Vec2> {
  @world.watched_troop().council.proposals.map(proposal => @world.orchard.trees[proposal.tree].at)
}

test "when the opening troop's favorite tree is felled, the troop changes its mind" {
  var session = Session(vec2(1280, 800))
  expect session.tally() == [2, 5, 3]
  trees = session.proposed_trees()
  tap_at(edit session, :fell, trees[1])
  expect session.status.told_with(:fell) == :felled(:jackalberry)
  expect session.tally() == [2, 0, 3] and session.report().undecided == 10

  dilemma = dilemma_in(session)
  expect dilemma.trees.map(tree => tree.at) == [trees[0], trees[2]]

  session.advance(20, :normal)
  expect session.tally() == [2, 0, 13]
}

fn Session.memories(self) -> List<List<Size>> {
  @world.troops.flat_map(troop => troop.baboons.map(baboon => baboon.trees_in_mind().sorted()))
}

test "trying out six trees leaves every memory as it was, and a grove can still be cleared" {
  set_time_limit(2m)
  var session = Session(vec2(1280, 800))
  (memories, grove) = (session.memories(), session.proposed_trees())
  home = session.world.watched_troop().home
  spots = List.filled_by(6, place => home + shading.direction(F32(place)) * 40)
  for spot in spots { expect session.world.plant(spot) is :planted(_, _) }
  for place in each([0, 1, 2, 3, 4, 5], [5, 4, 3, 2, 1, 0], [2, 5, 0, 3, 1, 4]) {
    expect session.world.fell(spots[place], 1) is :felled(_)
  }

  expect session.memories() == memories
  expect session.comes_to(:resting) and session.comes_to(:mustering)

  for tree in grove { expect session.world.fell(tree, 1) is :felled(_) }
  expect session.comes_to(:knows_no_trees)
  expect session.world.orchard.nearest(home, 130) is not none
}

// Whether the watched troop comes to be in this mood within a minute.
fn Session.comes_to(edit self, mood: report.Mood) -> Bool {
  for _ in 0..600 {
    if @report().mood == mood { return true }
    @advance(0.1, :normal)
  }

  false
}

// ## Staging

fn Session.line_up(self) -> List<(Size, Size)> {
  @world.staging.line_up.parties.map(party => (party.tree, party.supporters))
}

fn Session.run_until(edit self, is_done: fn(Session) -> Bool) {
  for _ in 0..3000 {
    if is_done(self) { return }
    @advance(0.1, :normal)
  }

  panic("it didn't happen in five minutes")
}

// Goes on until this run has just begun.
fn Session.run_to(edit self, run: Size) {
  @run_until(now => now.world.staging.progress(now.world.watched_troop()) == :running(run))
}

test "two with the alpha lose to four without, three times of three" {
  set_time_limit(4m)
  var session = staged_session(), unstaged = Session(vec2(1280, 800))
  while unstaged.world.watched_troop().phase is :traveling {
    expect session.world.staging.progress(session.world.watched_troop()) == :finishing_journey
    session.advance(0.1, :normal)
    unstaged.advance(0.1, :normal)
    expect session.world.watched_troop().baboons == unstaged.world.watched_troop().baboons
  }

  session.run_until(now => now.world.watched_troop().phase is :traveling)
  expect session.world.staging.record.runs == 0 and session.report().undecided == 9
  expect session.report().parties
      .map(party => (party.name.text(), party.supporters, party.has_alpha))
    == [("waterberry", 2, true), ("jackalberry", 4, false)]

  session.run_to(3)
  session.grant(:stop)
  session.run_until(now => now.world.watched_troop().phase is :resting)
  record = copy session.world.staging.record
  expect record.runs == 3 and record.wins == [0, 3]
  for line in record.lines {
    expect line is Line { angle: some(90), counts: [2, 13], broke_at: some(32..=38) }
  }

  session.grant(:sweep)
  session.run_until(now => now.world.watched_troop().phase is :mustering(_))
  session.run_until(now => now.world.watched_troop().phase is :resting)
  expect session.world.staging.record == record
}

test "each refusal has its own reason, and changes nothing" {
  var session = Session(vec2(1280, 800))
  session.grant(:go)
  expect session.status.told_with(:stage) == :refused(:no_parties)
  tap_tree(edit session, :stage, far_fig)
  expect session.status.told_with(:stage) == :refused(:out_of_sight)
  tap_at(edit session, :stage, session.world.watched_troop().home + vec2(-40, -20))
  expect session.status.told_with(:stage) == :nothing_to_stage
    and session.line_up() == []
    and not session.world.staging.is_on

  for tree in [waterberry, sourplum, jackalberry, southern_jackalberry] {
    tap_tree(edit session, :stage, tree)
  }

  expect session.status.told_with(:stage) is none
  tap_tree(edit session, :stage, eastern_jackalberry)
  expect session.status.told_with(:stage) == :refused(:fifth_party)
  tap_tree(edit session, :stage, sourplum, times: 10)
  expect session.status.told_with(:stage) is none
  tap_tree(edit session, :stage, sourplum)
  expect session.status.told_with(:stage) == :refused(:last_undecided)

  session.grant(:go)
  tap_tree(edit session, :stage, sourplum)
  expect session.status.told_with(:stage) == :refused(:locked)
  expect session.line_up()
    == [(waterberry, 1), (sourplum, 11), (jackalberry, 1), (southern_jackalberry, 1)]
}

test "the two who set out for the neighbors' tree learn it, and nobody else does in later runs" {
  set_time_limit(4m)
  var session = Session(vec2(1280, 800))
  tap_tree(edit session, :stage, jackalberry, times: 3)
  tap_tree(edit session, :stage, southern_jackalberry, times: 2)
  session.grant(:go)
  for run in 1..=3 {
    session.run_to(run)
    expect session.tally() == [3, 2]
    for member, baboon in session.world.watched_troop().baboons {
      is_going = session.world.watched_troop().destination(member) == southern_jackalberry
      expect baboon.known.has(southern_jackalberry) == is_going
      if is_going and run == 1 { expect baboon.trees_in_mind()[0] == southern_jackalberry }
    }
  }
}

test "felling a tree of the line-up removes its party, stops the staging and empties the record" {
  set_time_limit(4m)
  var session = staged_session()
  session.run_to(3)
  if each(false, true) {
    session.run_until(now => now.world.watched_troop().phase is :traveling)
  }

  tap_tree(edit session, :fell, waterberry)
  expect session.tally() == [0, 4] and session.report().mood == :at_a_loss
  expect session.line_up() == [(jackalberry, 4)] and session.world.staging.line_up.alpha is none

  session.run_until(now => now.report().undecided == 0)
  expect session.tally() == [0, 15]
  session.run_until(now => now.world.watched_troop().phase is :mustering(_))
  expect not session.world.staging.is_on and session.world.staging.record == Record(1)
}

test "after a felling before the first run, no staged run sets out until Go is pressed again" {
  set_time_limit(4m)
  var session = staged_session()
  tap_tree(edit session, :fell, waterberry)
  session.run_until(now => {
    expect now.world.watched_troop().phase is not :staged(_)
    now.world.time > 215
  })

  session.grant(:go)
  session.run_to(1)
  expect session.tally() == [4] and session.world.watched_troop().destination(0) is none
}

test "felling another tree, planting and watching the same troop stop nothing and clear nothing" {
  set_time_limit(4m)
  var session = staged_session()
  session.run_to(3)
  staging = copy session.world.staging
  tap_tree(edit session, :fell, sourplum)
  expect session.status.told_with(:fell) == :felled(:sourplum)
  tap_at(edit session, :plant, session.world.watched_troop().home + vec2(40, -20))
  expect session.status.told_with(:plant) is some(:planted(_, _))
  tap_at(edit session, :watch, session.world.watched_troop().home)
  expect session.world.staging == staging

  session.run_to(4)
  expect session.tally() == [2, 4] and session.world.staging.record.wins == [0, 3]
}

test "when another troop is watched, the first finishes its run and goes back to its own proposals" {
  set_time_limit(4m)
  var session = staged_session()
  session.run_to(2)
  first = copy session.world.watched
  tap_at(edit session, :watch, session.world.troops[120].home)
  expect session.world.watched == 120 and session.line_up() == []

  session.run_until(now => now.world.troops[first].phase is :traveling)
  expect session.world.troops[first].council.proposals.map(party => party.supporters) == [2, 4]
  session.run_until(now => now.world.troops[first].phase is :mustering(_))
  expect not session.world.staging.is_on and session.world.staging.record == Record(0)
}

test "an angle that's changed and put back in a pause still counts as changed" {
  set_time_limit(4m)
  var session = staged_session()
  session.grant(:set_limit(60))
  session.run_to(1)
  session.grant(:set_limit(60))
  session.run_to(2)
  for limit in [65, 60] { session.grant(:set_limit(Limit(limit))) }
  session.run_to(3)
  expect session.world.staging.record.lines.map(line => line.angle) == [none, some(60)]
}

test "the cross visits each standing tree in sight, clockwise, and then the first again" {
  var session = Session(vec2(1280, 800)), visited = List<Size?>()
  tap_tree(edit session, :fell, sourplum)
  session.camera.zoom = each(0.41, 4, 22)
  cross = each(vec2(640, 400), vec2(903.3, 121.7))
  for _ in 0..7 {
    session.grant(:aim_at_next_tree(cross))
    session.advance(1, :paused)
    visited.push(session.world.orchard.nearest(session.camera.to_world(cross), 7))
  }

  expect visited == [
    eastern_jackalberry,
    southern_jackalberry,
    opening.southwestern_sourplum,
    waterberry,
    jackalberry,
    opening.northeastern_jackalberry,
    eastern_jackalberry,
  ]
}

// ## Calling

fn Session.count_of(self, activity: Activity) -> Size {
  @world.watched_troop().baboons.count(baboon => baboon.activity == activity)
}

fn places_of(troop: troop.Troop) -> List<Vec2> { troop.baboons.map(baboon => baboon.at) }

fn Session.crops(self) -> List<Int> {
  [waterberry, jackalberry, sourplum].map(tree => Int(@world.orchard.trees[tree].fruit))
}

// Goes on until the called troop is home, which has to be within this many seconds.
fn Session.walk_home(edit self, within: Int) {
  for _ in 0..within * 10 {
    if @world.watched_troop().phase is :resting { break }

    report = @report()
    expect words.mood(report.mood) == "They've been called home." and not report.can_be_called
    expect report.parties == [] and report.side is none
    expect dilemma_of(@world.watched_troop(), @world.orchard) is none
    @advance(0.1, :normal)
  }

  expect @world.watched_troop().phase is :resting
  expect @world.watched_troop().baboons
    .all(baboon => (baboon.at - @world.watched_troop().home - baboon.seat).length() < 3)
}

test "called at once, the opening troop is home in three seconds, and in time proposes again" {
  var session = session_at(0)
  expect session.tally() == [2, 5, 3] and session.report().undecided == 5
  sitters = session.world.watched_troop().baboons.filter(baboon => baboon.activity == :resting)
  expect not sitters.is_empty() and session.report().can_be_called

  session.grant(:call_home)
  session.walk_home(3)
  expect sitters.all(
    was => (session.world.watched_troop().baboons[was.rank].at - was.at).length() < 0.01
  )
  expect session.world.watched_troop().baboons.all(baboon => baboon.hunger > 0.5)
  expect session.comes_to(:mustering) and session.report().can_be_called
}

test "a call in a pause moves nobody till it ends, and a second one or another troop is unaffected" {
  set_time_limit(2m)
  var session = session_at(5)
  var uncalled = copy session
  expect session.report().undecided == 5
  session.grant(:call_home)
  session.advance(3, :paused)
  expect session.report().mood == :called and session.world.totals == uncalled.world.totals
  expect session.world.watched_troop().baboons.map(baboon => baboon.was_at(session.world.lag))
    == uncalled.world.watched_troop().baboons.map(baboon => baboon.was_at(uncalled.world.lag))

  session.advance(1, :normal)
  on_the_way = copy session
  session.grant(:call_home)
  expect session == on_the_way
  session.walk_home(4)

  session.run_until(now => now.world.time >= 160)
  uncalled.run_until(now => now.world.time >= 160)
  for number, troop in session.world.troops {
    expect (troop == uncalled.world.troops[number]) == (number != session.world.watched)
  }
}

test "twelve who are called while they look for fruit go without, and keep their favorites" {
  var session = session_at(17)
  before = copy session.world.watched_troop().baboons
  expect session.count_of(:feeding) == 12 and session.report().side is not none
  session.grant(:call_home)
  session.walk_home(10)
  expect session.world.watched_troop().baboons.map(baboon => (baboon.hunger, baboon.known))
    == before.map(baboon => (baboon.hunger, baboon.known))
  expect session.crops()[..2] == [orchard.full_crop, orchard.full_crop]
}

test "after a call, ten who have eaten walk home as they would have, and five take nothing" {
  var session = session_at(20)
  var uncalled = copy session
  fed = session.world.watched_troop().baboons
    .filter(baboon => baboon.hunger < 0.5)
    .map(baboon => baboon.rank)
  expect fed.size == 10
  session.grant(:call_home)
  while session.world.watched_troop().phase is :called {
    crops = session.crops()
    session.advance(0.1, :normal)
    uncalled.advance(0.1, :normal)
    for tree, fruit in session.crops() { expect fruit >= crops[tree] }
    for member, baboon in session.world.watched_troop().baboons {
      if fed.has(member) {
        expect baboon.at == uncalled.world.watched_troop().baboons[member].at
      } else {
        expect baboon.hunger == 1
      }
    }
  }
}

test "a resting troop can't be called, and a call in the muster keeps the undecided at the rock" {
  var session = session_at(34)
  resting = copy session
  expect session.report().mood == :resting and not session.report().can_be_called
  session.grant(:call_home)
  expect session == resting

  session.advance(4, :normal)
  expect session.report().mood == :mustering and session.report().undecided == 7
  sitters = session.world.watched_troop().baboons.filter(baboon => baboon.activity == :resting)
  session.grant(:call_home)
  expect sitters.size == 7 and session.count_of(:going_home) == 8
  session.walk_home(4)
  expect sitters.all(
    was => (session.world.watched_troop().baboons[was.rank].at - was.at).length() < 0.01
  )
}

test "a call just after Go brings the first run within four seconds" {
  var session = staged_session()
  session.grant(:call_home)
  expect session.report().mood == :called
  session.advance(4, :normal)
  expect session.world.staging.progress(session.world.watched_troop()) == :running(1)

  session.run_until(now => now.world.staging.record.runs == 1)
  expect session.world.staging.record.lines[0]
    is Line { angle: some(90), counts: [2, 13], broke_at: some(32..=38) }
}

test "a staged run that's called home gets no line, and is run again unless Stop was pressed" {
  set_time_limit(4m)
  var session = staged_session()
  session.run_to(2)
  session.advance(each(0, 10, 28), :normal)
  is_stopped = each(false, true)
  if is_stopped { session.grant(:stop) }
  (record, line_up) = (copy session.world.staging.record, session.line_up())
  session.grant(:call_home)
  session.walk_home(10)
  expect session.world.staging.record == record and session.line_up() == line_up

  session.run_until(now => now.world.watched_troop().phase is not :resting)
  expect session.world.staging.progress(session.world.watched_troop())
    == if is_stopped { :stopped } else { :running(2) }
  if not is_stopped { expect session.tally() == [2, 4] }
}

test "a call that comes as the last of a run gets home is too late, and the run has its line" {
  var session = staged_session()
  session.run_to(1)
  session.run_until(now => now.count_of(:resting) == 15)
  session.grant(:call_home)
  expect session.world.watched_troop().phase is :traveling
  session.advance(0.2, :normal)
  expect session.world.staging.record.runs == 1
}

test "felling a tree and watching another troop don't change the way home, or call the other" {
  var session = session_at(10)
  (first, second) = (copy session.world.watched, 120)
  session.grant(:call_home)
  session.advance(1, :normal)
  var only_called = copy session
  tap_tree(edit session, :fell, jackalberry)
  tap_at(edit session, :watch, session.world.troops[second].home)
  expect session.status.told_with(:fell) == :felled(:jackalberry)
    and session.world.watched == second
  expect session.report().can_be_called

  while only_called.world.watched_troop().phase is :called {
    session.advance(0.1, :normal)
    only_called.advance(0.1, :normal)
    expect places_of(session.world.troops[first]) == places_of(only_called.world.watched_troop())
    expect session.world.watched_troop() == only_called.world.troops[second]
  }

  session.grant(:call_home)
  expect session.report().mood == :called and session.world.troops[first].phase is :resting
}

// ## Quick taps

// Steps between these come to just within half a second and 24 pixels, and to just beyond.
type Pause = Int where 0 <= it < 5
const pauses: List<F64> = [0, 200, 400, 500, 501]
type Place = Int where 0 <= it < 5
const places = [vec2(0, 0), vec2(10, 0), vec2(24, 0), vec2(25, 0), vec2(18, 18)]

type Act = tap(Pause, Place) | pick(Tool) | drag | zoom | next_tree | sweep

// All that a tap could change, as the viewer finds it.
fn Session.looks_like(self, other: Session) -> Bool {
  (@world.watched, @camera, @status) == (other.world.watched, other.camera, other.status)
    and @world.orchard == other.world.orchard
    and @world.staging == other.world.staging
}

test "every tap counts, but for a quick one on the same spot with Watch or Fell" (
  first_tool: Tool,
  acts: List<Act>,
) {
  set_time_limit(2m)
  var session = fresh_session()
  session.camera.zoom = 0.4
  session.grant(:pick(first_tool))

  // The model is handed only the taps that count.
  var model = copy session, tool = first_tool, time = 0.0, earlier: (Tool, Vec2)? = none
  for act in [Act.tap(0, 0)] + acts {
    request: Request = match act {
      :tap(pause, place) => {
        time += pauses[pause]
        :tap(Tap { pixel: vec2(300, 300) + places[place], time })
      }
      :pick(picked) => {
        tool = picked
        :pick(picked)
      }
      :drag => :move(Motion { x: 400, y: 300, dx: 30 })
      :zoom => :zoom_by(2)
      :next_tree => :aim_at_next_tree(vec2(400, 300))
      :sweep => :sweep
    }

    session.grant(request)
    if act is :tap(pause, place) {
      is_echo = earlier is some((was, at))
        and was == tool
        and pauses[pause] <= 500
        and (places[place] - at).length_squared() <= 24 * 24
      if tool is :plant | :stage or not is_echo {
        model.use_tool(model.camera.to_world(vec2(300, 300) + places[place]))
      }

      earlier = (tool, places[place])
    } else {
      model.grant(request)
      if act is :drag | :zoom | :next_tree { earlier = none }
    }

    session.advance(0.1, :paused)
    model.advance(0.1, :paused)
    expect session.looks_like(model)
  }
}

test "with Watch or Fell, a double click anywhere does exactly what one click does" {
  set_time_limit(2m)
  var start = staged_session()
  start.camera.zoom = each(4, 0.4)
  start.grant(:pick(each(Tool.watch, Tool.fell)))
  for x in 40..1280 by 240 {
    for y in 40..800 by 180 {
      var once = copy start
      first = Tap { pixel: vec2(F32(x), F32(y)), time: 0 }
      once.grant(:tap(first))
      once.advance(0.2, :paused)
      var twice = copy once
      twice.grant(:tap(Tap { pixel: first.pixel + vec2(6, 8), time: 200 }))
      expect twice.looks_like(once)
    }
  }
}

// ## Stray taps

test "a tap on a rock watches the troop that lives there, while another is passing" {
  var session = session_at(18)
  spot = vec2(2129, 902 - 5)
  expect session.world.troops.any(troop => {
    troop.baboons.size == 16 and troop.baboons.any(baboon => (baboon.at - spot).length() < 4)
  })

  tap_at(edit session, :watch, spot)
  expect session.world.watched_troop().baboons.size == 17
  expect (session.world.watched_troop().home - vec2(2129, 902)).length() < 1
}

test "with no line-up, a tap with nobody in reach watches the nearest troop" {
  var session = session_at(0)
  tap_at(edit session, :watch, session.camera.to_world(vec2(551, 198)))
  expect session.world.watched_troop().baboons.size == 16
    and session.status.told_with(:watch) is none
}

// The troop of the nearest of these places, if that's within reach.
fn nearest_of(places_held: [(Size, Vec2)], at: Vec2, reach: F32) -> Size? {
  (troop, place) = try places_held.min_by(held => (held.1 - at).length().ordered_bits())
  if (place - at).length() <= reach { troop } else { none }
}

test "Watch takes a rock in reach, or else an animal, or else keeps a line-up as it is" {
  set_time_limit(2m)
  var start = if each(false, true) { staged_session() } else { session_at(0) }
  has_party = start.line_up() != []
  start.advance(18, :normal)
  (zoom, reach) = each((4, 12), (2, 12), (0.8, 30))
  start.camera.zoom = F32(zoom)
  start.grant(:pick(:watch))

  var rocks = List<(Size, Vec2)>(), animals = List<(Size, Vec2)>()
  for number, troop in start.world.troops {
    rocks.push((number, troop.home))
    for baboon in troop.baboons { animals.push((number, baboon.at)) }
  }

  for place in 0..150 {
    at = start.world.watched_troop().home + shading.direction(F32(place) * 2.4) * F32(place)
    var session = copy start
    tap_at(edit session, :watch, at)
    tapped = nearest_of(rocks, at, F32(reach)) else nearest_of(animals, at, F32(reach))
    if tapped is none and has_party {
      expect session.status.told_with(:watch) == :nobody_to_watch
      session.status.note(none)
      expect Session { ..session, last_tap: start.last_tap } == start
    } else {
      expect session.world.watched == (tapped else nearest_of(rocks + animals, at, 1e6))
      expect session.status.told_with(:watch) is none
      expect (session.line_up() != [])
        == (has_party and session.world.watched == start.world.watched)
    }
  }
}

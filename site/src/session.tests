import shading { vec2 }
import ./opening {
  dilemma_in, eastern_jackalberry, jackalberry, sourplum, southern_jackalberry, waterberry,
}
import ./viewer {
  comes_to, fresh_session, parties_in, session_at, staged_session, tally, tap_at, tap_tree,
}

test "the page opens on a troop that's just beginning to compromise" {
  session = Session(each(vec2(1280, 800), vec2(390, 800)))
  troop = session.world.watched_troop()
  expect session.report().mood is :compromising(_) and session.camera.sees(troop.home, 0)
  for proposal in troop.council.proposals {
    expect session.camera.sees(session.world.orchard.trees[proposal.tree].at, 0)
  }
}

test "fast forward runs eight times as fast" {
  var session = fresh_session()
  session.advance(1, :fast)
  expect session.world.time.is_near(8, 0.11)
}

test "the cross visits each standing tree in sight, clockwise, and then the first again" {
  var session = session_at(0), visited = List<Size?>()
  tap_tree(edit session, :fell, sourplum)
  session.camera.zoom = each(0.41, 4, 22)
  cross = each(vec2(640, 400), vec2(903.3, 121.7))
  for _ in 0..7 {
    session.grant(:aim_at_next_tree(cross))
    session.advance(1, :paused)
    visited.push(session.world.orchard.nearest(session.camera.to_world(cross), 7))
  }

  expect visited == [
    eastern_jackalberry,
    southern_jackalberry,
    opening.southwestern_sourplum,
    waterberry,
    jackalberry,
    opening.northeastern_jackalberry,
    eastern_jackalberry,
  ]
}

// ## Planting and felling

test "a tree grows where the tap was, even in a pause, and a tap on its crown fells it" {
  var session = fresh_session()
  spot = session.world.troops[0].home + vec2(30, 5)
  tap_at(edit session, :plant, spot)
  session.advance(1, :paused)
  tree = session.world.orchard.trees.size - 1
  expect session.world.orchard.nearest(spot, 0.01) == tree
  expect session.world.orchard.trees[tree].growth == 1 and session.world.time == 0

  tap_at(edit session, :fell, spot - vec2(5, 12))
  expect not session.world.orchard.trees[tree].is_standing
}

test "when the opening troop's favorite tree is felled, the troop changes its mind" {
  var session = session_at(0)
  expect tally(session) == [2, 5, 3]
  expect session.world.watched_troop().proposed_trees() == [waterberry, jackalberry, sourplum]
  tap_tree(edit session, :fell, jackalberry)
  expect session.status.told_with(:fell) == :felled(:jackalberry)
  expect tally(session) == [2, 0, 3] and session.report().undecided == 10

  dilemma = dilemma_in(session)
  expect dilemma.trees == [waterberry, sourplum].map(tree => session.world.orchard.trees[tree])

  session.advance(20, :normal)
  expect tally(session) == [2, 0, 13]
}

fn Session.memories(self) -> List<List<Size>> {
  @world.troops.flat_map(troop => troop.baboons.map(baboon => baboon.trees_in_mind().sorted()))
}

test "trying out six trees leaves every memory as it was, and a grove can still be cleared" {
  set_time_limit(2m)
  var session = session_at(0)
  (memories, grove) = (session.memories(), session.world.watched_troop().proposed_trees())
  home = session.world.watched_troop().home
  spots = List.filled_by(6, place => home + shading.direction(F32(place)) * 40)
  for spot in spots { expect session.world.plant(spot) is :planted(_, _) }
  for place in each([0, 1, 2, 3, 4, 5], [5, 4, 3, 2, 1, 0], [2, 5, 0, 3, 1, 4]) {
    expect session.world.fell(spots[place], 1) is :felled(_)
  }

  expect session.memories() == memories
  expect comes_to(edit session, :resting) and comes_to(edit session, :mustering)

  for tree in grove {
    expect session.world.fell(session.world.orchard.trees[tree].at, 1) is :felled(_)
  }

  expect comes_to(edit session, :knows_no_trees)
  expect session.world.orchard.nearest(home, 130) is not none
}

// ## Quick taps

// Steps between these come to just within half a second and 24 pixels, and to just beyond.
type Pause = Int where 0 <= it < 5
const pauses: List<F64> = [0, 200, 400, 500, 501]
type Place = Int where 0 <= it < 5
const places = [vec2(0, 0), vec2(10, 0), vec2(24, 0), vec2(25, 0), vec2(18, 18)]

type Act = tap(Pause, Place) | pick(Tool) | drag | zoom | next_tree | sweep

// All that a tap could change, as the viewer finds it.
fn Session.looks_like(self, other: Session) -> Bool {
  (@world.watched, @camera, @status) == (other.world.watched, other.camera, other.status)
    and @world.orchard == other.world.orchard
    and @world.staging == other.world.staging
}

test "every tap counts, but for a quick one on the same spot with Watch or Fell" (
  first_tool: Tool,
  acts: List<Act>,
) {
  set_time_limit(2m)
  var session = fresh_session()
  session.camera.zoom = 0.4
  session.grant(:pick(first_tool))

  // The model is handed only the taps that count.
  var model = copy session, tool = first_tool, time = 0.0, earlier: (Tool, Vec2)? = none
  for act in [Act.tap(0, 0)] + acts {
    request: Request = match act {
      :tap(pause, place) => {
        time += pauses[pause]
        :tap(Tap { pixel: vec2(300, 300) + places[place], time })
      }
      :pick(picked) => {
        tool = picked
        :pick(picked)
      }
      :drag => :move(Motion { x: 400, y: 300, dx: 30 })
      :zoom => :zoom_by(2)
      :next_tree => :aim_at_next_tree(vec2(400, 300))
      :sweep => :sweep
    }

    session.grant(request)
    if act is :tap(pause, place) {
      is_echo = earlier is some((was, at))
        and was == tool
        and pauses[pause] <= 500
        and (places[place] - at).length_squared() <= 24 * 24
      if tool is :plant | :stage or not is_echo {
        model.use_tool(model.camera.to_world(vec2(300, 300) + places[place]))
      }

      earlier = (tool, places[place])
    } else {
      model.grant(request)
      if act is :drag | :zoom | :next_tree { earlier = none }
    }

    session.advance(0.1, :paused)
    model.advance(0.1, :paused)
    expect session.looks_like(model)
  }
}

test "with Watch or Fell, a double click anywhere does exactly what one click does" {
  set_time_limit(2m)
  var start = staged_session()
  start.camera.zoom = each(4, 0.4)
  start.grant(:pick(each(Tool.watch, Tool.fell)))
  for x in 40..1280 by 240 {
    for y in 40..800 by 180 {
      var once = copy start
      first = Tap { pixel: vec2(F32(x), F32(y)), time: 0 }
      once.grant(:tap(first))
      once.advance(0.2, :paused)
      var twice = copy once
      twice.grant(:tap(Tap { pixel: first.pixel + vec2(6, 8), time: 200 }))
      expect twice.looks_like(once)
    }
  }
}

// ## Stray taps

test "a tap on a rock watches the troop that lives there, while another is passing" {
  var session = session_at(18)
  spot = vec2(2129, 902 - 5)
  expect session.world.troops.any(troop => {
    troop.baboons.size == 16 and troop.baboons.any(baboon => (baboon.at - spot).length() < 4)
  })

  tap_at(edit session, :watch, spot)
  expect session.world.watched_troop().baboons.size == 17
  expect (session.world.watched_troop().home - vec2(2129, 902)).length() < 1
}

test "with no line-up, a tap with nobody in reach watches the nearest troop" {
  var session = session_at(0)
  tap_at(edit session, :watch, session.camera.to_world(vec2(551, 198)))
  expect session.world.watched_troop().baboons.size == 16
    and session.status.told_with(:watch) is none
}

// The troop of the nearest of these places, if that's within reach.
fn nearest_of(places_held: [(Size, Vec2)], at: Vec2, reach: F32) -> Size? {
  (troop, place) = try places_held.min_by(held => (held.1 - at).length().ordered_bits())
  if (place - at).length() <= reach { troop } else { none }
}

test "Watch takes a rock in reach, or else an animal, or else keeps a line-up as it is" {
  set_time_limit(2m)
  var start = if each(false, true) { staged_session() } else { session_at(0) }
  has_party = parties_in(start) != []
  start.advance(18, :normal)
  (zoom, reach) = each((4, 12), (2, 12), (0.8, 30))
  start.camera.zoom = F32(zoom)
  start.grant(:pick(:watch))

  var rocks = List<(Size, Vec2)>(), animals = List<(Size, Vec2)>()
  for number, troop in start.world.troops {
    rocks.push((number, troop.home))
    for baboon in troop.baboons { animals.push((number, baboon.at)) }
  }

  for place in 0..150 {
    at = start.world.watched_troop().home + shading.direction(F32(place) * 2.4) * F32(place)
    var session = copy start
    tap_at(edit session, :watch, at)
    tapped = nearest_of(rocks, at, F32(reach)) else nearest_of(animals, at, F32(reach))
    if tapped is none and has_party {
      expect session.status.told_with(:watch) == :nobody_to_watch
      session.status.note(none)
      expect Session { ..session, last_tap: start.last_tap } == start
    } else {
      expect session.world.watched == (tapped else nearest_of(rocks + animals, at, 1e6))
      expect session.status.told_with(:watch) is none
      expect (parties_in(session) != [])
        == (has_party and session.world.watched == start.world.watched)
    }
  }
}

import shading { Vec2, vec2 }
import test_tabs { BrowserTab, css, open_tab, role, wait }
import ./browsing { drag, open_paused, status, tap_at, twin_of }
import ./compass { Bearing }
import ./controls
import ./dilemma { point_on_arc }
import ./draw/shapes
import ./looking { Hue, color_at, hue_at, skip }
import ./opening { dilemma_in }
import ./orchard { Species }
import ./session { Session }
import ./tracks { Ink, Mark }

with test_tabs

test "without WebGPU, the page says so" {
  set_time_limit(4m)
  tab = open_tab("/")
  wait(100ms)
  expect tab.is_visible("This page needs WebGPU.")
}

test "the keys change the tool, the pace and the angle" {
  set_time_limit(4m)
  tab = open_tab("/")
  tab.press("f")
  expect status(tab) == "Tap a tree to fell it."
  tab.press("k")
  expect tab.attribute("Pause", "aria-pressed") == "true"

  tab.press("[")
  expect tab.texts(css(".angle b")) == ["85°"]
  tab.type("Angle", "158")
  tab.press("]")
  expect tab.texts(css(".angle b")) == ["160°"]
}

test "a held key goes on turning the angle, and leaves every other setting as one press does" {
  set_time_limit(4m)
  tab = open_tab("/")
  for command in controls.commands {
    tab.key_down(command.keys)
    pressed_once = tab.screen()
    tab.key_repeat(command.keys)
    expect (tab.screen() != pressed_once) == (command.id is :widen(_))
    tab.key_up(command.keys)
  }
}

test "beyond the set angle, the card says what the undecided do" {
  set_time_limit(4m)
  tab = open_tab("/")
  tab.type("Angle", "20")
  wait(100ms)
  expect tab.texts(css(".troop p"))
    == ["The angle is too wide. They pick the direction with the most supporters."]
}

test "the help opens and closes" {
  set_time_limit(4m)
  tab = open_tab("/")
  tab.click("Help")
  expect tab.is_visible(css("h2", text: "How baboons decide"))
  expect tab.screen().contains("pick the direction with the most supporters")
  for phrase in ["Pick Stage", "Press Go", "The record", "Stage a debate", "the next tree"] {
    expect tab.has_text(role(:dialog), phrase)
  }

  for phrase in ["Call home", "goes without", "Call the watched troop home"] {
    expect tab.has_text(role(:dialog), phrase)
  }

  tab.click("Close")
  expect not tab.is_visible(css("h2", text: "How baboons decide"))
}

// Things cover one another here and there, so this asks that most of the places have the hue.
fn mostly_shows(tab: BrowserTab, twin: Session, places: [Vec2], hue: Hue) -> Bool {
  2 * places.count(at => hue_at(tab, twin.camera, at) == hue) > places.size
}

// The middles of about a dozen marks of this ink, from all over the window.
fn inked_places(twin: Session, marks: [Mark], ink: Ink) -> List<Vec2> {
  in_view = marks.filter(mark => mark.ink == ink and twin.camera.sees(mark.to, -13))
  var places = List<Vec2>()
  for number, mark in in_view {
    if number % (in_view.size / 12 + 1) == 0 { places.push(mark.from.mix(mark.to, 0.5)) }
  }

  places
}

// Drags the view to the nearest mark of this ink, unless there are some in the window already.
fn bring_into_view(tab: BrowserTab, edit twin: Session, marks: [Mark], ink: Ink) {
  if not inked_places(twin, marks, ink).is_empty() { return }

  offsets = marks.filter(mark => mark.ink == ink).map(mark => mark.to - twin.camera.center)
  nearest = offsets.min_by(offset => offset.length().ordered_bits()) else panic("no such mark")
  twin.grant(drag(tab, -nearest * twin.camera.zoom))
}

// A spot in the first view, to the left of the watched troop.
fn open_ground(twin: Session) -> Vec2 { twin.camera.to_world(vec2(180, 330)) }

// The middles of five dashes in the line of sight to a tree. One begins every two paces from it.
fn line_of_sight(tree: Vec2, follower: Vec2) -> List<Vec2> {
  List.filled_by(5, dash => tree + (follower - tree).normalize_or_zero() * (20.4 + F32(dash) * 8))
}

test "the first picture has ground, rocks, trees, baboons and every kind of track" {
  set_time_limit(16m)
  tab = open_paused(900, 800, gpu: :drawing)
  var twin = twin_of(tab)
  marks = twin.world.take_marks()
  troop = twin.world.watched_troop()
  expect hue_at(tab, twin.camera, open_ground(twin)) == :dark
  expect color_at(tab, twin.camera, open_ground(twin)).b > 35

  stone = color_at(tab, twin.camera, troop.home + vec2(-5.3, -7.9))
  expect stone.r > 95 and stone.b > stone.g > 80

  for proposal in troop.council.proposals {
    tree = twin.world.orchard.trees[proposal.tree]
    crown = List.filled_by(7, step => tree.at + vec2(F32(step) - 3, -9.5))
    expect crown.all(at => color_at(tab, twin.camera, at).g > 55)
    expect hue_at(tab, twin.camera, tree.at + vec2(2, -1)) == :fruit(tree.species)

    chest = troop.baboons[proposal.proposer].was_at(twin.world.lag) - vec2(0, 1.6)
    expect hue_at(tab, twin.camera, chest) == :fruit(tree.species)
  }

  followers = troop.baboons.filter(baboon => baboon.activity == :compromising and baboon.rank > 0)
  expect followers.any(baboon => color_at(tab, twin.camera, baboon.at - vec2(0, 1.6)).r > 215)

  expect mostly_shows(tab, twin, inked_places(twin, marks, :compromise), :gold)
  expect mostly_shows(tab, twin, inked_places(twin, marks, :parting), :white)
  bring_into_view(tab, edit twin, marks, :retreat)
  expect mostly_shows(tab, twin, inked_places(twin, marks, :retreat), :gray)
  for species in Species.all {
    bring_into_view(tab, edit twin, marks, :decision(species))
    expect mostly_shows(tab, twin, inked_places(twin, marks, :decision(species)), :fruit(species))
  }
}

test "the card and the totals follow the watched troop to its decision" {
  set_time_limit(16m)
  tab = open_paused(900, 800, gpu: :drawing)
  var twin = twin_of(tab)
  expect tab.texts(css(".totals")) == [words.totals(twin.world.totals)]
  expect tab.texts(css(".troop h2")) == ["Watching a troop of 15"]
  expect tab.texts(css(".troop p")) == [words.mood(twin.report().mood)]
  expect tab.texts(css(".troop li > span:first-child"))
    == ["waterberry", "jackalberry", "sourplum", "undecided"]
  expect tab.texts(css(".troop b")) == ["2", "5", "3", "5"] and tab.count(css(".heads i")) == 15
  expect tab.count(css(".troop svg")) == 1 and tab.count(css(".for-jackalberry svg")) == 1

  tab.click("Pause")
  skip(tab, 18s)
  twin.advance(18, :normal)
  expect twin.report().undecided == 0
  expect tab.texts(css(".side-taken")) == ["A follower picked jackalberry (5) over sourplum (3)."]
  expect tab.texts(css(".troop b")) == twin.report().parties.map(party => "{party.supporters}")
}

test "the card lists a felled party, and no line of sight runs to the stump" {
  set_time_limit(16m)
  tab = open_paused(900, 800, gpu: :drawing)
  twin = twin_of(tab)
  dilemma = dilemma_in(twin)
  stump = dilemma.trees[2].at
  dashes = line_of_sight(stump, dilemma.at)
  tab.click("Sweep the tracks away")
  skip(tab, 500ms)
  expect mostly_shows(tab, twin, dashes, :fruit(:jackalberry))

  tab.click("Fell")
  tap_at(tab, twin.camera.to_window(stump))
  skip(tab, 2s)
  expect tab.texts(css(".troop p")) == ["A party has lost its tree, and has to think again."]
  expect tab.texts(css(".troop b, .troop em")) == ["2", "felled", "3", "10"]
  expect tab.texts(css(".totals")) == [words.totals(twin.world.totals)]
  expect dashes.all(at => hue_at(tab, twin.camera, at) != :fruit(:jackalberry))

  tab.click("Pause")
  skip(tab, 18s)
  expect tab.texts(css(".troop b, .troop em")) == ["2", "felled", "13"]
}

test "a call in a pause takes the curve, the wedge and the lines of sight out of the picture" {
  set_time_limit(16m)
  tab = open_paused(900, 800, gpu: :drawing)
  twin = twin_of(tab)
  dilemma = dilemma_in(twin)
  (left, right) = (dilemma.trees[0].at, dilemma.trees[2].at)
  curve = List.filled_by(5, dash => point_on_arc(left, right, 90, (F32(dash) + 10.5) / 40))
  sight = line_of_sight(left, dilemma.at)
  in_wedge = dilemma.at + compass.unit_vector(dilemma.fan.middle()) * 8
  tab.click("Sweep the tracks away")
  skip(tab, 500ms)
  expect curve.all(at => color_at(tab, twin.camera, at).r > 150)
  expect mostly_shows(tab, twin, sight, :fruit(:waterberry))
  lit = color_at(tab, twin.camera, in_wedge)

  tab.click("Call home")
  skip(tab, 500ms)
  expect tab.texts(css(".live")) == ["They've been called home."] and tab.is_disabled("Call home")
  expect (curve + sight).all(at => hue_at(tab, twin.camera, at) == :dark)
  expect color_at(tab, twin.camera, in_wedge).r < lit.r - 10
  expect tab.texts(css(".totals")) == [words.totals(twin.world.totals)]
}

test "the angle moves the breaking curve and opens the wedge, and sweeping starts the tracks afresh" {
  set_time_limit(16m)
  tab = open_paused(900, 800, gpu: :drawing)
  var twin = twin_of(tab)
  old_marks = twin.world.take_marks()
  old_tracks = inked_places(twin, old_marks, :compromise)
  dilemma = dilemma_in(twin)
  (left, right) = (dilemma.trees[0].at, dilemma.trees[2].at)
  curve = List.filled_by(20, dash => point_on_arc(left, right, 140, (F32(dash) + 10.5) / 40))
  flank = dilemma.at + compass.unit_vector((dilemma.fan.middle() + 62) % 360) * 13

  tab.click("Sweep the tracks away")
  skip(tab, 500ms)
  expect mostly_shows(tab, twin, old_tracks, :dark) and mostly_shows(tab, twin, curve, :dark)
  outside_wedge = color_at(tab, twin.camera, flank)

  tab.type("Angle", "140")
  skip(tab, 500ms)
  expect curve.count(at => color_at(tab, twin.camera, at).r > 150) > 15
  expect color_at(tab, twin.camera, flank).r > outside_wedge.r + 10

  // These tracks are too new to have been put in a batch.
  tab.click("Pause")
  skip(tab, 2500ms)
  twin.world.set_limit(140)
  twin.advance(2.5, :normal)
  newest_marks = twin.world.take_marks()
  expect inked_places(twin, newest_marks, :compromise)
    .all(at => color_at(tab, twin.camera, at).r > 55)
  expect mostly_shows(tab, twin, inked_places(twin, newest_marks, :compromise), :gold)

  tab.click("Fast forward")
  skip(tab, 1500ms)
  wait(500ms)
  twin.advance(2, :fast)
  new_marks = twin.world.take_marks()
  expect mostly_shows(tab, twin, inked_places(twin, new_marks, :parting), :white)
}

test "the watched troop has a ring around its rock, and a line of sight to each proposed tree" {
  set_time_limit(16m)
  tab = open_paused(900, 800, gpu: :drawing)
  twin = twin_of(tab)
  troop = twin.world.watched_troop()
  dilemma = dilemma_in(twin)
  tab.click("Sweep the tracks away")
  skip(tab, 500ms)

  expect dilemma.trees.size == 3
  for tree in dilemma.trees {
    toward_follower = (dilemma.at - tree.at).normalize_or_zero()
    dashes = line_of_sight(tree.at, dilemma.at)
    expect mostly_shows(tab, twin, dashes, :fruit(tree.species))
    expect mostly_shows(tab, twin, dashes[..3].map(at => at + toward_follower), :dark)
  }

  ticks =
    [0, 40, 90, 140, 180].map(bearing => troop.home + compass.unit_vector(Bearing(bearing)) * 15.5)
  gaps = [5, 95, 175].map(bearing => troop.home + compass.unit_vector(Bearing(bearing)) * 15.5)
  expect mostly_shows(tab, twin, ticks, :gray) and mostly_shows(tab, twin, gaps, :dark)
}

// Whether white surrounds a place, at least 12 pixels out from it and no more than `reach`. A
// baboon may be standing in front of one side.
fn is_marked(tab: BrowserTab, twin: Session, at: Vec2, reach: Int) -> Bool {
  sides = [45, 135, 225, 315].count(bearing => {
    one_pixel = compass.unit_vector(Bearing(bearing)) / twin.camera.zoom
    for pixels in 12..=reach {
      if hue_at(tab, twin.camera, at + one_pixel * F32(pixels)) == :white { return true }
    }

    false
  })

  sides >= 3
}

fn zoom(tab: BrowserTab, edit twin: Session, button: Str, factor: F32) {
  tab.click(button)
  skip(tab, 3s)
  twin.grant(:zoom_by(factor))
  twin.advance(3, :paused)
}

test "after Show all, the watched troop has a mark 24 pixels across, which moves to the next one" {
  set_time_limit(16m)
  (width, height) = each((1280, 800), (390, 760))
  tab = open_paused(width, height, gpu: :drawing)
  var twin = twin_of(tab)
  (first, second) = (twin.world.watched_troop().home, twin.world.troops[120].home)
  zoom(tab, edit twin, "Show all", 0)
  expect is_marked(tab, twin, first, 30) and not is_marked(tab, twin, second, 30)

  tab.click("Watch")
  tap_at(tab, twin.camera.to_window(second))
  tab.set_gpu_drawing(false)
  wait(500ms)
  zoom(tab, edit twin, "Show all", 0)
  expect is_marked(tab, twin, second, 30) and not is_marked(tab, twin, first, 30)
}

test "on a small phone, the whole mark is in the window at every zoom" {
  set_time_limit(16m)
  tab = open_paused(320, 568, gpu: :drawing)
  var twin = twin_of(tab)
  home = twin.world.watched_troop().home
  twin.grant(drag(tab, (twin.camera.center - home) * twin.camera.zoom))
  while twin.camera.can_zoom_in() { zoom(tab, edit twin, "Zoom in", 2) }

  expect is_marked(tab, twin, home, 150)
  while twin.camera.can_zoom_out() {
    zoom(tab, edit twin, "Zoom out", 0.5)
    expect is_marked(tab, twin, home, 150)
  }
}

fn distance_to(mark: Mark, at: Vec2) -> F32 { shapes.limb(at, mark.from, mark.to, 0, 0) }

test "a proposer's track is faint, and a well-worn path lights the ground beside it" {
  set_time_limit(16m)
  tab = open_paused(900, 800, gpu: :drawing)
  var twin = twin_of(tab)
  marks = twin.world.take_marks().filter(mark => (mark.to - twin.camera.center).length() < 70)

  // The middles of marks that no other crosses.
  lone = marks.filter(
    mark => marks.count(other => distance_to(other, mark.from.mix(mark.to, 0.5)) < 0.6) == 1
  )
  proposed = inked_places(twin, lone, :proposal(:waterberry))[..4]
  decided = inked_places(twin, lone, :decision(:waterberry))[..4]

  // The bare spot that has the most tracks near it.
  beside = marks
      .map(mark => mark.to + vec2(1.5, 0))
      .filter(at => marks.all(mark => distance_to(mark, at) > 1))
      .max_by(at => marks.count(mark => mark.ink == :compromise and distance_to(mark, at) < 3))
    else panic("there's no bare ground")

  lit = (
    total_blue(tab, twin, proposed),
    total_blue(tab, twin, decided),
    total_red(tab, twin, [beside]),
  )
  tab.click("Sweep the tracks away")
  skip(tab, 500ms)
  (faint, bright) =
    (lit.0 - total_blue(tab, twin, proposed), lit.1 - total_blue(tab, twin, decided))
  glow = lit.2 - total_red(tab, twin, [beside])
  expect 40 < faint and 3 * faint < 2 * bright
  expect glow > 0
}

fn total_blue(tab: BrowserTab, twin: Session, places: [Vec2]) -> Int {
  places.sum(at => color_at(tab, twin.camera, at).b)
}

fn total_red(tab: BrowserTab, twin: Session, places: [Vec2]) -> Int {
  places.sum(at => color_at(tab, twin.camera, at).r)
}

fn fast_forward(tab: BrowserTab, world_time: Duration) {
  skip(tab, world_time / 8 - 500ms)
  wait(500ms)
}

test "once a troop has stopped walking them, its tracks grow dim and are gone in seven minutes" {
  set_time_limit(16m)
  tab = open_paused(900, 800, gpu: :drawing)
  var twin = twin_of(tab)
  nearby = twin.world.take_marks().filter(mark => (mark.to - twin.camera.center).length() < 25)
  tracks = inked_places(twin, nearby, :compromise)[..6]

  // With its trees felled, the troop finishes this journey within half a minute, and makes no more.
  tab.click("Fell")
  for proposal in twin.world.watched_troop().council.proposals {
    tap_at(tab, twin.camera.to_window(twin.world.orchard.trees[proposal.tree].at))
  }

  tab.click("Fast forward")
  fast_forward(tab, 30s)
  fresh = total_red(tab, twin, tracks)
  fast_forward(tab, 4m)
  faded = total_red(tab, twin, tracks)
  fast_forward(tab, 3m)
  gone = total_red(tab, twin, tracks)

  tab.click("Sweep the tracks away")
  skip(tab, 500ms)
  bare = total_red(tab, twin, tracks)
  expect gone == bare and fresh - bare > 300
  expect 3 * (faded - bare) > fresh - bare and 4 * (faded - bare) < 3 * (fresh - bare)
}

test "a tap plants a tree with a ripple, and the axe takes it away" {
  set_time_limit(16m)
  tab = open_paused(900, 800, gpu: :drawing)
  twin = twin_of(tab)
  (spot, crown) = (open_ground(twin), open_ground(twin) - vec2(0, 10))

  // A quarter of a second on, the ripple has spread 58 paces.
  in_ripple = spot - vec2(0, 56)
  calm = color_at(tab, twin.camera, in_ripple)
  tap_at(tab, twin.camera.to_window(spot))
  wait(250ms)
  expect color_at(tab, twin.camera, in_ripple).b > calm.b + 8

  skip(tab, 2s)
  expect status(tab) == "5 troops noticed the new fig."
  expect color_at(tab, twin.camera, crown).g > 70

  tab.click("Fell")
  tap_at(tab, twin.camera.to_window(crown))
  skip(tab, 2s)
  expect status(tab) == "The fig is felled and forgotten."
  expect hue_at(tab, twin.camera, crown) == :dark
}

// Whether most of the ring round a tree has the color of its fruit.
fn is_ringed(tab: BrowserTab, twin: Session, tree: Size) -> Bool {
  found = twin.world.orchard.trees[tree]
  ring = [0, 30, 150, 180, 270].map(
    bearing => found.middle() + compass.unit_vector(Bearing(bearing)) * 12
  )
  mostly_shows(tab, twin, ring, :fruit(found.species))
}

test "Stage rings the trees in sight of the watched rock, and no others" {
  set_time_limit(16m)
  tab = open_paused(900, 800, gpu: :drawing)
  var twin = twin_of(tab)
  tab.set_gpu_drawing(false)
  tab.click("Stage")
  browsing.frame_as_the_page_does(tab, edit twin)
  zoom(tab, edit twin, "Zoom out", 0.5)

  in_sight: List<Size> = [
    opening.waterberry,
    opening.sourplum,
    opening.jackalberry,
    opening.southern_jackalberry,
  ]
  trees = in_sight + [opening.far_fig, opening.far_sourplum]
  expect trees.filter(tree => is_ringed(tab, twin, tree)) == in_sight
  tab.click("Plant")
  skip(tab, 500ms)
  expect trees.filter(tree => is_ringed(tab, twin, tree)) == []
}

test "the tracks stay on the ground through a drag and a zoom" {
  set_time_limit(16m)
  tab = open_paused(900, 800, gpu: :drawing)
  var twin = twin_of(tab)
  marks = twin.world.take_marks()
  tab.click("Zoom in")
  skip(tab, 2s)
  twin.camera.zoom *= 2

  twin.grant(drag(tab, vec2(160, -120)))
  expect mostly_shows(tab, twin, inked_places(twin, marks, :parting), :white)
  expect status(tab) == words.hint(:plant)
}

test "a planted tree is still there after the GPU has been lost and found" {
  set_time_limit(16m)
  tab = open_paused(900, 800, gpu: :drawing)
  twin = twin_of(tab)
  tap_at(tab, twin.camera.to_window(open_ground(twin)))
  skip(tab, 1s)
  tab.lose_gpu(missing_for: 1s)
  skip(tab, 5s)
  expect color_at(tab, twin.camera, open_ground(twin) - vec2(0, 10)).g > 70
}

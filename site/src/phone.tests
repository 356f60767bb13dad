// The layout on small screens. Nothing is drawn, since the words and controls are plain markup.
import shading { Vec2, vec2 }
import test_tabs { BoundingBox, BrowserTab, becomes_true, css, open_blank_tab, role, wait }
import extra/gestures { Motion }
import ./browsing {
  area_of, comes_to_run, open_paused, open_to_stage, panels, settle, stage_tree, status, tap_at,
  twin_of,
}
import ./compass { Bearing }
import ./looking { agrees_with }
import ./opening { jackalberry, neighbors, waterberry }
import ./session { Session }
import ./tap { Tap }

with test_tabs

const upright = [(320, 568), (360, 640), (375, 667), (390, 844), (430, 932), (768, 1024)]
const sideways = [(568, 320), (667, 375), (740, 360), (844, 390), (932, 430), (1024, 768)]

fn is_on_screen(box: BoundingBox, width: Int, height: Int) -> Bool {
  box.x >= 0
    and box.y >= 0
    and box.x + box.width <= F64(width)
    and box.y + box.height <= F64(height)
}

// A short screen may do without the title and the legend.
fn panels_shown(tab: BrowserTab) -> [Str] {
  is_short = tab.bounding_box(css("canvas")).height <= 700
  if is_short and not tab.is_visible(css("h1")) { panels[2..] } else { panels[..] }
}

// A line for each thing that's cut off or covered at this size.
fn faults_at(tab: BrowserTab, width: Int, height: Int) -> List<Text> {
  tab.resize(width, height)
  shown = panels_shown(tab)
  var faults = List<Text>()
  boxes = shown.map(panel => tab.bounding_boxes(css(panel)))
  for number, panel in shown {
    if not boxes[number].all(box => is_on_screen(box, width, height)) {
      faults.push("{width}x{height}: {panel} is cut off")
    }

    for earlier in 0..number {
      if boxes[number].any(box => boxes[earlier].any(other => box.overlaps(other))) {
        faults.push("{width}x{height}: {panel} covers {shown[earlier]}")
      }
    }
  }

  for panel in [".troop", ".bar"] {
    if tab.overflows_horizontally(css(panel)) { faults.push("{width}x{height}: {panel} overflows") }
  }

  (card, call) = (tab.bounding_box(css(".troop")), tab.bounding_box("Call home"))
  if call.y < card.y or call.y + call.height > card.y + card.height {
    faults.push("{width}x{height}: Call home is out of sight")
  }

  beside = css(".line-up header > *, .troop li")
  if tab.count(beside) > 0 and tab.bounding_boxes(beside).any(box => box.overlaps(call)) {
    faults.push("{width}x{height}: Call home covers some of the card")
  }

  faults
}

// What's cut off or covered on any phone, or leaves too little of the savanna.
fn faults_on_phones(tab: BrowserTab) -> List<Text> {
  var faults = List<Text>()
  for (width, height) in upright[..] + sideways {
    faults.append(faults_at(tab, width, height))
    clearing = tab.bounding_box(css(".clearing"))
    if min(clearing.width, clearing.height) < 120 { faults.push("{width}x{height}: no savanna") }
    for panel in panels_shown(tab) {
      if tab.bounding_boxes(css(panel)).any(box => box.overlaps(clearing)) {
        faults.push("{width}x{height}: {panel} is in the clearing")
      }
    }
  }

  faults
}

test "on a phone, nothing is cut off, no panel covers another, and there's room for the troop" {
  set_time_limit(4m)
  tab = open_paused(390, 844, by_touch: true, gpu: :missing)
  expect tab.texts(css(".troop b")) == ["2", "5", "3", "5"]
  expect faults_on_phones(tab) == []
}

// Plants three more trees by the opening troop, and pauses once it has six parties.
fn open_on_a_crowded_debate() -> BrowserTab {
  tab = open_paused(900, 800, by_touch: true)
  twin = twin_of(tab)
  home = twin.world.watched_troop().home
  for bearing in [180, 240, 300] {
    tap_at(tab, twin.camera.to_window(home + compass.unit_vector(Bearing(bearing)) * 45))
  }

  tab.click("Fast forward")
  expect becomes_true(100s, () => tab.count(css(".troop li")) >= 7)
  tab.click("Pause")
  wait(500ms)
  tab
}

test "six parties can be read on any phone, and a card with too little room covers nothing" {
  set_time_limit(16m)
  tab = open_on_a_crowded_debate()
  var faults = List<Text>()
  for (width, height) in upright[..] + sideways {
    faults.append(faults_at(tab, width, height))
    card = tab.bounding_box(css(".troop"))
    if tab.bounding_boxes(css(".troop li")).any(row => row.y + row.height > card.y + card.height) {
      faults.push("{width}x{height}: a party is out of sight")
    }
  }

  // A lower window squeezes the card just as more parties would.
  for (width, lowest) in [(320, 420), (568, 300), (740, 240), (844, 240), (1024, 240)] {
    for height in lowest..=540 by 60 { faults.append(faults_at(tab, width, height)) }
  }

  expect faults == []
}

test "on a small phone, a finger can plant, zoom and read the help" {
  set_time_limit(4m)
  tab = open_paused(390, 844, by_touch: true, gpu: :missing)
  tab.resize(320, 568)
  tap_at(tab, vec2(60, 250), by_touch: true)
  wait(500ms)
  expect status(tab).contains("noticed the new")

  expect tab.is_enabled("Zoom out")
  tab.tap("Show all")
  wait(500ms)
  expect tab.is_disabled("Zoom out")

  tab.tap("Help")
  expect is_on_screen(tab.bounding_box(role(:dialog)), 320, 568)
  expect not tab.overflows_horizontally(role(:dialog))

  // Close appears where Help was, and the page ignores a second press that comes at once.
  wait(1s)
  tab.tap("Close")
  expect not tab.is_visible(role(:dialog))
}

// Whether the help's title can be read as it opens, with no scrolling.
fn help_opens_at_its_top(tab: BrowserTab, width: Int, height: Int) -> Bool {
  tab.resize(width, height)
  tab.press("?")
  wait(500ms)
  is_at_top = tab.bounding_box(css("dialog h2")).y > tab.bounding_box(role(:dialog)).y
  tab.press("escape")
  wait(500ms)
  is_at_top
}

test "the help opens at its beginning at every size" {
  set_time_limit(4m)
  tab = open_paused(390, 844, by_touch: true, gpu: :missing)
  var scrolled = List<Text>()
  for (width, height) in upright[..] + sideways + [(1100, 700)] {
    if not help_opens_at_its_top(tab, width, height) { scrolled.push("{width}x{height}") }
  }

  expect scrolled == []
}

// ## Staging

// Whether the whole of a rock or a tree here is in the window, and under no panel.
fn is_uncovered(tab: BrowserTab, twin: Session, at: Vec2) -> Bool {
  browsing.is_clear(tab, twin.camera.to_window(at), 13 * twin.camera.zoom)
}

// Runs the line-up until the record has five lines, and pauses once a side is taken in the next.
fn record_five_runs(tab: BrowserTab) {
  tab.tap("Go")
  tab.tap("Fast forward")
  expect comes_to_run(tab, 6, within: 100s)
  expect becomes_true(10s, () => tab.is_visible(css(".side-taken")))
  tab.tap("Pause")
  wait(3s)
  expect tab.count(css(".record tbody tr")) == 5
}

fn card_is_whole(tab: BrowserTab) -> Bool {
  (card, live) = (tab.bounding_box(css(".troop")), tab.bounding_box(css(".live")))
  table = tab.bounding_box(css(".record table"))
  live.y + live.height <= card.y + card.height and table.x + table.width <= card.x + card.width
}

test "a finger stages a debate, and with five lines recorded the rock and both trees still show" {
  set_time_limit(16m)
  var (tab, twin) = open_to_stage(390, 760, by_touch: true)
  stage_tree(tab, edit twin, waterberry, times: 2, by_touch: true)
  stage_tree(tab, edit twin, jackalberry, times: 4, by_touch: true)
  tab.tap("The alpha goes with the waterberry")
  record_five_runs(tab)
  expect tab.texts(css(".record tbody tr:first-child td")) == ["90°", "2", "13", "35 paces"]
  expect faults_at(tab, 390, 760) == [] and card_is_whole(tab)

  // Stop brings back the buttons, so the card is now at its tallest, and the view has to move.
  tab.tap("Stop")
  wait(500ms)
  twin.grant(:go)
  twin.camera.center = Vec2.zero()
  browsing.frame_as_the_page_does(tab, edit twin)
  looking.skip(tab, 500ms)
  expect faults_at(tab, 390, 760) == [] and card_is_whole(tab) and twin.camera.zoom > 1.4

  home = twin.world.watched_troop().home
  expect is_uncovered(tab, twin, home)
  expect looking.hue_at(tab, twin.camera, home + vec2(17.5, 0)) == :white
  for tree in [waterberry, jackalberry].map(number => twin.world.orchard.trees[number]) {
    expect is_uncovered(tab, twin, tree.middle())
    expect looking.hue_at(tab, twin.camera, tree.middle() - vec2(0, 12)) == :fruit(tree.species)
  }

  tab.set_gpu_drawing(false)
  expect faults_on_phones(tab) == []
}

test "four parties with letters, and five lines, fit on a phone and leave room for the troop" {
  set_time_limit(16m)
  var (tab, twin) = open_to_stage(390, 760, by_touch: true)
  for (tree, supporters) in [
    (jackalberry, 4),
    (opening.northeastern_jackalberry, 1),
    (opening.eastern_jackalberry, 1),
    (opening.southern_jackalberry, 1),
  ] {
    stage_tree(tab, edit twin, tree, times: supporters, by_touch: true)
  }

  record_five_runs(tab)
  expect tab.count(css(".tag")) == 4 and tab.count(css(".record td", text: "turned back")) >= 10
  expect card_is_whole(tab) and faults_on_phones(tab) == []
}

// ## Calling

fn shows_troop_and_trees(tab: BrowserTab, twin: Session) -> Bool {
  troop = twin.world.watched_troop()
  is_uncovered(tab, twin, troop.home)
    and troop.proposed_trees()
      .all(tree => is_uncovered(tab, twin, twin.world.orchard.trees[tree].middle()))
}

test "a finger calls the troop home, with Plant or Stage in hand, and its rock and trees still show" {
  set_time_limit(8m)
  tab = open_paused(390, 760, by_touch: true)
  var twin = twin_of(tab)
  if each(false, true) {
    tab.tap("Stage")
    browsing.frame_as_the_page_does(tab, edit twin)
  }

  expect tab.texts(css(".live b")) == ["2", "5", "3", "5"]
  expect faults_at(tab, 390, 760) == [] and shows_troop_and_trees(tab, twin)

  (button, said) = (tab.bounding_box("Call home"), status(tab))
  tab.tap("Call home")
  wait(500ms)
  expect tab.texts(css(".live p, .live li")) == ["They've been called home."]
  expect tab.bounding_box("Call home") == button and status(tab) == said
  expect faults_at(tab, 390, 760) == [] and shows_troop_and_trees(tab, twin)

  tab.tap("Pause")
  expect becomes_true(3s, () => tab.texts(css(".live p")) != ["They've been called home."])
  expect becomes_true(60s, () => tab.is_enabled("Call home"))
}

test "after Go, Call home shares a row with Stop on any phone, and brings on the first run" {
  set_time_limit(8m)
  var (tab, twin) = open_to_stage(390, 760, by_touch: true)
  stage_tree(tab, edit twin, waterberry, times: 2, by_touch: true)
  stage_tree(tab, edit twin, jackalberry, times: 4, by_touch: true)
  tab.tap("Go")
  wait(500ms)
  for (width, height) in upright[..] + sideways {
    tab.resize(width, height)
    expect tab.bounding_box(css(".line-up header")).height < 45
  }

  expect faults_on_phones(tab) == []
  tab.tap("Call home")
  tab.tap("Pause")
  expect comes_to_run(tab, 1, within: 4s)
}

// ## Keeping the troop in view

fn shows_rock_and_trees_in_mind(tab: BrowserTab, twin: Session) -> Bool {
  troop = twin.world.watched_troop()
  trees = Set.of(troop.trees_in_mind())
  for tree in trees {
    if not is_uncovered(tab, twin, twin.world.orchard.trees[tree].middle()) { return false }
  }

  is_uncovered(tab, twin, troop.home) and agrees_with(tab, twin)
}

fn drag_to(tab: BrowserTab, edit twin: Session, at: Vec2, pixel: Vec2) {
  twin.grant(browsing.drag(tab, pixel - twin.camera.to_window(at), by_touch: true))
  settle(tab, edit twin)
}

test "on a small phone, the rock and its trees show at first and after Watch, until they're dragged" {
  set_time_limit(16m)
  (width, height) = each((320, 568), (568, 320), (667, 375), (844, 390))
  tab = open_paused(width, height, by_touch: true)
  var twin = twin_of(tab)
  expect shows_rock_and_trees_in_mind(tab, twin) and faults_at(tab, width, height) == []

  tab.tap("Watch")
  twin.grant(:pick(:watch))
  settle(tab, edit twin)
  (rock, pixel) = (twin.world.troops[neighbors].home, area_of(tab, ".clearing").middle)
  drag_to(tab, edit twin, rock, pixel)
  tap_at(tab, pixel, by_touch: true)
  twin.grant(:tap(Tap { pixel, time: 0 }))
  settle(tab, edit twin)
  expect twin.world.watched == neighbors and shows_rock_and_trees_in_mind(tab, twin)

  card = area_of(tab, ".troop").middle
  drag_to(tab, edit twin, rock, card)
  expect (twin.camera.to_window(rock) - card).length() < 1 and agrees_with(tab, twin)
}

test "the rock and its trees still show when the phone is turned" {
  set_time_limit(8m)
  tab = open_paused(390, 844, by_touch: true)
  var twin = twin_of(tab)
  for (width, height) in [(844, 390), (390, 844)] {
    tab.resize(width, height)
    settle(tab, edit twin)
    expect shows_rock_and_trees_in_mind(tab, twin)
  }
}

test "with Stage in hand, the rock and the ringed trees show when the phone is turned" {
  set_time_limit(8m)
  var (tab, twin) = open_to_stage(390, 844, by_touch: true)
  tab.resize(844, 390)
  settle(tab, edit twin)
  ringed = twin.world.ringed_trees()
  expect ringed.size == 7 and ringed.all(tree => is_uncovered(tab, twin, tree.middle()))
  expect is_uncovered(tab, twin, twin.world.watched_troop().home) and agrees_with(tab, twin)
}

fn has_rock_at(tab: BrowserTab, twin: Session, pixel: Vec2) -> Bool {
  rock = twin.camera.to_window(twin.world.watched_troop().home)
  (rock - pixel).length() <= 2 and agrees_with(tab, twin)
}

test "each phone opens with the rock in its place, and only a tall one has the title" {
  set_time_limit(8m)
  (width, height, rock) = each(
    (320, 568, vec2(237, 337)),
    (568, 320, vec2(476, 161)),
    (844, 390, vec2(649, 223)),
    (390, 844, vec2(299, 518)),
  )
  tab = open_paused(width, height)
  expect has_rock_at(tab, twin_of(tab), rock) and tab.is_visible(css("h1")) == (height == 844)
}

test "a window 600 high glides to show a new tree, as a phone does, and a higher one stays still" {
  set_time_limit(8m)
  (height, rock) = each((600, vec2(480, 436)), (601, vec2(719, 443)))
  tab = open_paused(1280, height)
  var twin = twin_of(tab)
  expect has_rock_at(tab, twin, vec2(719, 443))

  tap_at(tab, vec2(1000, 380))
  twin.grant(:tap(Tap { pixel: vec2(1000, 380), time: 0 }))
  settle(tab, edit twin)
  expect status(tab) == "4 troops noticed the new fig." and has_rock_at(tab, twin, rock)
}

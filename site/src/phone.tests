// The layout on small screens. Nothing is drawn, since the words and controls are plain markup.
import test_tabs { BoundingBox, BrowserTab, becomes_true, css, open_blank_tab, role, wait }
import ./compass { Bearing }
import ./looking
import ./session { Session }

with test_tabs

const upright = [(320, 568), (360, 640), (375, 667), (390, 844), (430, 932), (768, 1024)]
const sideways = [(568, 320), (667, 375), (740, 360), (844, 390), (932, 430), (1024, 768)]

const panels = ["h1", ".legend li", ".troop", ".zoom button", ".controls > p", ".bar"]

fn open_on_a_phone() -> BrowserTab {
  tab = open_blank_tab()
  tab.add_touch_screen()
  tab.resize(390, 844)
  tab.set_frame_rate(4)
  tab.visit("/")
  wait(600ms)
  tab
}

fn is_on_screen(box: BoundingBox, width: Int, height: Int) -> Bool {
  box.x >= 0
    and box.y >= 0
    and box.x + box.width <= F64(width)
    and box.y + box.height <= F64(height)
}

// A line for each thing that's cut off or covered at this size.
fn faults_at(tab: BrowserTab, width: Int, height: Int) -> List<Text> {
  tab.resize(width, height)
  var faults = List<Text>()
  boxes = panels.map(panel => tab.bounding_boxes(css(panel)))
  for number, panel in panels {
    if not boxes[number].all(box => is_on_screen(box, width, height)) {
      faults.push("{width}x{height}: {panel} is cut off")
    }

    for earlier in 0..number {
      if boxes[number].any(box => boxes[earlier].any(other => box.overlaps(other))) {
        faults.push("{width}x{height}: {panel} covers {panels[earlier]}")
      }
    }
  }

  for panel in [".troop", ".bar"] {
    if tab.overflows_horizontally(css(panel)) { faults.push("{width}x{height}: {panel} overflows") }
  }

  faults
}

test "on a phone, nothing is cut off and no panel covers another" {
  set_time_limit(4m)
  tab = open_on_a_phone()
  expect tab.texts(css(".troop b")) == ["2", "5", "3", "5"]
  var faults = List<Text>()
  for (width, height) in upright[..] + sideways { faults.append(faults_at(tab, width, height)) }
  expect faults == []
}

// Plants three more trees by the opening troop, and pauses once it has six parties.
fn open_on_a_crowded_debate() -> BrowserTab {
  tab = open_blank_tab()
  tab.add_gpu()
  tab.add_touch_screen()
  tab.set_gpu_drawing(false)
  tab.resize(900, 800)
  tab.set_frame_rate(4)
  tab.visit("/")
  wait(600ms)

  twin = Session(looking.window)
  home = twin.world.troops[twin.watched].home
  for bearing in [180, 240, 300] {
    looking.tap(tab, twin.camera, home + compass.unit_vector(Bearing(bearing)) * 45)
  }

  tab.click("Fast forward")
  expect becomes_true(100s, () => tab.count(css(".troop li")) >= 7)
  tab.click("Pause")
  wait(500ms)
  tab
}

test "six parties can be read on any phone, and a card with too little room covers nothing" {
  set_time_limit(16m)
  tab = open_on_a_crowded_debate()
  var faults = List<Text>()
  for (width, height) in upright[..] + sideways {
    faults.append(faults_at(tab, width, height))
    card = tab.bounding_box(css(".troop"))
    if tab.bounding_boxes(css(".troop li")).any(row => row.y + row.height > card.y + card.height) {
      faults.push("{width}x{height}: a party is out of sight")
    }
  }

  // A lower window squeezes the card just as more parties would.
  for (width, lowest) in [(320, 420), (568, 300), (740, 240), (844, 240), (1024, 240)] {
    for height in lowest..=540 by 60 { faults.append(faults_at(tab, width, height)) }
  }

  expect faults == []
}

test "on a small phone, a finger can plant, zoom and read the help" {
  set_time_limit(4m)
  tab = open_on_a_phone()
  tab.resize(320, 568)
  tab.finger_down(css("canvas"), 60, 250)
  tab.finger_up()
  wait(500ms)
  expect tab.texts(role(:status))[0].contains("noticed the new")

  expect tab.is_enabled("Zoom out")
  tab.tap("Show all")
  wait(500ms)
  expect tab.is_disabled("Zoom out")

  tab.tap("Help")
  expect is_on_screen(tab.bounding_box(role(:dialog)), 320, 568)
  expect not tab.overflows_horizontally(role(:dialog))

  // Close appears where Help was, and the page ignores a second press that comes at once.
  wait(1s)
  tab.tap("Close")
  expect not tab.is_visible(role(:dialog))
}

// Whether the help's title can be read as it opens, with no scrolling.
fn help_opens_at_its_top(tab: BrowserTab, width: Int, height: Int) -> Bool {
  tab.resize(width, height)
  tab.press("?")
  wait(500ms)
  is_at_top = tab.bounding_box(css("dialog h2")).y > tab.bounding_box(role(:dialog)).y
  tab.press("escape")
  wait(500ms)
  is_at_top
}

test "the help opens at its beginning at every size" {
  set_time_limit(4m)
  tab = open_on_a_phone()
  var scrolled = List<Text>()
  for (width, height) in upright[..] + sideways + [(1100, 700)] {
    if not help_opens_at_its_top(tab, width, height) { scrolled.push("{width}x{height}") }
  }

  expect scrolled == []
}

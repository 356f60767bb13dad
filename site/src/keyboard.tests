// The page as someone with no mouse has it. Nothing is drawn, since the tools answer in words.
import shading { Vec2, vec2 }
import test_tabs { BoundingBox, BrowserTab, becomes_true, css, role, wait }
import ./browsing { area_of, comes_to_run, line_up, open_paused, press_all, status }
import ./tap { Tool }
import ./words

with test_tabs

test "with keys alone, a viewer plants a tree, fells it, and watches another troop" {
  set_time_limit(4m)
  tab = open_paused(900, 800)
  press_all(tab, ["tab", "enter"])
  expect status(tab).contains("noticed the new")

  press_all(tab, ["f", "space"])
  expect status(tab).contains("is felled")

  expect tab.texts(css(".troop h2")) == ["Watching a troop of 15"]
  press_all(tab, ["w", "left", "left", "left", "left", "left", "enter"])
  expect tab.texts(css(".troop h2")) != ["Watching a troop of 15"]
}

test "the help gives the keys and the meaning of the crown, in a narrow window too" {
  set_time_limit(4m)
  tab = open_paused(each(900, 450), 800)
  tab.press("?")
  for phrase in ["Plant trees", "arrow keys", "Enter", "crown"] {
    expect tab.has_text(role(:dialog), phrase)
  }
}

// What the page says after the tool is used at the cross, by a key or by a click.
fn words_after(tool: Tool, moves: [Str], use_tool: fn(BrowserTab)) -> List<Text> {
  tab = open_paused(700, 500)
  tab.click(css(".segmented button:nth-child({Int(tool) + 1})"))
  tab.focus(css("canvas"))
  press_all(tab, moves)
  before = tab.texts(css(".troop, [role=status]"))

  use_tool(tab)
  wait(250ms)
  after = tab.texts(css(".troop, [role=status]"))
  expect after != before
  tab.close()
  after
}

test "Enter does whatever a click on the cross does, with every tool" {
  set_time_limit(8m)
  tool = Tool.all[each(0..Tool.all.size)]
  moves = ["-", "right", "right", "right", "right", "up"]
  clicked = words_after(tool, moves, click_the_cross)
  expect words_after(tool, moves, tab => tab.press("enter")) == clicked
}

test "a cross marks the middle of the window while the keys are on the savanna" {
  set_time_limit(4m)
  tab = open_paused(900, 800)
  expect not tab.is_visible(css(".aim"))
  tab.press("tab")
  cross = tab.bounding_box(css(".aim"))
  expect (cross.x + cross.width / 2, cross.y + cross.height / 2) == (450, 400)

  // Enter now belongs to a button.
  press_all(tab, ["tab", "enter"])
  expect not tab.is_visible(css(".aim"))
  expect status(tab) == words.hint(:plant)
}

// Presses Tab until this control has the focus, and then Enter.
fn press_button(tab: BrowserTab, label: Str) {
  for _ in 0..30 {
    if not tab.is_focused(label) { tab.press("tab") }
  }

  expect tab.is_focused(label)
  press_all(tab, ["enter"])
}

test "with keys alone, a viewer stages two with the alpha against four, and runs it" {
  set_time_limit(8m)
  tab = open_paused(1280, 800)
  press_all(tab, ["d", "n", "n", "n", "n", "enter", "enter", "n", "enter", "n"])
  press_all(tab, ["enter", "enter", "enter", "enter"])
  press_button(tab, "The alpha goes with the waterberry")
  press_button(tab, "One fewer for the sourplum")
  expect tab.is_focused(css(".line-up ul"))

  press_all(tab, ["g", "l"])
  expect comes_to_run(tab, 1)
  expect tab.texts(css(".live b")) == ["2", "4", "9"]
    and tab.count(css(".live .for-waterberry svg")) == 1

  press_all(tab, ["g"])
  expect becomes_true(60s, () => tab.is_visible(css(".record")))
  expect tab.texts(css(".record td")) == ["90°", "2", "13", "35 paces"] and tab.is_enabled("Go")
}

fn live_count(tab: BrowserTab) -> List<Text> { tab.texts(css(".live p, .live b, .side-taken")) }

test "with keys alone, a viewer calls the troop home, and can again once it has proposed" {
  set_time_limit(8m)
  tab = open_paused(1280, 800)
  expect live_count(tab)[1..] == ["2", "5", "3", "5"]

  // The button is disabled while it has the focus, and the keys have to go on working.
  press_button(tab, "Call home")
  expect live_count(tab) == ["They've been called home."] and tab.is_disabled("Call home")
  press_all(tab, ["k"])
  expect becomes_true(3s, () => live_count(tab) != ["They've been called home."])

  for tool in ["p", "f", "w", "d"] {
    expect becomes_true(60s, () => tab.is_enabled("Call home"))
    press_all(tab, ["k", tool, "c"])
    expect live_count(tab) == ["They've been called home."]
    press_all(tab, ["k"])
  }
}

test "while the troop is resting, Call home can't be pressed and its key does nothing" {
  set_time_limit(8m)
  tab = open_paused(900, 800)
  press_all(tab, ["k"])
  expect becomes_true(40s, () => live_count(tab) == [words.mood(:resting)])
  press_all(tab, ["k"])
  resting = tab.screen()
  press_all(tab, ["c"])
  expect tab.is_disabled("Call home") and tab.screen() == resting
}

// ## The cross

// Whether the cross is in the window and under no panel, with room around it for a tree's ring.
fn cross_is_clear(tab: BrowserTab) -> Bool {
  browsing.is_clear(tab, area_of(tab, ".aim").middle, 30)
}

fn click_the_cross(tab: BrowserTab) {
  browsing.tap_at(tab, area_of(tab, ".aim").middle)
  wait(250ms)
}

test "in a low window, the cross and its tree show beside a growing line-up" {
  set_time_limit(4m)
  tab = open_paused(640, 400)
  press_all(tab, ["n", "enter", "n", "enter", "n"])
  expect line_up(tab) == ["jackalberry A", "1", "jackalberry B", "1", "undecided", "13"]
  expect cross_is_clear(tab)

  press_all(tab, ["enter", "enter"])
  expect line_up(tab)[4].starts_with("sourplum") and line_up(tab)[5..] == ["2", "undecided", "11"]
  expect cross_is_clear(tab)
  click_the_cross(tab)
  expect line_up(tab)[5..] == ["3", "undecided", "10"]
}

test "in a lower window, the cross and its tree show as soon as Stage is picked" {
  set_time_limit(4m)
  tab = open_paused(683, 325)
  press_all(tab, ["n"])
  expect cross_is_clear(tab)

  // The keys zoom about the cross, so its tree stays under it.
  press_all(tab, ["+", "+", "+"])
  click_the_cross(tab)
  expect line_up(tab) == ["jackalberry A", "1", "undecided", "14"]
}

test "with four parties in a small window, the cross shows on each tree in turn" {
  set_time_limit(8m)
  (width, height) = each((512, 384), (320, 568))
  tab = open_paused(width, height)
  for _ in 0..4 { press_all(tab, ["n", "enter"]) }

  // Three of the seven trees have no party, and can't be given one.
  for tree in 0..7 {
    press_all(tab, ["n"])
    expect cross_is_clear(tab)
    press_all(tab, ["enter"])
    expect cross_is_clear(tab)
    expect (status(tab) == words.outcome(:refused(:fifth_party))) == (tree < 3)
  }

  expect tab.texts(css(".line-up li > b")) == ["2", "2", "2", "2", "7"]
}

// Sizes on both sides of each change in the layout, from the smallest phone's up.
const widths = [320, 390, 499, 500, 568, 700, 820, 821, 1020, 1021]
const heights = [320, 384, 450, 451, 568, 601, 701, 844, 1200]

// Where the cross is at each size, or none where it isn't clear.
fn crosses(tab: BrowserTab) -> List<(Int, Int, Vec2?)> {
  var found = List<(Int, Int, Vec2?)>()
  for width in widths {
    for height in heights {
      if width < 500 and height <= 450 { continue }
      tab.resize(width, height)
      found.push(
        (width, height, if cross_is_clear(tab) { area_of(tab, ".aim").middle } else { none })
      )
    }
  }

  found
}

test "at any size, the cross is clear of the shortest card and the tallest, and stays in one place" {
  set_time_limit(16m)
  tab = open_paused(1280, 800, by_touch: each(false, true))
  press_all(tab, ["tab"])
  at_first = crosses(tab)
  expect at_first.filter(cross => cross.2 is none) == []

  tab.resize(1280, 800)
  for _ in 0..4 { press_all(tab, ["n", "enter", "enter"]) }
  press_all(tab, ["g", "l"])
  expect comes_to_run(tab, 6, within: 100s)
  press_all(tab, ["k", "g"])
  expect tab.count(css(".record tbody tr")) == 5 and crosses(tab) == at_first
}

test "the cross is below the card on an upright phone, and beside it on a sideways one" {
  set_time_limit(4m)
  tab = open_paused(1280, 800)
  press_all(tab, ["tab"])
  for (width, height, cross) in [
    (320, 568, vec2(160, 296)),
    (568, 320, vec2(376, 96)),
    (844, 390, vec2(448, 117)),
    (390, 844, vec2(195, 572)),
    (768, 1024, vec2(384, 576)),
  ] {
    tab.resize(width, height)
    expect (area_of(tab, ".aim").middle - cross).length() <= 2
  }
}

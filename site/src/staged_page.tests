// Staging, as the page shows it. Nothing is drawn, since the card and the letters are markup.
import shading { Vec2, vec2 }
import test_tabs { BrowserTab, becomes_true, css, open_blank_tab, role, wait }
import ./browsing { click, comes_to_run, line_up, open_to_stage, stage_tree, status }
import ./opening { far_fig, jackalberry, southern_jackalberry, waterberry }
import ./session { Session }

with test_tabs

test "taps and the card's buttons draw up a line-up, apart from the live count" {
  set_time_limit(8m)
  var (tab, twin) = open_to_stage(1700, 1000)
  expect line_up(tab) == ["undecided", "15"] and tab.is_disabled("Go")

  stage_tree(tab, edit twin, waterberry, times: 2)
  stage_tree(tab, edit twin, jackalberry)
  click(tab, "One more for the jackalberry")
  click(tab, "One fewer for the waterberry")
  expect line_up(tab) == ["waterberry", "1", "jackalberry", "2", "undecided", "12"]
  expect tab.texts(css(".live b")) == ["2", "5", "3", "5"]

  for is_with_it in [true, false, true] {
    click(tab, "The alpha goes with the waterberry")
    expect tab.attribute("The alpha goes with the waterberry", "aria-pressed") == "{is_with_it}"
    expect tab.is_visible(css(".line-up li:last-child svg")) != is_with_it
  }

  click(tab, "One fewer for the waterberry")
  expect line_up(tab) == ["jackalberry", "2", "undecided", "13"]
  expect tab.is_visible(css(".line-up li:last-child svg"))
}

test "the status line says why a tap or a button was refused, until something else is done" {
  set_time_limit(8m)
  var (tab, twin) = open_to_stage(1700, 1000)
  tab.press("g")
  wait(500ms)
  expect status(tab) == "Go needs a party. Pick Stage, and tap a tree."
  stage_tree(tab, edit twin, far_fig)
  expect status(tab) == "That tree is out of sight of the troop's rock."
  stage_tree(tab, edit twin, jackalberry, times: 14)
  expect status(tab) == "Tap a ringed tree to add a supporter for it."

  click(tab, "Fell")
  click(tab, "One more for the jackalberry")
  expect status(tab) == "At least one member has to stay undecided."
  expect line_up(tab) == ["jackalberry", "14", "undecided", "1"]
  click(tab, "Watch")
  expect status(tab) == "Tap a troop to follow how it decides."
}

test "two jackalberries have different letters, on the card and at the trees" {
  set_time_limit(8m)
  var (tab, twin) = open_to_stage(1700, 1000)
  stage_tree(tab, edit twin, jackalberry, times: 3)
  expect tab.count(css(".tag")) == 0

  stage_tree(tab, edit twin, southern_jackalberry, times: 2)
  expect line_up(tab) == ["jackalberry D", "3", "jackalberry B", "2", "undecided", "10"]
  expect tab.texts(css(".live li > span:first-child"))
    == ["waterberry", "jackalberry D", "sourplum", "undecided"]
  for (tree, letter) in [(jackalberry, "D"), (southern_jackalberry, "B")] {
    tag = tab.bounding_box(css(".tag", text: letter))
    foot = twin.camera.to_window(twin.world.orchard.trees[tree].at)
    expect (vec2(F32(tag.x + tag.width / 2), F32(tag.y)) - foot).length() < 5
  }
}

test "from Go to Stop the line-up is locked, and the card says what the troop is waiting for" {
  set_time_limit(8m)
  var (tab, twin) = open_to_stage(1700, 1000)
  stage_tree(tab, edit twin, jackalberry, times: 13)
  click(tab, "Go")
  expect tab.texts(css(".progress")) == ["Waiting for this journey to end."]
  expect tab.is_disabled("One more for the jackalberry")
  expect status(tab) == "The debate runs again and again. Try another angle."

  // The view stays as it is, since nothing is hidden.
  stage_tree(tab, edit twin, waterberry)
  expect status(tab) == "The line-up is locked until you press Stop."

  tab.click("Pause")
  expect becomes_true(60s, () => tab.screen().contains("to get hungry"))
  expect tab.texts(css(".live p")) == ["They're resting at the rock, and proposing nothing."]
  expect comes_to_run(tab, 1) and tab.texts(css(".live b")) == ["13", "2"]
  click(tab, "Stop")
  expect tab.texts(css(".progress")) == ["Stopping after run 1."]
  expect tab.is_enabled("One more for the jackalberry")
}

// The record's lines, with a bar between their cells.
fn record(tab: BrowserTab) -> List<Text> {
  tab.texts(css(".record :is(th, td)")).chunks(4).map(cells => cells.join(" | "))
}

test "the record shows each run, newest first, until the line-up is changed" {
  set_time_limit(8m)
  var (tab, twin) = open_to_stage(1700, 1000)
  stage_tree(tab, edit twin, waterberry, times: 2)
  stage_tree(tab, edit twin, jackalberry, times: 4)
  click(tab, "The alpha goes with the waterberry")
  click(tab, "Go")
  tab.click("Fast forward")
  expect comes_to_run(tab, 1) and not tab.is_visible(css(".record"))
  expect comes_to_run(tab, 2)
    and tab.texts(css(".wins")) == ["Of 1 run, waterberry won 0, jackalberry won 1."]
  for key in ["]", "["] { tab.press(key) }
  expect comes_to_run(tab, 3)
  tab.type("Angle", "20")
  expect becomes_true(60s, () => tab.count(css(".record tbody tr")) == 3) and comes_to_run(tab, 4)
  click(tab, "Stop")
  click(tab, "Sweep the tracks away")
  expect becomes_true(60s, () => tab.texts(css(".progress")) == [""])
  expect record(tab) == [
    "angle | waterberry | jackalberry | broke at",
    "20° | 2 | 13 | none broke",
    "changed | 2 | 13 | none broke",
    "changed | 2 | 13 | 35 paces",
    "90° | 2 | 13 | 35 paces",
  ]
  expect tab.texts(css(".wins")) == ["Of 4 runs, waterberry won 0, jackalberry won 4."]

  click(tab, "One more for the waterberry")
  expect not tab.is_visible(css(".record"))
}

test "after Stop and a new angle, the line-up and the record stay, and Go begins the next run" {
  set_time_limit(8m)
  var (tab, twin) = open_to_stage(1280, 800)
  stage_tree(tab, edit twin, waterberry, times: 2)
  stage_tree(tab, edit twin, jackalberry, times: 4)
  click(tab, "Go")
  tab.click("Fast forward")
  expect comes_to_run(tab, 2)
  click(tab, "Stop")
  expect becomes_true(60s, () => tab.texts(css(".progress")) == [""])

  tab.type("Angle", "130")
  wait(500ms)
  earlier: List<Text> = ["90° | 2 | 13 | 35 paces", "90° | 2 | 13 | 35 paces"]
  expect line_up(tab) == ["waterberry", "2", "jackalberry", "4", "undecided", "9"]
  expect record(tab)[1..] == earlier

  tab.click("Go")
  expect comes_to_run(tab, 3)
  expect becomes_true(60s, () => tab.count(css(".record tbody tr")) == 3)
  expect record(tab)[1] == "130° | 2 | 13 | 61 paces" and record(tab)[2..] == earlier
  expect tab.texts(css(".wins")) == ["Of 3 runs, waterberry won 0, jackalberry won 3."]
}

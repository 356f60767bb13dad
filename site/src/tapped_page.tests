// Taps, as the page takes them. Nothing is drawn, since the tools answer in words.
import shading { Vec2, vec2 }
import test_tabs { BrowserTab, becomes_true, css, role, wait }
import ./browsing { comes_to_run, drag, open_paused, press_all, stage_tree, status, twin_of }
import ./opening { crown_of, jackalberry, neighbors, waterberry }
import ./session { Session }

with test_tabs

// Taps this many times, with frames enough for the view to glide between two taps.
fn repeatedly(tab: BrowserTab, times: Int, gap: Duration, tap: fn(Int)) {
  tab.set_frame_rate(20)
  wait(250ms)
  for count in 0..times {
    tap(count)
    wait(gap)
  }

  tab.set_frame_rate(4)
}

fn click_at(tab: BrowserTab, pixel: Vec2, times: Int = 1, gap: Duration = 200ms) {
  repeatedly(tab, times, gap, _ => browsing.tap_at(tab, pixel))
}

fn heading(tab: BrowserTab) -> Text { tab.texts(css(".troop h2"))[0] }

test "two or three quick clicks on a rock watch the troop that lives there" {
  set_time_limit(8m)
  (times, gap) = each((2, 200ms), (3, 400ms))
  tab = open_paused(1280, 800)
  tab.click("Watch")
  click_at(tab, vec2(278, 300), times: times, gap: gap)
  expect heading(tab) == "Watching a troop of 14"
}

test "Enter and then Space on a rock watch the troop that lives there" {
  set_time_limit(4m)
  tab = open_paused(1280, 800)
  drag(tab, vec2(640 - 278, 400 - 300))
  tab.press("w")
  repeatedly(tab, 3, 400ms, count => tab.press(if count < 2 { "enter" } else { "space" }))
  expect heading(tab) == "Watching a troop of 14"
}

test "after Show all, a double click fells one tree at any pace, and a later click the next" {
  set_time_limit(8m)
  tab = open_paused(1280, 800)
  tab.click("Show all")
  wait(3s)
  tab.click("Fell")
  if each(false, true) { tab.click("Fast forward") }
  click_at(tab, vec2(500, 400), times: 2)
  expect status(tab) == "The sourplum is felled and forgotten."

  wait(550ms)
  click_at(tab, vec2(500, 400))
  expect status(tab) == "The jackalberry is felled and forgotten."
}

test "after Show all, Enter and then Space fell one tree, and a later Enter the next" {
  set_time_limit(4m)
  tab = open_paused(1280, 800)
  tab.click("Show all")
  wait(3s)
  drag(tab, vec2(640 - 500, 0))
  tab.press("f")
  repeatedly(tab, 2, 400ms, count => tab.press(if count == 0 { "enter" } else { "space" }))
  expect status(tab) == "The sourplum is felled and forgotten."

  repeatedly(tab, 1, 200ms, _ => tab.press("enter"))
  expect status(tab) == "The jackalberry is felled and forgotten."
}

// Stages two against four by double clicks, and pauses with Watch in hand as the third run sets
// out.
fn open_on_a_third_run() -> (BrowserTab, Session) {
  var (tab, twin) = browsing.open_to_stage(1280, 800)
  stage_tree(tab, edit twin, waterberry, times: 2)
  stage_tree(tab, edit twin, jackalberry, times: 4)
  expect tab.texts(css(".line-up li > b")) == ["2", "4", "9"]

  tab.click("Go")
  tab.click("Fast forward")
  expect comes_to_run(tab, 3)
  tab.click("Pause")
  tab.click("Watch")
  (tab, twin)
}

fn has_two_runs(tab: BrowserTab) -> Bool {
  heading(tab) == "Watching a troop of 15"
    and tab.texts(css(".progress")) == ["Run 3 is under way."]
    and tab.texts(css(".record tbody tr")) == ["90° 2 13 35 paces", "90° 2 13 35 paces"]
}

test "after a drag, a double click on the troop's own rock keeps its line-up and its record" {
  set_time_limit(8m)
  var (tab, twin) = open_on_a_third_run()
  expect has_two_runs(tab)
  twin.grant(drag(tab, vec2(-300, -100)))
  rock = twin.camera.to_window(twin.world.watched_troop().home)
  click_at(tab, rock, times: 2)
  expect has_two_runs(tab)
}

test "on a phone, a double tap watches a neighbor, even if the second lands 10 pixels off" {
  set_time_limit(4m)
  tab = open_paused(390, 760, by_touch: true)
  twin = twin_of(tab)
  rock = twin.camera.to_window(twin.world.troops[neighbors].home)
  tab.tap("Watch")
  repeatedly(tab, 2, 200ms, count => {
    browsing.tap_at(tab, rock + vec2(-6, 8) * F32(count), by_touch: true)
  })

  // A phone's card has no heading, but the line-up counts the troop.
  tab.tap("Stage")
  expect tab.texts(css(".line-up li")) == ["undecided 16"]
}

test "a click on the line-up's own tree with Watch clears nothing, and one on a neighbor's rock does" {
  set_time_limit(8m)
  (tab, twin) = open_on_a_third_run()
  click_at(tab, twin.camera.to_window(crown_of(twin, jackalberry)))
  expect has_two_runs(tab) and status(tab) == "There's no troop there."

  // The rock is where it was, since the view hasn't moved.
  wait(1s)
  click_at(tab, twin.camera.to_window(twin.world.troops[neighbors].home))
  expect heading(tab) == "Watching a troop of 16" and not tab.is_visible(css(".line-up, .record"))
  expect status(tab) == "Tap a troop to follow how it decides."
}

test "the status line tells of the last thing that was tried, whatever the tool" {
  set_time_limit(4m)
  tab = open_paused(1280, 800)
  needs_a_party = "Go needs a party. Pick Stage, and tap a tree."
  press_all(tab, ["g"])
  expect status(tab) == needs_a_party
  click_at(tab, vec2(745, 590), gap: 1s)
  expect status(tab) == "There's no room for a tree there."
  click_at(tab, vec2(880, 440), gap: 1s)
  expect status(tab) == "3 troops noticed the new fig."

  browsing.click(tab, "Fell")
  expect status(tab) == "Tap a tree to fell it."
  click_at(tab, vec2(420, 500), gap: 1s)
  expect status(tab) == "There's no tree there."
  for key in ["g", "c", "]"] {
    press_all(tab, [key])
    expect status(tab) == needs_a_party
  }

  // Picking a tool puts a refusal away, and brings back what that tool last did.
  browsing.click(tab, "Fell")
  expect status(tab) == "There's no tree there."
  click_at(tab, vec2(880, 416), gap: 1s)
  expect status(tab) == "The fig is felled and forgotten."

  browsing.click(tab, "Stage")
  click_at(tab, vec2(420, 500), gap: 1s)
  expect status(tab) == "There's no tree there. Tap one with a ring."
  browsing.click(tab, "Fell")
  expect status(tab) == "The fig is felled and forgotten."
}

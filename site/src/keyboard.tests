// The page as someone with no mouse has it. It needs no GPU, since the tools answer in words.
import test_tabs { BrowserTab, css, open_blank_tab, role, wait }

with test_tabs

fn open_at(width: Int, height: Int) -> BrowserTab {
  tab = open_blank_tab()
  tab.resize(width, height)
  tab.set_frame_rate(4)
  tab.visit("/")
  wait(600ms)
  tab
}

// Presses each key, and gives the page a frame in which to act on it.
fn press_all(tab: BrowserTab, keys: [Str]) {
  for key in keys {
    tab.press(key)
    wait(250ms)
  }
}

test "with keys alone, a viewer plants a tree, fells it, and watches another troop" {
  set_time_limit(4m)
  tab = open_at(900, 800)
  press_all(tab, ["tab", "enter"])
  expect tab.texts(role(:status))[0].contains("noticed the new")

  press_all(tab, ["f", "space"])
  expect tab.texts(role(:status))[0].contains("is felled")

  expect tab.texts(css(".troop h2")) == ["Watching a troop of 15"]
  press_all(tab, ["w", "left", "left", "left", "left", "left", "enter"])
  expect tab.texts(css(".troop h2")) != ["Watching a troop of 15"]
}

test "the help gives the keys and the meaning of the crown, in a narrow window too" {
  set_time_limit(4m)
  tab = open_at(each(900, 450), 800)
  tab.press("?")
  for words in ["Plant trees", "arrow keys", "Enter", "crown"] {
    expect tab.has_text(role(:dialog), words)
  }
}

import test_tabs { css, open_tab, role, wait }

with test_tabs

test "without WebGPU, the page says so" {
  tab = open_tab("/")
  wait(100ms)
  expect tab.is_visible("This page needs WebGPU.")
}

test "the keys change the tool, the pace and the angle" {
  tab = open_tab("/")
  tab.press("f")
  expect tab.texts(role(:status)) == ["Tap a tree to fell it."]
  tab.press("k")
  expect tab.attribute("Pause", "aria-pressed") == "true"

  tab.press("[")
  expect tab.texts(css(".angle b")) == ["85°"]
  tab.type("Angle", "158")
  tab.press("]")
  expect tab.texts(css(".angle b")) == ["160°"]
}

test "the help opens and closes" {
  tab = open_tab("/")
  tab.click("Help")
  expect tab.is_visible(css("h2", text: "How baboons decide"))
  tab.click("Close")
  expect not tab.is_visible(css("h2", text: "How baboons decide"))
}

// Helpers for tests that work the page as a viewer would. The world is the same on every run, so a
// test can keep a twin of the page's session, and ask that where things ought to be.
import shading { Vec2, vec2 }
import test_tabs { BoundingBox, BrowserTab, becomes_true, css, open_blank_tab, role, wait }
import extra/gestures { Motion }
import ./camera { Area }
import ./opening { crown_of }
import ./session { Request, Session }
import ./viewer

// ## Opening the page

// The GPU is drawn in software, so it's left idle unless a test looks at the picture.
pub type Gpu = idle | drawing | missing

pub fn open_paused(
  width: Int,
  height: Int,
  by_touch: Bool = false,
  gpu: Gpu = :idle,
) -> BrowserTab {
  tab = open_blank_tab()
  if gpu != :missing { tab.add_gpu() }
  if by_touch { tab.add_touch_screen() }
  if gpu == :idle { tab.set_gpu_drawing(false) }
  tab.resize(width, height)
  tab.set_frame_rate(4)
  tab.visit("/")
  tab.press("k")
  wait(600ms)
  tab
}

// A paused page with Stage in hand, and its twin.
pub fn open_to_stage(width: Int, height: Int, by_touch: Bool = false) -> (BrowserTab, Session) {
  tab = open_paused(width, height, by_touch: by_touch)
  var twin = twin_of(tab)
  if by_touch { tab.tap("Stage") } else { tab.click("Stage") }
  frame_as_the_page_does(tab, edit twin)
  (tab, twin)
}

// ## The twin

// The twin of a page that has just opened.
pub fn twin_of(tab: BrowserTab) -> Session {
  var twin = Session(area_of(tab, "canvas").size)
  measure(tab, edit twin)
  twin
}

// Tells the twin how the page is laid out just now.
pub fn measure(tab: BrowserTab, edit twin: Session) {
  twin.lay_out(area_of(tab, "canvas").size, area_of(tab, ".clearing"))
}

// Does for the twin what picking Stage has just done on the page, and waits for the glide to end.
pub fn frame_as_the_page_does(tab: BrowserTab, edit twin: Session) {
  measure(tab, edit twin)
  twin.grant(:pick(:stage))
  twin.advance(3, :paused)
  wait(3s)
}

// Lets the view come to rest, on the page and in its twin.
pub fn settle(tab: BrowserTab, edit twin: Session) {
  twin.advance(0.25, :paused)
  wait(3s)
  measure(tab, edit twin)
  twin.advance(3, :paused)
}

// ## Acting

// Presses each key, and gives the page a frame in which to act on it.
pub fn press_all(tab: BrowserTab, keys: [Str]) {
  for key in keys {
    tab.press(key)
    wait(250ms)
  }
}

// Clicks a button, and gives the page time to act on it.
pub fn click(tab: BrowserTab, button: Str) {
  tab.click(button)
  wait(500ms)
}

pub fn tap_at(tab: BrowserTab, pixel: Vec2, by_touch: Bool = false) {
  stroke(tab, pixel, to: none, by_touch: by_touch)
}

// Taps a tree with Stage in hand, as quickly as in a double click.
pub fn stage_tree(
  tab: BrowserTab,
  edit twin: Session,
  tree: Size,
  times: Int = 1,
  by_touch: Bool = false,
) {
  for _ in 0..times {
    tap_at(tab, twin.camera.to_window(crown_of(twin, tree)), by_touch: by_touch)
    viewer.tap_tree(edit twin, :stage, tree)
    wait(250ms)
  }

  wait(250ms)
}

// Drags the ground by so many pixels, and returns the request that would move a twin as far. Three
// strokes keep a finger inside a small window.
pub fn drag(tab: BrowserTab, offset: Vec2, by_touch: Bool = false) -> ignorable Request {
  from = area_of(tab, ".clearing").middle
  for _ in 0..3 { stroke(tab, from, to: from + offset / 3, by_touch: by_touch) }
  wait(250ms)
  :move(Motion { x: 0, y: 0, dx: F64(offset.x), dy: F64(offset.y) })
}

fn stroke(tab: BrowserTab, from: Vec2, to: Vec2? = none, by_touch: Bool = false) {
  if by_touch {
    tab.finger_down(css("canvas"), from.x, from.y)
    if to is some(end) { tab.finger_move(css("canvas"), end.x, end.y) }
    tab.finger_up()
  } else {
    tab.point_at(css("canvas"), from.x, from.y)
    tab.pointer_down()
    if to is some(end) { tab.point_at(css("canvas"), end.x, end.y) }
    tab.pointer_up()
  }
}

// ## Reading

pub fn status(tab: BrowserTab) -> Text {
  [line] = tab.texts(role(:status)) else panic("there should be one status line")
  line
}

pub fn line_up(tab: BrowserTab) -> List<Text> {
  tab.texts(css(".line-up li > span, .line-up li > b"))
}

// Whether the card comes to say that this run is under way.
pub fn comes_to_run(tab: BrowserTab, run: Int, within: Duration = 60s) -> Bool {
  becomes_true(within, () => tab.texts(css(".progress")) == ["Run {run} is under way."])
}

// ## Measuring

// The panels over the savanna, beginning with the title and the legend. A wide window also has a
// line of totals.
pub const panels = ["h1", ".legend, .legend li", ".troop", ".zoom button", ".controls > p", ".bar"]

pub fn area_of(tab: BrowserTab, selector: Str) -> Area {
  box = tab.bounding_box(css(selector))
  size = vec2(F32(box.width), F32(box.height))
  Area { middle: vec2(F32(box.x), F32(box.y)) + size / 2, size }
}

// Whether a pixel, with so many more on every side, is in the window and under no panel.
pub fn is_clear(tab: BrowserTab, pixel: Vec2, room: F32) -> Bool {
  (corner, size) = (pixel - room, F64(2 * room))
  box = BoundingBox { x: F64(corner.x), y: F64(corner.y), width: size, height: size }
  margins = pixel.min(area_of(tab, "canvas").size - pixel)
  min(margins.x, margins.y) >= room
    and not tab.bounding_boxes(css(panels.join(", ") + ", .totals"))
      .any(panel => panel.overlaps(box))
}

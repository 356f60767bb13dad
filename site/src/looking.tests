// Helpers for tests that look at the picture. The world is the same on every run, so a test keeps a
// twin of the page's session, and asks that where things ought to be.
import shading { Vec2, vec2 }
import test_tabs { BrowserTab, TestColor, css, open_blank_tab, wait }
import ./camera { Area, Camera }
import ./orchard { Species }
import ./session { Session }

pub const window = vec2(900, 800)

// The GPU is drawn in software, so frames are kept few.
pub fn open_paused(width: Int = 900, height: Int = 800) -> BrowserTab {
  tab = open_blank_tab()
  tab.add_gpu()
  tab.resize(width, height)
  tab.set_frame_rate(4)
  tab.visit("/")
  tab.click("Pause")
  wait(600ms)
  tab
}

// A paused page that draws nothing, for a test that reads its words or measures its panels.
pub fn open_undrawn(width: Int, height: Int, by_touch: Bool = false) -> BrowserTab {
  tab = open_blank_tab()
  tab.add_gpu()
  if by_touch { tab.add_touch_screen() }
  tab.set_gpu_drawing(false)
  tab.resize(width, height)
  tab.set_frame_rate(4)
  tab.visit("/")
  tab.press("k")
  wait(600ms)
  tab
}

// Lets time pass unseen, and then draws one frame. The picture of the older tracks is redrawn only
// now and then, so it may be stale afterward.
pub fn skip(tab: BrowserTab, time: Duration) {
  tab.set_gpu_drawing(false)
  wait(time - 250ms)
  tab.set_gpu_drawing(true)
  wait(250ms)
}

fn point_at(tab: BrowserTab, camera: Camera, at: Vec2) {
  pixel = camera.to_window(at)
  tab.point_at(css("canvas"), pixel.x, pixel.y)
}

pub fn tap(tab: BrowserTab, camera: Camera, at: Vec2) {
  point_at(tab, camera, at)
  tab.pointer_down()
  tab.pointer_up()
}

// Drags the ground from the middle of the window, and moves the twin's camera to match.
pub fn drag(tab: BrowserTab, edit camera: Camera, offset: Vec2) {
  point_at(tab, camera, camera.center)
  tab.pointer_down()
  point_at(tab, camera, camera.center + offset)
  tab.pointer_up()
  wait(250ms)
  camera.center -= offset
}

pub fn color_at(tab: BrowserTab, camera: Camera, at: Vec2) -> TestColor {
  pixel = camera.to_window(at)
  tab.color_at(css("canvas"), pixel.x, pixel.y)
}

pub type Hue = dark | white | gray | gold | fruit(Species)

pub fn hue_at(tab: BrowserTab, camera: Camera, at: Vec2) -> Hue {
  TestColor { r, g, b, .. } = color_at(tab, camera, at)
  (least, most) = (min(r, min(g, b)), max(r, max(g, b)))
  if most < 75 { return :dark }
  if least * 100 > most * 78 {
    return if least > 190 { :white } else { :gray }
  }

  if r == most {
    return if g > b { :gold } else { :fruit(:sourplum) }
  }

  if g == most { return :fruit(:jackalberry) }
  if r > g { :fruit(:fig) } else { :fruit(:waterberry) }
}

pub fn area_of(tab: BrowserTab, selector: Str) -> Area {
  box = tab.bounding_box(css(selector))
  size = vec2(F32(box.width), F32(box.height))
  Area { middle: vec2(F32(box.x), F32(box.y)) + size / 2, size }
}

// Tells the twin how the page is laid out just now.
pub fn measure(tab: BrowserTab, edit twin: Session) {
  twin.lay_out(area_of(tab, "canvas").size, area_of(tab, ".clearing"))
}

// The twin of a page that has just opened.
pub fn twin_of(tab: BrowserTab) -> Session {
  var twin = Session(area_of(tab, "canvas").size)
  measure(tab, edit twin)
  twin
}

// Does for the twin what picking Stage has just done on the page, and waits for the glide to end.
pub fn frame_as_the_page_does(tab: BrowserTab, edit twin: Session) {
  measure(tab, edit twin)
  twin.grant(:pick(:stage))
  twin.advance(3, :paused)
  wait(3s)
}

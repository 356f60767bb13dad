// Helpers for tests that look at the picture.
import shading { Vec2 }
import test_tabs { BrowserTab, TestColor, css, wait }
import ./camera { Camera }
import ./compass { Bearing }
import ./orchard { Species }
import ./session { Session }

// Lets time pass unseen, and then draws one frame. The picture of the older tracks is redrawn only
// now and then, so it may be stale afterward.
pub fn skip(tab: BrowserTab, time: Duration) {
  tab.set_gpu_drawing(false)
  wait(time - 250ms)
  tab.set_gpu_drawing(true)
  wait(250ms)
}

pub fn color_at(tab: BrowserTab, camera: Camera, at: Vec2) -> TestColor {
  pixel = camera.to_window(at)
  tab.color_at(css("canvas"), pixel.x, pixel.y)
}

pub type Hue = dark | white | gray | gold | fruit(Species)

pub fn hue_at(tab: BrowserTab, camera: Camera, at: Vec2) -> Hue {
  TestColor { r, g, b, .. } = color_at(tab, camera, at)
  (least, most) = (min(r, min(g, b)), max(r, max(g, b)))
  if most < 75 { return :dark }
  if least * 100 > most * 78 {
    return if least > 190 { :white } else { :gray }
  }

  if r == most {
    return if g > b { :gold } else { :fruit(:sourplum) }
  }

  if g == most { return :fruit(:jackalberry) }
  if r > g { :fruit(:fig) } else { :fruit(:waterberry) }
}

// Whether the picture has the ring round the watched rock just where the twin has it.
pub fn agrees_with(tab: BrowserTab, twin: Session) -> Bool {
  skip(tab, 250ms)
  tab.set_gpu_drawing(false)
  (home, radius) = (twin.world.watched_troop().home, max(17.5, 17 / twin.camera.zoom))
  ring = [45, 135, 225, 315].map(bearing => home + compass.unit_vector(Bearing(bearing)) * radius)
  ring.count(at => hue_at(tab, twin.camera, at) == :white) >= 3
}

// Which part of the savanna is in the window.
import shading { Camera2d, Vec2, exp, mix, vec2 }
import extra/gestures { Motion }
import ./savanna

const closest: F32 = 22

// How far past the savanna's edge one may look, as a share of the window.
const margin: F32 = 0.3

// The paces that are left clear around whatever is framed.
const framing_room: F32 = 16

// `zoom` is in CSS pixels for each pace, and `window` is in CSS pixels.
pub data Camera { center: Vec2, zoom: F32, window: Vec2, goal: Goal? = none }

// Where the camera is gliding to.
pub data Goal { center: Vec2, zoom: F32 }

// A part of the window, in CSS pixels.
pub data Area { middle: Vec2, size: Vec2 }

pub fn Camera.new(center: Vec2, window: Vec2) -> Camera {
  Camera { center, zoom: zoom_for_a_troop(window), window }
}

// The zoom at which one troop's range fits the window, with some of its neighbors' around it.
pub fn zoom_for_a_troop(window: Vec2) -> F32 { max(min(window.x, window.y) / 200, 2.5) }

// In a phone's window, or any that's as small, the panels would hide some of that range. style.css
// lays them out for a phone at these same sizes, so change both together.
pub fn Camera.is_small(self) -> Bool { @window.x <= 820 or @window.y <= 600 }

pub fn Camera.view(self) -> Camera2d {
  Camera2d { top_left: @to_world(Vec2.zero()), size: @window / @zoom }
}

// The size in paces of one of the canvas's own pixels, which may be smaller than a CSS pixel.
pub fn Camera.pixel_size(self, canvas_height: Int) -> F32 { @window.y / @zoom / F32(canvas_height) }

pub fn Camera.to_world(self, pixel: Vec2) -> Vec2 { @center + (pixel - @window / 2) / @zoom }

pub fn Camera.to_window(self, at: Vec2) -> Vec2 { (at - @center) * @zoom + @window / 2 }

// Whether any of a thing of this radius might be in the window.
pub fn Camera.sees(self, at: Vec2, radius: F32) -> Bool {
  beyond = (at - @center).abs() - @window / (2 * @zoom)
  beyond.x < radius and beyond.y < radius
}

// ## Moving

fn Camera.farthest(self) -> F32 {
  min(@window.x / savanna.size.x, @window.y / savanna.size.y) * 0.96
}

pub fn Camera.final_zoom(self) -> F32 { @goal?.zoom else @zoom }

pub fn Camera.can_zoom_in(self) -> Bool { @final_zoom() < closest }

pub fn Camera.can_zoom_out(self) -> Bool { @final_zoom() > @farthest() }

fn Camera.allowed_zoom(self, zoom: F32) -> F32 { max(min(zoom, closest), @farthest()) }

fn Camera.allowed_center(self, center: Vec2, zoom: F32) -> Vec2 {
  inset = (@window / zoom * (0.5 - margin)).min(savanna.size / 2)
  center.max(inset).min(savanna.size - inset)
}

pub fn Camera.resize(edit self, window: Vec2) {
  @window = window
  @zoom = @allowed_zoom(@zoom)
}

// Moves so that what was under the gesture stays under it.
pub fn Camera.follow(edit self, motion: Motion) {
  pointer = vec2(F32(motion.x), F32(motion.y))
  held = @to_world(pointer - vec2(F32(motion.dx), F32(motion.dy)))
  @zoom = @allowed_zoom(@zoom * F32(motion.scale))
  @center = @allowed_center(@center + held - @to_world(pointer), @zoom)
  @goal = none
}

// A glide that goes all the way out also centers the savanna, so that all of it shows.
pub fn Camera.glide_to(edit self, center: Vec2, zoom: F32) {
  allowed = @allowed_zoom(zoom)
  aim = if zoom <= @farthest() { savanna.size / 2 } else { center }
  @goal = Goal { center: @allowed_center(aim, allowed), zoom: allowed }
}

// Glides so that these spots, and the trees or rock that stand on them, are in a part of the
// window. It stays where it is if they're all there already, unless it `closes_in` and they're much
// smaller than need be.
pub fn Camera.frame(edit self, spots: [Vec2], area: Area, closes_in: Bool = true) {
  require not spots.is_empty()

  var low = spots[0], high = spots[0]
  for spot in spots { (low, high) = (low.min(spot), high.max(spot)) }
  (middle, size) = (low.mix(high, 0.5), high - low + 2 * framing_room)
  fit = area.size / size
  zoom = @allowed_zoom(min(min(fit.x, fit.y), zoom_for_a_troop(@window)))

  off_center = area.middle - @window / 2
  astray = ((middle - (@goal?.center else @center)) * @final_zoom() - off_center).abs()
  spare = (area.size - size * @final_zoom()) / 2 - astray
  if min(spare.x, spare.y) > -1 and (not closes_in or @final_zoom() > zoom * 0.7) { return }

  @goal = Goal { center: middle - off_center / zoom, zoom }
}

pub fn Camera.step(edit self, seconds: F32) {
  goal = @goal else return
  share = 1 - exp(-7 * seconds)
  @center = @center.mix(goal.center, share)

  // Easing the width of the view, and not the zoom, keeps the goal from swinging out of sight.
  @zoom = 1 / mix(1 / @zoom, 1 / goal.zoom, share)
  if (goal.center - @center).length() * @zoom < 0.5 and (@zoom / goal.zoom).is_near(1, 0.001) {
    @end_glide()
  }
}

pub fn Camera.end_glide(edit self) {
  goal = @goal else return
  (@center, @zoom, @goal) = (goal.center, goal.zoom, none)
}

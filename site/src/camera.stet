// Which part of the savanna is in the window.
import shading { Camera2d, Vec2, vec2 }

// `zoom` is in CSS pixels for each pace, and `window` is in CSS pixels.
pub data Camera { center: Vec2, zoom: F32, window: Vec2 }

pub fn Camera.view(self) -> Camera2d {
  Camera2d { top_left: @to_world(Vec2.zero()), size: @window / @zoom }
}

// The size in paces of one of the canvas's own pixels, which may be smaller than a CSS pixel.
pub fn Camera.pixel_size(self, canvas_height: Int) -> F32 { @window.y / @zoom / F32(canvas_height) }

pub fn Camera.to_world(self, pixel: Vec2) -> Vec2 { @center + (pixel - @window / 2) / @zoom }

pub fn Camera.to_window(self, at: Vec2) -> Vec2 { (at - @center) * @zoom + @window / 2 }

// Whether any of a thing of this radius might be in the window.
pub fn Camera.sees(self, at: Vec2, radius: F32) -> Bool {
  beyond = (at - @center).abs() - @window / (2 * @zoom)
  beyond.x < radius and beyond.y < radius
}

// One mark of a track, as a hairline of light.
import shading { Quad, Rgb, Vec2, saturate, smoothstep }
import ../tracks { Mark }
import ./colors

const line_radius: F32 = 0.09
const dot_radius: F32 = 0.42

pub data Stroke { from: Vec2, to: Vec2, light: Rgb, radius: F32 }

pub fn Stroke.new(mark: Mark) -> Stroke {
  (from, to) = (mark.from, mark.to)
  match mark.ink {
    :compromise => Stroke.line(from, to, colors.compromise * 0.36)
    :proposal(species) => Stroke.line(from, to, colors.fruit_of(species) * 0.1)
    :decision(species) => Stroke.line(from, to, colors.fruit_of(species) * 0.48)
    :retreat => Stroke.line(from, to, colors.turning_back * 0.4)
    :parting => Stroke { from, to, light: colors.parting * 2.2, radius: dot_radius }
  }
}

pub fn Stroke.line(from: Vec2, to: Vec2, light: Rgb) -> Stroke {
  Stroke { from, to, light, radius: line_radius }
}

fn Stroke.is_dot(self) -> Bool { @radius > line_radius * 2 }

// Nothing is drawn thinner than a pixel. It's dimmed nearly to match, so zooming keeps its weight.
fn Stroke.drawn_radius(self, pixel: F32) -> F32 { max(@radius, pixel) }

// A line has square ends, so that it doesn't overlap the next one and leave a bead at the joint.
pub fn Stroke.quad(self, pixel: F32) -> Quad {
  if @is_dot() { return Quad.square(@from, @drawn_radius(pixel)) }

  across = (@to - @from) / 2
  down = across.normalize_or_zero().perpendicular() * @drawn_radius(pixel)
  Quad { center: @from + across, across, down }
}

// The light is scaled here and not by an alpha, because the screen clips a color before blending
// it.
pub fn Stroke.light_at(self, uv: Vec2, pixel: F32) -> Rgb {
  offset = uv * 2 - 1
  thinning = @radius / @drawn_radius(pixel)
  if @is_dot() {
    return @light * (smoothstep(1, 0.4, offset.length()) * thinning * thinning)
  }

  @light * (saturate(1 - offset.y.abs()) * (thinning + 0.04))
}

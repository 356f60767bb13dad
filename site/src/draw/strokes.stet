// One mark of a track, as a hairline of light.
import shading { Quad, Rgb, Rgba, Vec2, saturate, smoothstep }
import ../tracks { Mark }
import ./colors

const line_radius: F32 = 0.09
const dot_radius: F32 = 0.42

pub data Stroke { from: Vec2, to: Vec2, light: Rgb, radius: F32 }

pub fn Stroke.new(mark: Mark) -> Stroke {
  light = match mark.ink {
    :compromise => colors.compromise * 0.36
    :proposal(species) => colors.fruit_of(species) * 0.1
    :decision(species) => colors.fruit_of(species) * 0.48
    :retreat => colors.turning_back * 0.4
    :parting => colors.parting * 2.2
  }

  Stroke {
    from: mark.from,
    to: mark.to,
    light,
    radius: if mark.ink is :parting { dot_radius } else { line_radius },
  }
}

fn Stroke.is_dot(self) -> Bool { @radius > line_radius * 2 }

// Nothing is drawn thinner than a pixel. It's dimmed nearly to match, so zooming keeps its weight.
fn Stroke.drawn_radius(self, pixel: F32) -> F32 { max(@radius, pixel) }

// A line has square ends, so that it doesn't overlap the next one and leave a bead at the joint.
pub fn Stroke.quad(self, pixel: F32) -> Quad {
  if @is_dot() { return Quad.square(@from, @drawn_radius(pixel)) }

  across = (@to - @from) / 2
  down = across.normalize_or_zero().perpendicular() * @drawn_radius(pixel)
  Quad { center: @from + across, across, down }
}

pub fn Stroke.color_at(self, uv: Vec2, pixel: F32) -> Rgba {
  offset = uv * 2 - 1
  thinning = @radius / @drawn_radius(pixel)
  @light.with_alpha(
    if @is_dot() {
      smoothstep(1, 0.4, offset.length()) * thinning * thinning
    } else {
      saturate(1 - offset.y.abs()) * (thinning + 0.04)
    }
  )
}

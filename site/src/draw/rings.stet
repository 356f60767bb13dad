// Ripples, as thin rings of light.
import shading { Quad, Rgb, Rgba, Vec2, exp, saturate }
import ../ripple { Ripple }
import ./colors

pub data Ring { center: Vec2, radius: F32, light: Rgb }

pub fn Ring.new(spreading: Ripple) -> Ring {
  life_left = 1 - spreading.age / ripple.lifetime
  color = if spreading.species is some(species) {
    colors.fruit_of(species)
  } else {
    colors.parting * 0.25
  }

  Ring {
    center: spreading.at,
    radius: spreading.reach * (1 - life_left.powi(3)) + 0.1,
    light: color * life_left * life_left,
  }
}

pub fn Ring.quad(self, pixel: F32) -> Quad { Quad.square(@center, @radius + pixel * 2) }

pub fn Ring.color_at(self, position: Vec2, pixel: F32) -> Rgba {
  depth = @radius - (position - @center).length()
  wake = exp(-max(depth, 0) / @radius * 9) * saturate(depth / pixel) * 0.1
  @light.with_alpha(saturate(1 - depth.abs() / (pixel * 1.2)) + wake)
}

// Flat-topped trees, which show as much fruit as they have left.
import shading { Quad, Rgb, Rgba, Vec2, exp, noise, sin, smoothstep, srgb, transparent, vec2 }
import ../orchard { Tree }
import ./colors
import ./shapes { circle, coverage, ellipse, limb, paint }

const bark = srgb(0x7a6058)
const shaded_leaves = srgb(0x16383c)
const lit_leaves = srgb(0x4c8466)

// One dot on the crown stands for several fruit.
const dots = 12

pub data TreeFigure { foot: Vec2, size: F32, fruit: Rgb, crop: F32, seed: F32 }

pub fn TreeFigure.new(tree: Tree) -> TreeFigure {
  seed = noise(tree.at.map(shading.floor))
  TreeFigure {
    foot: tree.at,
    size: (8 + seed * 2.5) * max(smoothstep(0, 1, tree.growth), 0.01),
    fruit: colors.fruit_of(tree.species),
    crop: F32(tree.fruit) / orchard.full_crop,
    seed,
  }
}

pub fn TreeFigure.quad(self) -> Quad { Quad.square(@foot - vec2(0, @size * 0.4), @size * 1.6) }

pub fn TreeFigure.color_at(self, position: Vec2, pixel: F32, time: F32) -> Rgba {
  upright = (position - @foot) / @size
  at = upright + vec2(upright.y * (sin(time * 0.8 + @seed * 40) * 0.02 + (@seed - 0.5) * 0.3), 0)
  edge = pixel / @size

  // The pool of color at its foot tells the species even from far away.
  pool = exp(-(upright / vec2(0.7, 0.33)).length_squared()) * (0.04 + @crop * 0.12)
  var color = (@fruit * pool).with_alpha(0)
  paint(edit color, bark * (1 + at.y * 0.8), coverage(trunk(at), edge))

  ragged = (noise(at * vec2(7, 9) + @seed * 50) - 0.5) * 0.09
  for tier in [vec2(-0.42, -0.88), vec2(0.46, -0.96), vec2(-0.02, -1.16)] {
    light = smoothstep(0.16, -0.24, at.y - tier.y + ragged * 2)
    leaves = shaded_leaves.mix(lit_leaves.mix(@fruit, 0.1), light)
    paint(edit color, leaves, coverage(ellipse(at, tier, vec2(0.62, 0.2)) + ragged, edge))
  }

  fruit = @fruit_shape(at)
  paint(edit color, @fruit * 1.2 + 0.08, coverage(fruit, edge))
  color + (@fruit * (exp(-max(fruit, 0) * 16) * 0.16)).with_alpha(0)
}

fn trunk(at: Vec2) -> F32 {
  crotch = vec2(0.03, -0.38)
  boughs = min(
    limb(at, crotch, vec2(-0.36, -0.85), 0.045, 0.02),
    limb(at, crotch, vec2(0.34, -0.92), 0.045, 0.02),
  )
  min(limb(at, Vec2.zero(), crotch, 0.075, 0.05), boughs)
}

// The dots lie on a sunflower's spiral, which spreads any number of them evenly.
fn TreeFigure.fruit_shape(self, at: Vec2) -> F32 {
  var nearest: F32 = 1
  for dot in 0..dots {
    share = F32(dot) / dots
    spot = shading.direction(F32(dot) * 2.4 + @seed * 30) * vec2(0.82, 0.22) * (share + 0.08).sqrt()
    if share < @crop { nearest = min(nearest, circle(at, spot - vec2(0, 1), 0.045)) }
  }

  nearest
}

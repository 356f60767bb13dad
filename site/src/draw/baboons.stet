// Baboons, seen from the side, with the long muzzle and the broken tail that mark them out.
import shading { Quad, Rgb, Rgba, Vec2, cos, exp, mix, sin, smoothstep, srgb, vec2 }
import ../baboon { Baboon }
import ./shapes { circle, coverage, limb, paint }

const olive = srgb(0xb89c74)
const silver = srgb(0xe6e6f0)
const dark_skin = srgb(0x7a5c62)
const outline = srgb(0x141220)
const pink_skin = srgb(0xe88a8a)

// A figure is drawn facing right with its feet at the origin, and mirrored if `facing` is -1.
// `gaze` mirrors the head alone. `pace` goes from 0 at a standstill to 1 at a walk.
pub data BaboonFigure {
  feet: Vec2,
  size: F32,
  fur: Rgb,
  glow: Rgb,
  facing: F32,
  gaze: F32,
  gait: F32,
  pace: F32,
  sitting: F32,
  mane: F32,
}

// `cause` is the color of what it stands for, if anything. It's drawn where it was `lag` seconds
// ago.
pub fn BaboonFigure.new(baboon: Baboon, cause: Rgb?, lag: F32) -> BaboonFigure {
  pace = smoothstep(0.3, 4, baboon.velocity.length())
  BaboonFigure {
    feet: baboon.was_at(lag),
    size: if baboon.rank == 0 { 2.5 } else { 1.55 + baboon.quirk * 0.5 },
    fur: if cause is some(color) { olive.mix(color, 0.65) * 1.15 } else { olive * 0.6 },
    glow: cause else shading.black,
    facing: if baboon.faces_right { 1 } else { -1 },
    gaze: if baboon.is_looking_back { -1 } else { 1 },
    gait: (baboon.paces_walked - baboon.velocity.length() * lag) * 1.7,
    pace,
    sitting: if baboon.activity is :resting | :feeding { 1 - pace } else { 0 },
    mane: if baboon.rank == 0 { 1 } else { 0 },
  }
}

pub fn BaboonFigure.quad(self) -> Quad { Quad.square(@feet - vec2(0, @size * 0.7), @size * 1.7) }

pub fn BaboonFigure.color_at(self, position: Vec2, pixel: F32) -> Rgba {
  at = (position - @feet) / @size * vec2(@facing, 1)
  edge = pixel / @size
  bob = vec2(0, sin(@gait * 2) * 0.025 * @pace)
  hip = vec2(-0.45, -0.78).mix(vec2(-0.15, -0.24), @sitting) + bob
  shoulder = vec2(0.3, -0.9).mix(vec2(0.1, -0.85), @sitting) - bob

  var color = (@glow * (exp(-(at - vec2(0, -0.7)).length_squared() * 1.9) * 0.1)).with_alpha(0)
  paint(edit color, @fur * 0.3, coverage(@legs(at, hip, shoulder, @gait + 3.14), edge))
  paint(edit color, pink_skin, coverage(circle(at, hip - vec2(0.14, -0.03), 0.16), edge))

  trunk = limb(at, hip, shoulder, 0.22, 0.32 + @mane * 0.06)
  body = min(trunk, min(@legs(at, hip, shoulder, @gait), @tail(at, hip)))
  coat = @fur.mix(silver, @mane * smoothstep(0.6, 0.3, (at - shoulder).length()) * 0.8)
  paint(edit color, outline, coverage(body - 0.06, edge) * 0.8)
  paint(edit color, coat * mix(0.4, 1, smoothstep(-0.3, -1.2, at.y)), coverage(body, edge))

  crown =
    shoulder + vec2(0.24 + @gaze * 0.12 - @sitting * 0.2, @gaze * 0.1 - 0.36 - @sitting * 0.14)
  paint_head(edit color, (at - crown) * vec2(@gaze, 1), @fur * 1.15, edge)
  color
}

// One hind leg and one foreleg, which swing against each other.
fn BaboonFigure.legs(self, at: Vec2, hip: Vec2, shoulder: Vec2, gait: F32) -> F32 {
  (swing, lift) = (sin(gait) * 0.26 * @pace, cos(gait) * 0.12 * @pace)
  foot = vec2(mix(-0.5, 0.3, @sitting) + swing, -0.05 - max(lift, 0))
  knee = hip.mix(foot, 0.5) + vec2(0.13, -0.3 * @sitting)
  hand = vec2(0.38 - swing, -0.05 - max(-lift, 0))
  hind = min(limb(at, hip, knee, 0.17, 0.09), limb(at, knee, foot, 0.08, 0.055))
  min(hind, limb(at, shoulder, hand, 0.15, 0.055))
}

// The tail rises from the rump and then drops, as if it had been snapped.
fn BaboonFigure.tail(self, at: Vec2, hip: Vec2) -> F32 {
  kink = hip + vec2(-0.48, mix(-0.42, -0.1, @sitting))
  tip = hip + vec2(-0.8 + sin(@gait) * 0.06, 0.18)
  min(limb(at, hip - vec2(0.1, 0.12), kink, 0.055, 0.045), limb(at, kink, tip, 0.045, 0.035))
}

fn paint_head(edit color: Rgba, at: Vec2, fur: Rgb, edge: F32) {
  skull = circle(at, Vec2.zero(), 0.23)
  muzzle = limb(at, vec2(0.13, 0.03), vec2(0.43, 0.13), 0.13, 0.095)
  paint(edit color, outline, coverage(min(skull, muzzle) - 0.05, edge) * 0.6)
  paint(edit color, fur, coverage(skull, edge))
  paint(edit color, dark_skin.mix(fur, 0.2), coverage(muzzle, edge))
  paint(edit color, outline, coverage(circle(at, vec2(0.12, -0.06), 0.032), edge))
}

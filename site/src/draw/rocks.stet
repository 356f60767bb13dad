// The heap of boulders that each troop sleeps on.
import shading { Quad, Rgba, Vec2, exp, floor, noise, smoothstep, srgb, vec2, vec3 }
import ./shapes { coverage, ellipse, paint }

const shaded_stone = srgb(0x282640)
const lit_stone = srgb(0x7c6878)
const trodden_earth = srgb(0x4a3630)

// Each boulder's x, y and radius, from back to front.
const boulders = [vec3(0.3, -8.6, 4), vec3(-4.6, -6.4, 3.1), vec3(4.7, -6, 2.8), vec3(-0.4, -5, 2)]

pub fn quad(home: Vec2) -> Quad { Quad.square(home, 20) }

pub fn color_at(home: Vec2, position: Vec2, pixel: F32) -> Rgba {
  at = position - home
  var color = (trodden_earth * (exp(-(at / vec2(9, 6.5)).length_squared()) * 0.7)).with_alpha(0)
  lumps = (noise(position * 0.45) - 0.5) * 0.7
  for boulder in boulders {
    radius = boulder.z * (0.75 + noise((home + boulder.xy()).map(floor)) * 0.45)
    light = smoothstep(-0.5, 1.1, (at - boulder.xy()).dot(vec2(-0.5, -0.9)) / radius + lumps * 0.5)
    stone = ellipse(at, boulder.xy(), vec2(1.1, 0.9) * radius) + lumps
    buried = at.y - boulder.y - radius * 0.55
    paint(edit color, shaded_stone.mix(lit_stone, light), coverage(max(stone, buried), pixel))
  }

  color
}

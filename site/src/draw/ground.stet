// The savanna in the last of the light. It's kept dark and quiet so that the tracks stand out.
import shading { Rgb, Vec2, abs, floor, fract, noise, sin, smoothstep, srgb, vec2 }
import ./shapes { coverage, limb }

const hollow = srgb(0x101a2b)
const slope = srgb(0x1e1d33)
const ridge = srgb(0x372536)
const grass = srgb(0x55566a)

// `pixel` is the size of one pixel, in paces.
pub fn color_at(at: Vec2, pixel: F32, time: F32) -> Rgb {
  height = noise(at * 0.0035) * 0.68
    + noise(at.rotate(vec2(0.8, 0.6)) * 0.009) * 0.26
    + noise(at * 0.04) * 0.04
  soil = hollow.mix(slope, smoothstep(0.15, 0.5, height)).mix(ridge, smoothstep(0.5, 0.9, height))

  // The land rises in low terraces, each with a little light on its lip.
  terrace = fract(height * 14)
  lip = smoothstep(0, 0.01 + pixel * 0.05, terrace) * smoothstep(0.7, 0, terrace)
  (soil * (0.92 + lip * 0.18)).mix(
    grass,
    tuft(at, pixel, time) * 0.4 * smoothstep(0.8, 0.15, pixel),
  )
}

const tuft_spacing: F32 = 7

// Each square of a grid may hold one tuft, whose three blades lean in the wind.
fn tuft(at: Vec2, pixel: F32, time: F32) -> F32 {
  square = (at / tuft_spacing).map(floor)
  (first, second) = (noise(square), noise(square + 71))
  if fract(first * 37) > noise(square * 0.17) - 0.2 { return 0 }

  root = (square + vec2(0.2 + first * 0.6, 0.35 + second * 0.6)) * tuft_spacing
  lean = sin(time * 1.1 + root.x * 0.05) * 0.25
  var blades: F32 = 1
  for blade in -1..=1 {
    tip = vec2(F32(blade) * 0.7 + lean, abs(F32(blade)) * 0.4 - 1.1 - second * 0.7)
    blades = min(blades, limb(at, root + vec2(F32(blade) * 0.2, 0), root + tip, 0.07, 0))
  }

  coverage(blades, pixel)
}

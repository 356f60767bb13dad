// What the shaders build their pictures from. A shape is given as the distance to its edge, which
// is negative inside it.
import shading { Rgb, Rgba, Vec2, mix, saturate }

pub fn circle(at: Vec2, center: Vec2, radius: F32) -> F32 { (at - center).length() - radius }

// This is only near the true distance, which is enough for a smooth edge.
pub fn ellipse(at: Vec2, center: Vec2, radii: Vec2) -> F32 {
  (((at - center) / radii).length() - 1) * min(radii.x, radii.y)
}

// A stroke with round ends, which may be thicker at one than at the other.
pub fn limb(at: Vec2, from: Vec2, to: Vec2, from_radius: F32, to_radius: F32) -> F32 {
  along = saturate((at - from).dot(to - from) / max((to - from).length_squared(), 1e-6))
  circle(at, from.mix(to, along), mix(from_radius, to_radius, along))
}

// How much of a pixel of this size the shape covers.
pub fn coverage(shape: F32, pixel: F32) -> F32 { saturate(0.5 - shape / pixel) }

// Paints over a premultiplied color.
pub fn paint(edit canvas: Rgba, color: Rgb, amount: F32) {
  canvas = canvas.mix(color.opaque(), amount)
}

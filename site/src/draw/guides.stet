// The geometry of the watched troop's decision, drawn over the ground.
import shading { Quad, Rgb, Rgba, Vec2, direction, saturate, smoothstep, transparent, vec2 }
import ../camera { Camera }
import ../choice { Limit }
import ../compass
import ../dilemma { Dilemma }
import ../orchard { Tree }
import ./colors
import ./shapes { coverage, limb, paint }
import ./strokes { Stroke }

// A line of sight to each proposed tree, and the curve on which the compromise will break.
pub fn strokes_of(dilemma: Dilemma, limit: Limit) -> List<Stroke> {
  var strokes = List<Stroke>()
  for tree in dilemma.trees {
    add_dashes(edit strokes, tree.at, dilemma.at, colors.fruit_of(tree.species) * 2)
  }

  for (from, to) in dilemma.breaking_curve(limit) {
    strokes.push(Stroke.line(from, to, colors.parting * 2))
  }

  strokes
}

fn add_dashes(edit strokes: List<Stroke>, from: Vec2, to: Vec2, light: Rgb) {
  stride = (to - from).normalize_or_zero() * 2
  for dash in 0..((to - from).length() / 2).to_int_clamped() {
    start = from + stride * F32(dash)
    strokes.push(Stroke.line(start, start + stride * 0.4, light))
  }
}

// A ring of ticks around the watched troop's rock.
pub fn ring_around(home: Vec2) -> List<Stroke> {
  List.filled_by(36, tick => {
    outward = compass.unit_vector(tick * 10)
    Stroke.line(home + outward * 15, home + outward * 16, colors.parting)
  })
}

// A bold ring with four points, which marks the watched troop's rock. It's measured in CSS pixels,
// so that it neither shrinks out of sight nor outgrows the window.
pub data Beacon { home: Vec2, zoom: F32, radius: F32 }

const point_length: F32 = 14

pub fn Beacon.new(home: Vec2, camera: Camera) -> Beacon {
  widest = min(camera.window.x, camera.window.y) * 0.35
  Beacon { home, zoom: camera.zoom, radius: max(min(17.5 * camera.zoom, widest), 17) }
}

pub fn Beacon.quad(self) -> Quad { Quad.square(@home, (@radius + point_length + 5) / @zoom) }

pub fn Beacon.color_at(self, position: Vec2, pixel: F32) -> Rgba {
  offset = ((position - @home) * @zoom).abs()

  // Folding the four points onto one lets a single stroke draw them all.
  at = vec2(max(offset.x, offset.y), min(offset.x, offset.y))
  point = limb(at, vec2(@radius + 1, 0), vec2(@radius + point_length, 0), 2, 0.5)
  shape = min((at.length() - @radius).abs() - 1.25, point)

  // The dark edge sets it off from bright tracks.
  var color = transparent
  paint(edit color, shading.black, smoothstep(4, 1, shape) * 0.8)
  paint(edit color, colors.parting, coverage(shape, pixel * @zoom))
  color
}

// A ring around a tree that may be staged, in the color of its fruit. Its line is measured in CSS
// pixels too.
pub data Halo { center: Vec2, zoom: F32, radius: F32, color: Rgb }

pub fn Halo.new(tree: Tree, camera: Camera) -> Halo {
  radius = max(12 * camera.zoom, 5)
  Halo { center: tree.middle(), zoom: camera.zoom, radius, color: colors.fruit_of(tree.species) }
}

pub fn Halo.quad(self) -> Quad { Quad.square(@center, (@radius + 5) / @zoom) }

pub fn Halo.color_at(self, position: Vec2, pixel: F32) -> Rgba {
  shape = ((position - @center).length() * @zoom - @radius).abs() - 1
  var color = transparent
  paint(edit color, shading.black, smoothstep(3, 1, shape) * 0.6)
  paint(edit color, @color, coverage(shape, pixel * @zoom))
  color
}

const wedge_radius: F32 = 24

// The set angle, opening from the follower. The compromise lasts while the lines of sight fit in
// it.
pub data Wedge { tip: Vec2, ahead: Vec2, edge: Vec2 }

pub fn Wedge.new(dilemma: Dilemma, limit: Limit) -> Wedge {
  edge = direction(F32(limit).to_radians() / 2)
  Wedge { tip: dilemma.at, ahead: compass.unit_vector(dilemma.fan.middle()), edge }
}

pub fn Wedge.quad(self) -> Quad { Quad.square(@tip, wedge_radius) }

pub fn Wedge.color_at(self, position: Vec2, pixel: F32) -> Rgba {
  offset = position - @tip
  depth = offset.dot(@ahead) * @edge.y - offset.cross(@ahead).abs() * @edge.x
  strength = saturate(depth / pixel) * 0.07 + saturate(1 - depth.abs() / pixel) * 0.6
  colors.compromise.with_alpha(strength * smoothstep(wedge_radius, 6, offset.length()))
}

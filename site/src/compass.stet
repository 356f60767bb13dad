// Directions in whole degrees, so that the rules about angles can be proved.
import shading { Vec2, direction }

// Degrees clockwise from east, as the map is drawn.
pub type Bearing = Int where 0 <= it < 360

// How far one has to turn to the right to get from one bearing to the other.
pub fn clockwise(from: Bearing, to: Bearing) -> Bearing {
  claim (from + result) % 360 == to

  if to >= from { to - from } else { to - from + 360 }
}

// The angle between two bearings, the shorter way round.
pub fn angle_between(a: Bearing, b: Bearing) -> Int {
  claim result == min((a - b).abs(), 360 - (a - b).abs())

  min(clockwise(a, b), clockwise(b, a))
}

pub fn bearing_of(offset: Vec2) -> Bearing {
  offset.y.atan2(offset.x).to_degrees().round().to_int_clamped(-180, 180).floor_mod(360)
}

pub fn unit_vector(bearing: Bearing) -> Vec2 { direction(F32(bearing).to_radians()) }

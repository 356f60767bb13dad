// The geometry of a follower's choice, and of the dashed curve where its compromise will break.
import math
import shading { Vec2 }
import ./choice { Fan, Limit }
import ./compass { clockwise }
import ./orchard { Orchard, Tree }
import ./troop { Troop, pulls_at }

// The choice that faces the foremost undecided follower. Its trees are in order from left to right,
// and there are at least two.
pub data Dilemma { at: Vec2, fan: Fan, trees: List<Tree> }

// With a `lag`, the follower is placed where it was that many seconds ago, as the picture has it.
pub fn dilemma_of(troop: Troop, orchard: Orchard, lag: F32 = 0) -> Dilemma? {
  // The lower its quirk, the sooner a baboon gets up.
  undecided = troop.baboons.filter(baboon => not baboon.shortlist.is_empty())
  foremost = try undecided.min_by(baboon => baboon.quirk.ordered_bits())
  pulls = pulls_at(foremost.at, foremost.shortlist, troop, orchard)
  if pulls.size < 2 { return none }

  fan = choice.fan_of(pulls)
  in_order = pulls.sorted_by(pull => clockwise(fan.left, pull.bearing))
  trees = in_order.map(pull => orchard.trees[troop.council.proposals[pull.proposal].tree])
  Dilemma { at: foremost.was_at(lag), fan, trees }
}

// The dashes of the curve where the compromise will break, each given by its ends. Any two of the
// trees may be the first to come too far apart, so it's pieced together from an arc for each pair.
pub fn Dilemma.breaking_curve(self, limit: Limit) -> List<(Vec2, Vec2)> {
  var dashes = List<(Vec2, Vec2)>()
  for left in @trees {
    for right in @trees {
      if left.at == right.at { continue }

      for dash in 0..40 {
        from = point_on_arc(left.at, right.at, limit, (F32(dash) + 0.25) / 40)
        to = point_on_arc(left.at, right.at, limit, (F32(dash) + 0.75) / 40)
        if @breaks_between(left.at, right.at, from.mix(to, 0.5)) { dashes.push((from, to)) }
      }
    }
  }

  dashes
}

// Whether these two are the outermost trees as seen from a place, which is on the follower's side.
fn Dilemma.breaks_between(self, left: Vec2, right: Vec2, place: Vec2) -> Bool {
  (to_left, to_right) = (left - place, right - place)
  course = to_left.normalize_or_zero() + to_right.normalize_or_zero()
  course.dot(compass.unit_vector(@fan.middle())) > 0
    and @trees.all(
      tree => to_left.cross(tree.at - place) >= 0 and to_right.cross(tree.at - place) <= 0
    )
}

// The places from which two trees are the set angle apart make an arc of a circle, which runs from
// one to the other as `along` goes from 0 to 1.
pub fn point_on_arc(left: Vec2, right: Vec2, limit: Limit, along: F32) -> Vec2 {
  angle = F32(limit).to_radians()

  // In the triangle of the two trees and the point, the corners at the trees share what's left.
  spare = math.pi - angle
  (at_left, at_right) = (spare * (1 - along), spare * along)
  left + (right - left).rotate(shading.direction(at_left)) * (at_right.sin() / angle.sin())
}

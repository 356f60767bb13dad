import math
import shading { vec2 }
import ../choice { Fan }
import ../dilemma { dilemma_of }
import ../orchard { Orchard, Species, Tree }
import ../trial { Trial, speakers_of }
import ./shapes

// A follower at (10, 20) has a fig 50 paces to the east, and a sourplum 30 paces to the south.
fn fig_or_sourplum() -> Dilemma {
  trees = [Tree { at: vec2(60, 20), species: :fig }, Tree { at: vec2(10, 50), species: :sourplum }]
  Dilemma { at: vec2(10, 20), fan: Fan { left: 0, width: 90 }, trees }
}

fn line_of_sight(dilemma: Dilemma, species: Species) -> List<Stroke> {
  strokes_of(dilemma, 120).filter(stroke => stroke.light == colors.fruit_of(species) * 2)
}

test "a dashed line of sight runs from each tree to the follower, in the color of its fruit" {
  to_fig = line_of_sight(fig_or_sourplum(), :fig)
  expect to_fig.size == 25
    and to_fig[0].from == vec2(60, 20)
    and to_fig[24].to.x.is_near(11.2, 0.01)
  expect to_fig.all(dash => dash.from.y == 20 and dash.to.y == 20)
  for next in 1..to_fig.size { expect to_fig[next].from.x < to_fig[next - 1].to.x - 1 }

  to_sourplum = line_of_sight(fig_or_sourplum(), :sourplum)
  expect to_sourplum.size == 15 and to_sourplum[0].from == vec2(10, 50)
  expect to_sourplum.all(dash => dash.from.x == 10 and dash.to.x == 10 and dash.to.y > 20)
  expect line_of_sight(fig_or_sourplum(), :waterberry).is_empty()
}

test "a follower who stands at a tree has no line to it" {
  expect line_of_sight(Dilemma { ..fig_or_sourplum(), at: vec2(60, 20) }, :fig).is_empty()
}

// ## The breaking curve

// Two members propose each tree, and the last is undecided.
fn debate_over(spots: [Vec2]) -> Trial {
  Trial(spots, members: 2 * spots.size + 1).debating(speakers_of(List.filled(spots.size, 2)))
}

fn Trial.dilemma(self) -> Dilemma {
  dilemma_of(@troop, @orchard) else panic("there's no dilemma")
}

fn curve_of(dilemma: Dilemma, limit: Limit) -> List<Stroke> {
  strokes_of(dilemma, limit).filter(stroke => stroke.light == colors.parting * 2)
}

fn comes_within(curve: [Stroke], paces: F32, at: Vec2) -> Bool {
  curve.any(dash => shapes.limb(at, dash.from, dash.to, 0, 0) < paces)
}

test "with a near tree between two far ones, the compromise breaks on the curve that was drawn" {
  var trial = debate_over([vec2(100, -40), vec2(35, 6), vec2(100, 40)])
  curve = curve_of(trial.dilemma(), 90)
  while trial.events.is_empty() { trial.step() }
  expect trial.events[0] is :compromise_broke(at) and comes_within(curve, 2, at)
}

type Spots = List<(i8, i8)> where 2 <= it.size <= 5

// A slow model of a follower's view: the narrowest angle that holds all of the trees, and the
// course down its middle, both in degrees.
fn view_from(at: Vec2, spots: [Vec2]) -> (F32, F32) {
  bearings = spots
    .map(spot => (spot.y - at.y).atan2(spot.x - at.x).to_degrees())
    .sorted_by(bearing => bearing.ordered_bits())
  var narrowest: (F32, F32) = (360, 0)
  for place, first in bearings {
    last = if place == 0 { bearings[bearings.size - 1] } else { bearings[place - 1] + 360 }
    if last - first < narrowest.0 { narrowest = (last - first, (first + last) / 2) }
  }

  narrowest
}

test "wherever the trees are, the curve runs only where they just fill the set angle" (
  drawn: Spots,
  limit: Limit,
) {
  spots = drawn.map(((x, y)) => vec2(F32(x), F32(y)))
  dilemma = debate_over(spots).dilemma()
  for dash in curve_of(dilemma, limit) {
    expect view_from(dash.from.mix(dash.to, 0.5), spots).0.is_near(F32(limit), 1)
  }
}

test "wherever the trees are, the middle course meets the curve where it has to be given up" (
  drawn: Spots,
  limit: Limit,
) {
  spots = drawn.map(((x, y)) => vec2(F32(x), F32(y)))
  dilemma = debate_over(spots).dilemma()

  // No compromise breaks if there's none to begin with, or if the trees are all in one spot.
  var at = dilemma.at
  if view_from(at, spots).0 > F32(limit) or spots.all(spot => spot == spots[0]) { return }
  while view_from(at, spots).0 <= F32(limit) {
    // The steps shorten near a tree, so as not to skip the sliver between two that are close.
    var step: F32 = 0.25
    for spot in spots { step = min(step, (spot - at).length() * 0.05 + 0.001) }
    at += direction(view_from(at, spots).1.to_radians()) * step
  }

  // It may come to a gap, and an arc between two trees has 40 dashes however long it is.
  angle = F32(limit).to_radians()
  span = spots
      .flat_map(spot => spots.map(other => (other - spot).length()))
      .max_by(length => length.ordered_bits())
    else panic("there are no trees")
  gap = span * (math.pi - angle) / angle.sin() / 40
  expect comes_within(curve_of(dilemma, limit), gap + 0.25, at)
}

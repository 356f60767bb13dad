import shading { vec2 }
import ../choice { Fan }
import ../orchard { Orchard, Species, Tree }
import ../troop { Event, Troop }
import ../watching
import ./shapes

// A follower at (10, 20) has a fig 50 paces to the east, and a sourplum 30 paces to the south.
fn fig_or_sourplum() -> Dilemma {
  trees = [Tree { at: vec2(60, 20), species: :fig }, Tree { at: vec2(10, 50), species: :sourplum }]
  Dilemma { at: vec2(10, 20), fan: Fan { left: 0, width: 90 }, trees }
}

fn line_of_sight(dilemma: Dilemma, species: Species) -> List<Stroke> {
  strokes_of(dilemma, 120).filter(stroke => stroke.light == colors.fruit_of(species) * 2)
}

test "a dashed line of sight runs from each tree to the follower, in the color of its fruit" {
  to_fig = line_of_sight(fig_or_sourplum(), :fig)
  expect to_fig.size == 25
    and to_fig[0].from == vec2(60, 20)
    and to_fig[24].to.x.is_near(11.2, 0.01)
  expect to_fig.all(dash => dash.from.y == 20 and dash.to.y == 20)
  for next in 1..to_fig.size { expect to_fig[next].from.x < to_fig[next - 1].to.x - 1 }

  to_sourplum = line_of_sight(fig_or_sourplum(), :sourplum)
  expect to_sourplum.size == 15 and to_sourplum[0].from == vec2(10, 50)
  expect to_sourplum.all(dash => dash.from.x == 10 and dash.to.x == 10 and dash.to.y > 20)
  expect line_of_sight(fig_or_sourplum(), :waterberry).is_empty()
}

test "a follower who stands at a tree has no line to it" {
  expect line_of_sight(Dilemma { ..fig_or_sourplum(), at: vec2(60, 20) }, :fig).is_empty()
}

// ## The breaking curve

// Two members propose each tree, and the last is undecided.
fn debate_over(spots: [Vec2]) -> (Troop, Orchard) {
  var orchard = Orchard(), troop = Troop(vec2(0, 0), 2 * spots.size + 1, 7)
  for number, spot in spots {
    tree = orchard.plant(spot)
    for member in 2 * number..2 * number + 2 { troop.speak_for(member, tree) }
  }

  troop.set_out()
  (troop, orchard)
}

fn curve_of(dilemma: Dilemma, limit: Limit) -> List<Stroke> {
  strokes_of(dilemma, limit).filter(stroke => stroke.light == colors.parting * 2)
}

fn comes_within(curve: [Stroke], paces: F32, at: Vec2) -> Bool {
  curve.any(dash => shapes.limb(at, dash.from, dash.to, 0, 0) < paces)
}

test "with a near tree between two far ones, the compromise breaks on the curve that was drawn" {
  var (troop, orchard) = debate_over([vec2(100, -40), vec2(35, 6), vec2(100, 40)])
  curve = curve_of(watching.dilemma_of(troop, orchard) else panic("there's no dilemma"), 90)

  var events = List<Event>()
  while events.is_empty() { troop.step(edit orchard, 90, 0.1, edit events) }
  expect events[0] is :compromise_broke(at) and comes_within(curve, 2, at)
}

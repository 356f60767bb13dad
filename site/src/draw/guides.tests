import shading { vec2 }
import ../choice { Fan }
import ../orchard { Species, Tree }

// A follower at (10, 20) has a fig 50 paces to the east, and a sourplum 30 paces to the south.
fn fig_or_sourplum() -> Dilemma {
  trees = [Tree { at: vec2(60, 20), species: :fig }, Tree { at: vec2(10, 50), species: :sourplum }]
  Dilemma { at: vec2(10, 20), fan: Fan { left: 0, width: 90 }, trees }
}

fn line_of_sight(dilemma: Dilemma, species: Species) -> List<Stroke> {
  strokes_of(dilemma, 120).filter(stroke => stroke.light == colors.fruit_of(species) * 2)
}

test "a dashed line of sight runs from each tree to the follower, in the color of its fruit" {
  to_fig = line_of_sight(fig_or_sourplum(), :fig)
  expect to_fig.size == 25
    and to_fig[0].from == vec2(60, 20)
    and to_fig[24].to.x.is_near(11.2, 0.01)
  expect to_fig.all(dash => dash.from.y == 20 and dash.to.y == 20)
  for next in 1..to_fig.size { expect to_fig[next].from.x < to_fig[next - 1].to.x - 1 }

  to_sourplum = line_of_sight(fig_or_sourplum(), :sourplum)
  expect to_sourplum.size == 15 and to_sourplum[0].from == vec2(10, 50)
  expect to_sourplum.all(dash => dash.from.x == 10 and dash.to.x == 10 and dash.to.y > 20)
  expect line_of_sight(fig_or_sourplum(), :waterberry).is_empty()
}

test "a follower who stands at a tree has no line to it" {
  expect line_of_sight(Dilemma { ..fig_or_sourplum(), at: vec2(60, 20) }, :fig).is_empty()
}

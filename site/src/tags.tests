import shading { vec2 }
import ./session { Session }
import ./viewer { fresh_session, tap_at }

fn Session.tags(self) -> List<Tag> { tags_in(@world, @camera) }

test "two trees of one fruit have the card's letters at their feet, for as long as they stand" {
  var session = fresh_session()
  home = session.world.troops[0].home
  for place in 0..6 {
    tap_at(edit session, :plant, home + shading.direction(F32(place)) * 40)
  }

  while session.tags().is_empty() {
    expect session.report().parties.all(party => party.name.letter is none)
    expect session.world.time < 300
    session.advance(1, :normal)
  }

  var expected = List<(Size, Vec2)>()
  for number, party in session.report().parties {
    letter = party.name.letter else continue
    tree = session.world.orchard.trees[session.world.watched_troop().proposed_trees()[number]]
    expected.push((letter, session.camera.to_window(tree.at)))
  }

  tags = session.tags()
  expect tags.size >= 2 and tags.map(tag => (tag.letter, tag.pixel)) == expected

  tap_at(edit session, :fell, session.world.orchard.trees[tags[0].tree].at - vec2(0, 6))
  expect session.tags() == tags[1..]
}

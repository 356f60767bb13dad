import shading { vec2 }

// The trees are in a row, and the third and later ones are out of the troop's sight.
fn names_of(listed: [Size], planted: [Species], felled: [Size] = []) -> List<Text> {
  var orchard = Orchard()
  for place, species in planted {
    _ = orchard.plant(vec2(F32(place) * 50 + 50, 0), species: species)
  }

  for tree in felled { orchard.fell(tree) }
  listed.map(tree => name_of(tree, listed, Troop(vec2(0, 0), 1, 7), orchard).text())
}

test "a tree has a letter only while another of its fruit is listed" {
  expect names_of([1, 2], [:fig, :fig, :sourplum]) == ["fig", "sourplum"]
  expect names_of([1, 2, 0], [:fig, :fig, :sourplum]) == ["fig B", "sourplum", "fig A"]
  expect names_of([1, 1], [:fig, :fig]) == ["fig", "fig"]
}

test "a tree keeps its letter when another is felled, or leaves the card" {
  expect names_of([0, 1, 2], [:fig, :fig, :fig]) == ["fig A", "fig B", "fig C"]
  expect names_of([1, 2], [:fig, :fig, :fig], felled: [0]) == ["fig B", "fig C"]
}

test "no two trees on the card have the same name" (trees: List<(Species, Bool)>) {
  listed = List.filled_by(trees.size, tree => Size(tree)).filter(tree => trees[tree].1)
  expect Set.of(names_of(listed, trees.map(tree => tree.0))).size == listed.size
}

test letter_text {
  0  => "A"
  25 => "Z"
  26 => "A2"
  53 => "B3"
}

// The letters that are shown at the trees, so that the card's names can be found on the ground.
import shading { Vec2 }
import ./camera { Camera }
import ./naming { name_of }
import ./orchard { Species, Tree }
import ./report { listed_trees }
import ./world { World }

// A letter from the card, and where in the window the foot of its tree is.
pub data Tag { key tree: Size, species: Species, letter: Size, pixel: Vec2 }

pub fn tags_in(world: World, camera: Camera) -> List<Tag> {
  troop = world.watched_troop()
  listed = listed_trees(troop, world.staging)
  listed.filter_map(tree => {
    Tree { at, species, is_standing, .. } = world.orchard.trees[tree]
    letter = try name_of(tree, listed, troop, world.orchard).letter
    if is_standing { Tag { tree, species, letter, pixel: camera.to_window(at) } } else { none }
  })
}

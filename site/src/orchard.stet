// All of the fruit trees, which the troops share.
import shading { Vec2, vec2 }

pub const full_crop = 36
const seconds_to_ripen: F32 = 5

pub type Crop = Int where 0 <= it <= full_crop
pub type Species = fig | waterberry | sourplum | jackalberry

// `growth` rises to 1 after the tree is planted, and sinks to 0 after it's felled.
pub data Tree {
  at: Vec2,
  species: Species,
  fruit: Crop = full_crop,
  ripening: F32 = 0,
  growth: F32 = 0,
  is_standing: Bool = true,
}

// People aim at a tree's crown, which is this far above its foot.
pub const crown_height = vec2(0, 6)

pub fn Tree.middle(self) -> Vec2 { @at - crown_height }

// A tree is known by its place in the list. A felled one keeps its place, since a troop's card may
// still list it.
pub type Orchard { pub readonly trees: List<Tree> }

pub fn Orchard.new() -> Orchard { Orchard { trees: [] } }

pub spec fn Orchard.is_standing(self, tree: Size) -> Bool {
  tree < @trees.size and @trees[tree].is_standing
}

pub spec fn Orchard.has_same_trees(self, earlier: Orchard) -> Bool {
  @trees.size == earlier.trees.size
    and every tree in 0..@trees.size { @is_standing(tree) == earlier.is_standing(tree) }
}

// Unless a species is asked for, they take turns, so that the trees of a grove differ in color.
pub fn Orchard.plant(edit self, at: Vec2, species: Species? = none) -> Size {
  @trees.push(Tree { at, species: species else Species.all[@trees.size % Species.all.size] })
  @trees.size - 1
}

pub fn Orchard.fell(edit self, tree: Size) {
  @trees[tree].is_standing = false
  @trees[tree].fruit = 0
}

// Takes one fruit, or returns false if the tree is bare.
pub fn Orchard.pick(edit self, tree: Size) -> Bool {
  if @trees[tree].fruit == 0 { return false }
  @trees[tree].fruit -= 1
  true
}

// The nearest standing tree, if there's one within reach.
pub fn Orchard.nearest(self, at: Vec2, reach: F32) -> Size? {
  var nearest: Size? = none, least = reach
  for number, tree in @trees {
    distance = (tree.at - at).length()
    if tree.is_standing and distance < least { (nearest, least) = (number, distance) }
  }

  nearest
}

pub fn Orchard.step(edit self, seconds: F32) {
  claim @has_same_trees(old self)

  for edit tree in @trees {
    if not tree.is_standing or tree.fruit == full_crop { continue }

    tree.ripening += seconds
    if tree.ripening >= seconds_to_ripen {
      tree.ripening -= seconds_to_ripen
      tree.fruit += 1
    }
  }
}

// Trees spring up and fall in the viewer's time, so that they do so even while the world is paused.
pub fn Orchard.animate(edit self, seconds: F32) {
  claim @has_same_trees(old self)

  for edit tree in @trees {
    rate: F32 = if tree.is_standing { 1.6 } else { -3 }
    tree.growth = shading.saturate(tree.growth + rate * seconds)
  }
}

// The opening scene, which is the same on every run, for tests that begin there.
import shading { Vec2, vec2 }
import ./dilemma { Dilemma, dilemma_of }
import ./session { Session }

// The watched troop's own trees.
pub const waterberry: Size = 205
pub const sourplum: Size = 206
pub const jackalberry: Size = 207

// Its neighbors' trees that are in sight of its rock.
pub const eastern_jackalberry: Size = 115
pub const southern_jackalberry: Size = 147
pub const southwestern_sourplum: Size = 146
pub const northeastern_jackalberry: Size = 167

// These are just out of sight, at 134 and 136 paces.
pub const far_fig: Size = 116
pub const far_sourplum: Size = 94

// The troop whose rock is nearest the watched troop's own jackalberry.
pub const neighbors: Size = 96

// Where a viewer aims at a tree, which is a little above the middle of its crown.
pub fn crown_of(session: Session, tree: Size) -> Vec2 {
  session.world.orchard.trees[tree].at - vec2(0, 8)
}

// The choice that faces the watched troop, as the picture has it.
pub fn dilemma_in(session: Session) -> Dilemma {
  world = session.world
  dilemma_of(world.watched_troop(), world.orchard, lag: world.lag)
    else panic("the watched troop has no dilemma")
}

// A ring that spreads and fades, to draw the eye to something that has just happened.
import shading { Vec2 }
import ./orchard { Species }

pub const lifetime: F32 = 1.4

// A ripple about a tree has that tree's species. One with none marks a broken compromise.
pub data Ripple { at: Vec2, reach: F32, species: Species? = none, age: F32 = 0 }

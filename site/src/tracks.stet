// Turns the baboons' paths into short straight marks, which stay sharp however far one zooms in.
import shading { Vec2 }
import ./baboon { Baboon }
import ./orchard { Orchard, Species }
import ./troop { Troop }

const longest_mark: F32 = 12

// `parting` is a dot, where a follower gave up a compromise. The others are lines.
pub type Ink = compromise | proposal(Species) | decision(Species) | retreat | parting

pub data Mark { from: Vec2, to: Vec2, ink: Ink }

// The mark that one baboon is in the middle of making.
pub data Pen { from: Vec2 = Vec2.zero(), ink: Ink? = none }

// The way home leaves no track, since no decision is made on it and it would smudge the forks.
pub fn ink_of(troop: Troop, member: Size, orchard: Orchard) -> Ink? {
  match troop.baboons[member].activity {
    :resting | :at_a_loss | :feeding | :going_home => none
    :compromising => :compromise
    :turning_back => :retreat
    :leading | :hoping => :proposal(orchard.trees[try troop.destination(member)].species)
    :marching => :decision(orchard.trees[try troop.destination(member)].species)
  }
}

// Follows a baboon for one step. The mark is finished, and returned, once the ink changes or the
// path bends away from it, so curves get many marks and straight runs get few.
pub fn Pen.follow(edit self, baboon: Baboon, ink: Ink?) -> Mark? {
  if ink == @ink and (ink is none or @still_fits(baboon)) { return none }

  finished = @mark_to(baboon.at)
  (@from, @ink) = (baboon.at, ink)
  finished
}

fn Pen.still_fits(self, baboon: Baboon) -> Bool {
  line = baboon.at - @from
  line.length() < longest_mark
    and line.cross(baboon.velocity).abs() <= 0.28 * baboon.velocity.length()
}

pub fn Pen.mark_to(self, to: Vec2) -> Mark? { Mark { from: @from, to, ink: try @ink } }

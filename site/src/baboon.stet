// One animal: its body, its appetite and its memory. Distances are in paces.
import math { tau }
import shading { Vec2, direction, saturate, smoothstep }
import ./dice { Dice }

pub const most_in_mind = 3

// Hunger runs from 0 to 1. A baboon proposes nothing until its hunger is above this.
pub const peckish: F32 = 0.5

pub type Activity =
  | resting
  | leading       // Out in front with a proposal, and looking back to see who comes.
  | hoping        // Left alone with its proposal, and taking a last look.
  | compromising  // Undecided, and on a middle course.
  | marching      // Decided, and on its way to the tree.
  | at_a_loss     // Its party's tree has been felled, and it has yet to choose again.
  | turning_back
  | feeding
  | going_home

pub data Baboon {
  rank: Size,  // The alpha's is 0.
  seat: Vec2,  // Where it likes to sit, from the middle of the troop.
  quirk: F32,  // A number from 0 to 1 that keeps it out of step with the others.
  hunger: F32,
  at: Vec2,
  velocity: Vec2 = Vec2.zero(),
  faces_right: Bool,
  paces_walked: F32 = 0,
  // All of the trees that it can recall: those in mind, and then those lost for lack of room.
  known: List<Size> = [],
  // The proposals that it hasn't ruled out, while it's undecided. Some may have been withdrawn, and
  // it weighs only the open ones.
  shortlist: List<Size> = [],
  activity: Activity = :resting,
  busy_for: F32 = 0,  // Seconds since it began that activity.
  is_looking_back: Bool = false,
  saw_troop_at: Vec2 = Vec2.zero(),
}

pub fn Baboon.new(rank: Size, home: Vec2, hunger: F32, edit dice: Dice) -> Baboon {
  seat = direction(dice.roll() * tau) * shading.vec2(9, 6) * dice.between(0.1, 1).sqrt()
  Baboon { rank, seat, quirk: dice.roll(), hunger, at: home + seat, faces_right: seat.x < 0 }
}

pub fn Baboon.begin(edit self, activity: Activity) {
  (@activity, @busy_for, @is_looking_back) = (activity, 0, false)
}

// With nothing left to choose between, it goes home.
pub fn Baboon.set_shortlist(edit self, take proposals: List<Size>) {
  @shortlist = proposals
  if @shortlist.is_empty() { @begin(:going_home) }
}

// ## Moving

// A baboon eases into a new course, which is what rounds the corners of its tracks.
pub fn Baboon.steer(edit self, wanted: Vec2, seconds: F32, agility: F32 = 3) {
  @velocity = @velocity.mix(wanted, saturate(seconds * agility))
}

// Heads for a place, and slows down so as to stop there. Returns whether it has arrived.
pub fn Baboon.walk_to(edit self, goal: Vec2, speed: F32, seconds: F32) -> ignorable Bool {
  distance = (goal - @at).length()
  @steer((goal - @at).normalize_or_zero() * min(speed, distance * 1.5), seconds)
  distance < 2
}

pub fn Baboon.stand_still(edit self, seconds: F32) { @steer(Vec2.zero(), seconds, agility: 6) }

pub fn Baboon.step(edit self, seconds: F32) {
  @at += @velocity * seconds
  @paces_walked += @velocity.length() * seconds
  if @velocity.x.abs() > 0.8 { @faces_right = @velocity.x > 0 }
  @busy_for += seconds
  @hunger = saturate(@hunger + seconds / 24)
}

// Where it was a moment ago, during its last step.
pub fn Baboon.was_at(self, seconds_ago: F32) -> Vec2 { @at - @velocity * seconds_ago }

// ## Remembering

// The few trees that it might propose, with its favorite first.
pub fn Baboon.trees_in_mind(self) -> [Size] {
  // It has no room to spare while it knows of another tree.
  claim result.size == min(@known.size, 3) and every tree in result { @known.has(tree) }

  @known[..min(@known.size, most_in_mind)]
}

// Makes a tree its favorite. If its mind is full, the least favorite is lost until there's room.
pub fn Baboon.learn(edit self, tree: Size) {
  @forget(tree)
  @known.insert(0, tree)
}

// If that tree was in mind, the one that was lost most recently comes back as the least favorite.
pub fn Baboon.forget(edit self, tree: Size) { @known.retain(other => other != tree) }

// A tree that was found bare becomes the least favorite.
pub fn Baboon.think_less_of(edit self, tree: Size) {
  claim every other: Size { @known.has(other) == old @known.has(other) }
  claim identical(self, Baboon { ..old self, known: @known })

  place = @trees_in_mind().find(tree) else return
  last = @trees_in_mind().size - 1
  _ = @known.remove(place)
  @known.insert(last, tree)
}

// How much it wants to be off, from 0 to 1.
pub fn Baboon.eagerness(self) -> F32 {
  claim @hunger > peckish or result == 0

  smoothstep(peckish, 0.75, @hunger)
}

// The tree that it would go to today, which is more often its favorite than any other.
pub fn Baboon.fancy(self, edit dice: Dice) -> Size? {
  claim match result {
    some(tree) => @trees_in_mind().has(tree)
    none => @trees_in_mind().is_empty()
  }

  favorite = try @trees_in_mind().first()
  if dice.chance(0.3) { favorite } else { @trees_in_mind()[dice.below(@trees_in_mind().size)] }
}

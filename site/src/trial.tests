// One troop with its rock at the origin, for tests that set up a debate and see how it goes.
import shading { Vec2, vec2 }
import ./choice { Limit }
import ./compass { Bearing }
import ./orchard { Orchard, Species }
import ./troop { Event, Troop }

pub data Trial { troop: Troop, orchard: Orchard, limit: Limit = 90, events: List<Event> = [] }

// The troop is resting, and knows none of the trees. They're numbered in the order given, and any
// that isn't given a species takes the next in turn.
pub fn Trial.new(
  spots: [Vec2],
  species: [Species] = [],
  members: Size = 12,
  seed: Int = 7,
  limit: Limit = 90,
) -> Trial {
  var orchard = Orchard()
  for tree, spot in spots { _ = orchard.plant(spot, species: species.get(tree)) }
  Trial { troop: Troop(vec2(0, 0), members, seed), orchard, limit }
}

pub fn spot_at(bearing: Bearing, paces: F32 = 100) -> Vec2 { compass.unit_vector(bearing) * paces }

// The tree that each member speaks for, if each tree in turn is to have so many supporters.
pub fn speakers_of(supporters: [Size]) -> List<Size> {
  var speakers = List<Size>()
  for tree, count in supporters { speakers.grow_by(count, tree) }
  speakers
}

// The first members speak for these trees, so the alpha speaks for the first.
pub fn Trial.proposing(take self, speakers: [Size]) -> Trial {
  for member, tree in speakers { @troop.speak_for(member, tree) }
  self
}

// The same, and then the others set out at once.
pub fn Trial.debating(take self, speakers: [Size]) -> Trial {
  var trial = @proposing(speakers)
  trial.troop.set_out()
  trial
}

// The alpha has proposed a fig to the southeast, and two others a waterberry to the northeast.
pub fn fig_or_waterberry() -> Trial { Trial([vec2(100, 40), vec2(100, -40)]).debating([0, 1, 1]) }

pub fn Trial.step(edit self) { @troop.step(edit @orchard, @limit, 0.1, edit @events) }

pub fn Trial.run_until(edit self, is_done: fn(Troop) -> Bool, seconds: Int = 90) {
  for _ in 0..seconds * 10 {
    if is_done(@troop) { return }
    @step()
  }

  panic("it didn't happen in {seconds} seconds")
}

pub fn Trial.fell(edit self, tree: Size) {
  @orchard.fell(tree)
  @troop.forget(tree)
}

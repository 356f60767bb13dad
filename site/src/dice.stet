// Random numbers that a seed repeats, so that the same world can be had twice.
import shading

pub type Dice { next: u32 }

// Neighboring seeds start far apart in the sequence, so their rolls don't overlap.
pub fn Dice.new(seed: Int) -> Dice { Dice { next: u32.wrap(seed) *% 2_654_435_761 } }

// A number that's at least 0 and less than 1.
pub fn Dice.roll(edit self) -> F32 {
  @next = @next +% 1
  shading.random(@next)
}

pub fn Dice.between(edit self, low: F32, high: F32) -> F32 { shading.mix(low, high, @roll()) }

pub fn Dice.chance(edit self, probability: F32) -> Bool {
  claim if result { probability > 0 }

  @roll() < probability
}

pub fn Dice.below(edit self, count: Size) -> Size {
  require count > 0

  (@roll() * F32(count)).to_int_clamped(0, count - 1)
}

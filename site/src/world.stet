// The whole simulation. It's plain data on the CPU, and knows nothing of how it's drawn.
import shading { Vec2 }
import ./choice { Limit }
import ./journey { Event }
import ./orchard { Orchard }
import ./savanna
import ./troop { Troop }

// Baboons think ten times a second. The picture glides between those steps.
pub const step_seconds: F32 = 0.1

// Wild baboons stop compromising at about a right angle.
pub const usual_limit: Limit = 90

pub type World {
  pub readonly troops: List<Troop>,
  pub readonly orchard: Orchard,
  pub limit: Limit = usual_limit,
  pub readonly time: F64 = 0,
  pub readonly broken_compromises: Int = 0,
  pub readonly turned_back: Int = 0,
  // How many seconds the picture is behind the latest step.
  pub readonly lag: F32 = 0,
}

pub fn World.new(seed: Int) -> World {
  var orchard = Orchard()
  troops = savanna.settle(edit orchard, seed)
  World { troops, orchard }
}

// Steps are all the same length, so the world comes out the same at any frame rate.
pub fn World.advance(edit self, seconds: F32) {
  @lag -= seconds
  while @lag < 0 {
    @step()
    @lag += step_seconds
  }
}

fn World.step(edit self) {
  @time += step_seconds
  @orchard.step(step_seconds)

  var events = List<Event>()
  for edit troop in @troops { troop.step(edit @orchard, @limit, step_seconds, edit events) }
  for event in events {
    match event {
      :compromise_broke(_) => @broken_compromises += 1
      :turned_back => @turned_back += 1
    }
  }
}

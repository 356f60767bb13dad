// The whole simulation. It's plain data on the CPU, and knows nothing of how it's drawn.
import shading { Vec2 }
import ./choice { Limit }
import ./journey { Event }
import ./orchard { Orchard }
import ./savanna
import ./tracks { Mark, Pen }
import ./troop { Troop }

// Baboons think ten times a second. The picture glides between those steps.
pub const step_seconds: F32 = 0.1

// Wild baboons stop compromising at about a right angle.
pub const usual_limit: Limit = 90

pub type World {
  pub readonly troops: List<Troop>,
  pub readonly orchard: Orchard,
  pens: List<List<Pen>>,  // One for each member of each troop.
  marks: List<Mark> = [],
  pub limit: Limit = usual_limit,
  pub readonly time: F64 = 0,
  pub readonly broken_compromises: Int = 0,
  pub readonly turned_back: Int = 0,
  // How many seconds the picture is behind the latest step.
  pub readonly lag: F32 = 0,
}

pub fn World.new(seed: Int) -> World {
  var orchard = Orchard()
  troops = savanna.settle(edit orchard, seed)
  World { troops, orchard, pens: troops.map(troop => List.filled(troop.baboons.size, Pen {})) }
}

// What the viewer first sees. It has had a head start, so that there are tracks on the ground.
pub fn World.opening() -> World {
  var world = World(1)
  world.advance(95)
  world
}

// Steps are all the same length, so the world comes out the same at any frame rate.
pub fn World.advance(edit self, seconds: F32) {
  @lag -= seconds
  while @lag < 0 {
    @step()
    @lag += step_seconds
  }
}

fn World.step(edit self) {
  @time += step_seconds
  @orchard.step(step_seconds)

  var events = List<Event>()
  for edit troop in @troops { troop.step(edit @orchard, @limit, step_seconds, edit events) }
  for event in events { @note(event) }
  @lay_tracks()
}

fn World.note(edit self, event: Event) {
  match event {
    :compromise_broke(at) => {
      @broken_compromises += 1
      @marks.push(Mark { from: at, to: at, ink: :parting })
    }
    :turned_back => @turned_back += 1
  }
}

// ## Tracks

fn World.lay_tracks(edit self) {
  for number, troop in @troops {
    for member, edit pen in @pens[number] {
      ink = tracks.ink_of(troop, member, @orchard)
      if pen.follow(troop.baboons[member], ink) is some(mark) { @marks.push(mark) }
    }
  }
}

// Hands over the marks that have been finished since the last call.
pub fn World.take_marks(edit self) -> List<Mark> { replace(edit @marks, []) }

// The marks that reach from the last finished ones to the baboons' feet.
pub fn World.unfinished_marks(self) -> List<Mark> {
  var marks = List<Mark>()
  for number, troop in @troops {
    for member, pen in @pens[number] {
      if pen.mark_to(troop.baboons[member].was_at(@lag)) is some(mark) { marks.push(mark) }
    }
  }

  marks
}

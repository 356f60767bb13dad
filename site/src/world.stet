// The whole simulation. It's plain data on the CPU, and knows nothing of how it's drawn.
import shading { Vec2 }
import ./choice { Limit }
import ./lineup { Change, Refusal }
import ./orchard { Orchard, Species, Tree }
import ./outcome { Outcome }
import ./ripple { Ripple }
import ./savanna
import ./staging { Staging }
import ./tracks { Mark, Pen }
import ./troop { Event, Troop, sight }

// Baboons think ten times a second. The picture glides between those steps.
pub const step_seconds: F32 = 0.1

// Wild baboons stop compromising at about a right angle.
pub const usual_limit: Limit = 90

// A new tree needs this much room from rocks and from other trees.
const room_to_grow: F32 = 12

pub data Totals { troops: Size, broken_compromises: Int = 0, turned_back: Int = 0 }

pub type World {
  pub readonly troops: List<Troop>,
  pub readonly orchard: Orchard,
  pens: List<List<Pen>>,  // One for each member of each troop.
  marks: List<Mark> = [],
  pub readonly ripples: List<Ripple> = [],
  pub readonly limit: Limit = usual_limit,
  // The viewer watches one troop, and the staging is for that one.
  pub readonly watched: Size = 0,
  pub readonly staging: Staging,
  pub readonly time: F64 = 0,
  pub readonly totals: Totals,
  // How many seconds the picture is behind the latest step.
  pub readonly lag: F32 = 0,
}
  // A felled tree is forgotten for good, and nobody weighs it or is counted for it.
  claim every troop in @troops { troop.is_up_to_date(@orchard) }
  claim @watched < @troops.size and @staging.is_in_step(@troops[@watched], @orchard)
  // A run keeps its angle only for as long as that's the one that's set.
  claim if @staging.run is some(run) and run.angle is some(angle) { angle == @limit }

pub fn World.new(seed: Int) -> World {
  var orchard = Orchard()
  troops = savanna.settle(edit orchard, seed)
  pens = troops.map(troop => List.filled(troop.baboons.size, Pen {}))
  staging = Staging(troops[0].baboons.size)
  World { troops, orchard, pens, staging, totals: Totals { troops: troops.size } }
}

// What the viewer first sees. It has had a head start, so that there are tracks on the ground.
pub fn World.opening() -> World {
  var world = World(1)
  world.advance(95)
  world.animate(95)
  world.watch(world.best_troop(troop => {
    (troop.home - savanna.size / 2).length()
      + (if is_setting_out(troop) { 0 } else { savanna.size.x })
  }))

  world
}

// The first troop that the viewer sees should have a whole debate ahead of it.
fn is_setting_out(troop: Troop) -> Bool {
  troop.baboons.any(baboon => baboon.activity == :resting and baboon.shortlist.size >= 3)
}

// Steps are all the same length, so the world comes out the same at any frame rate.
pub fn World.advance(edit self, seconds: F32) {
  @lag -= seconds
  while @lag < 0 {
    @step()
    @lag += step_seconds
  }
}

fn World.step(edit self) {
  claim before Troop.step(limit: angle) { angle == old @limit }

  @time += step_seconds
  @orchard.step(step_seconds)

  var events = List<Event>()
  for number, edit troop in @troops {
    invariant if @staging.run is some(run) and run.angle is some(angle) { angle == @limit }

    if number == @watched {
      @staging.step(edit troop, edit @orchard, @limit, step_seconds, edit events)
    } else {
      troop.step(edit @orchard, @limit, step_seconds, edit events)
    }
  }

  for event in events { @note(event) }
  for troop in 0..@troops.size { @lay_tracks(troop) }
}

fn World.note(edit self, event: Event) {
  match event {
    :compromise_broke(at) => {
      @totals.broken_compromises += 1
      @marks.push(Mark { from: at, to: at, ink: :parting })
      @ripples.push(Ripple { at, reach: 6 })
    }
    :turned_back => @totals.turned_back += 1
  }
}

// Moves the things that are only for show. They keep the viewer's time, at any speed of the world.
pub fn World.animate(edit self, seconds: F32) {
  @orchard.animate(seconds)
  for edit spreading in @ripples { spreading.age += seconds }
  @ripples.retain(spreading => spreading.age < ripple.lifetime)
}

pub fn World.set_limit(edit self, limit: Limit) {
  @limit = limit
  @staging.note_angle(limit)
}

pub fn World.call_home(edit self, troop: Size) {
  // No other troop hears it, and it changes no tree and neither total.
  claim @troops.size == old @troops.size
    and every other, was in old @troops { other == troop or identical(@troops[other], was) }

  claim identical(@orchard, old @orchard) and @totals == old @totals
  claim if (old @troops).get(troop) is some(was) and was.can_be_called() {
    @troops[troop].phase is :called
  } else {
    identical(self, old self)
  }

  // The staging goes on, and loses no more than the run that was called.
  claim @staging.line_up == old @staging.line_up
    and @staging.record == old @staging.record
    and @staging.is_on == old @staging.is_on
    and (troop == @watched or identical(@staging, old @staging))

  if not @troops[troop].call_home() { return }
  if troop == @watched { @staging.abandon_run() }

  // Otherwise each track would run on for the first step of the way home.
  @lay_tracks(troop)
}

// ## Watching and staging

pub fn World.watched_troop(self) -> read Troop { @troops[@watched] }

// A rock comes before anyone who's passing it. A line-up is too much to lose by a tap that misses.
pub fn World.troop_to_watch(self, at: Vec2, reach: F32) -> Size? {
  claim if result is some(troop) and not @staging.line_up.parties.is_empty() {
    @troops[troop].is_within(reach, at)
  }

  by_rock = @best_troop(troop => (troop.home - at).length())
  if (@troops[by_rock].home - at).length() <= reach { return by_rock }

  nearest = @best_troop(troop => troop.distance_from(at))
  is_in_reach = @troops[nearest].distance_from(at) <= reach
  if is_in_reach or @staging.line_up.parties.is_empty() { nearest } else { none }
}

// The number of the troop with the lowest cost.
fn World.best_troop(self, cost: fn(Troop) -> F32) -> Size {
  var best = 0
  for number, troop in @troops {
    if cost(troop) < cost(@troops[best]) { best = number }
  }

  best
}

// Turning to another troop drops the line-up and its record. The last one finishes any run.
pub fn World.watch(edit self, troop: Size) {
  if troop != @watched {
    (@watched, @staging) = (troop, Staging(@troops[troop].baboons.size))
  }
}

// The trees that a line-up may use, which Stage rings.
pub fn World.ringed_trees(self) -> List<Tree> {
  @orchard.trees.filter(tree => tree.is_standing and @watched_troop().can_see(tree.at))
}

pub fn World.change_line_up(edit self, change: Change) -> Refusal? {
  @staging.change(change, @troops[@watched], @orchard)
}

pub fn World.go(edit self) -> Refusal? { @staging.go() }

pub fn World.stop(edit self) { @staging.stop() }

// ## Planting and felling

pub fn World.plant(edit self, at: Vec2) -> Outcome {
  is_by_a_rock = @troops.any(troop => (troop.home - at).length() < room_to_grow)
  if is_by_a_rock or @orchard.nearest(at, room_to_grow) is not none { return :no_room }

  species = @novel_species(at)
  tree = @orchard.plant(at, species: species)
  @ripples.push(Ripple { at, reach: sight, species })

  var seen_by = 0
  for edit troop in @troops {
    invariant every other in @troops { other.is_up_to_date(@orchard) }

    if not troop.can_see(at) { continue }
    troop.notice(tree)
    @ripples.push(Ripple { at: troop.home, reach: 18, species })
    seen_by += 1
  }

  :planted(species, seen_by)
}

// The species that the nearest troop knows least, so that the new branch has a color of its own.
fn World.novel_species(self, at: Vec2) -> Species {
  nearest = @troops.min_by(troop => (troop.home - at).length().ordered_bits()) else return :fig
  in_mind = nearest.trees_in_mind()
  Species.all.sorted_by(
    species => in_mind.count(tree => @orchard.trees[tree].species == species)
  )[0]
}

// Fells the nearest tree within reach. That ends every proposal for it, in every troop.
pub fn World.fell(edit self, at: Vec2, reach: F32) -> Outcome {
  // No other tree is forgotten with it.
  claim before Troop.forget(_, forgotten) { old @orchard.nearest(at, reach) == some(forgotten) }

  number = @orchard.nearest(at, reach) else return :nothing_to_fell
  @orchard.fell(number)
  for done, edit troop in @troops {
    invariant every other in @troops[..done] { other.is_up_to_date(@orchard) }
    invariant every other in @troops[done..] { other.is_up_to_date(old @orchard) }

    troop.forget(number)
  }

  @staging.forget(number)
  tree = @orchard.trees[number]
  @ripples.push(Ripple { at: tree.at, reach: 18, species: tree.species })
  :felled(tree.species)
}

// ## Tracks

fn World.lay_tracks(edit self, number: Size) {
  troop = @troops[number]
  for member, edit pen in @pens[number] {
    ink = tracks.ink_of(troop, member, @orchard)
    if pen.follow(troop.baboons[member], ink) is some(mark) { @marks.push(mark) }
  }
}

// Hands over the marks that have been finished since the last call.
pub fn World.take_marks(edit self) -> List<Mark> { replace(edit @marks, []) }

// The marks that reach from the last finished ones to the baboons' feet.
pub fn World.unfinished_marks(self) -> List<Mark> {
  var marks = List<Mark>()
  for number, troop in @troops {
    for member, pen in @pens[number] {
      if pen.mark_to(troop.baboons[member].was_at(@lag)) is some(mark) { marks.push(mark) }
    }
  }

  marks
}

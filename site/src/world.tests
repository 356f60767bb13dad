import ./baboon { Activity }
import ./dice { Dice }
import ./record { Line }
import ./troop { reverse_ranks }

fn World.run_for(edit self, seconds: Int) {
  for _ in 0..seconds * 10 { @step() }
}

// A few troops are enough for most tests, and are much quicker.
fn small_world() -> World {
  var world = World(1)
  world.troops.truncate(18)
  world
}

fn World.positions(self) -> List<Vec2> {
  @troops.flat_map(troop => troop.baboons.map(baboon => baboon.at))
}

test "there are hundreds of troops, and every baboon has more than one tree to think of" {
  world = World(1)
  expect world.troops.size == 235
  expect world.troops.all(troop => troop.baboons.all(baboon => baboon.trees_in_mind().size >= 2))
}

test "the first trees are as far apart as planted ones have to be" {
  trees = World(1).orchard.trees
  for number, tree in trees {
    expect trees[..number].all(other => (other.at - tree.at).length() >= room_to_grow)
  }
}

test "turning the ranks upside down changes nobody's path" {
  var usual = small_world(), upset = small_world()
  for edit troop in upset.troops { reverse_ranks(edit troop) }
  usual.run_for(60)
  upset.run_for(60)
  expect usual.totals.broken_compromises > 100 and usual.totals.turned_back > 5
  expect usual.positions() == upset.positions()
}

test "ten minutes on, every troop is still making journeys" {
  var world = small_world()
  world.limit = each(20, 90, 160)
  world.run_for(600)

  var mustered = Set<Size>()
  for _ in 0..80 {
    world.run_for(1)
    for number, troop in world.troops {
      if troop.phase is :mustering(_) { mustered.add(number) }
    }
  }

  expect mustered.size == world.troops.size
}

test "the world comes out the same at any frame rate" {
  var smooth = small_world(), jerky = small_world()
  for _ in 0..1203 { smooth.advance(1.0 / 60.0) }
  for _ in 0..5 { jerky.advance(4.01) }
  expect smooth.positions() == jerky.positions()
}

test "each broken compromise leaves one dot, and marks are handed over only once" {
  var world = small_world()
  world.run_for(40)
  expect world.take_marks().count(mark => mark.ink == :parting) == world.totals.broken_compromises
  expect world.totals.broken_compromises > 0 and world.take_marks().is_empty()
}

test "the totals count each proposer who turns back once" {
  var world = small_world(), seen_turning = 0
  for _ in 0..900 {
    world.step()
    for troop in world.troops {
      seen_turning += troop.baboons.count(
        baboon => baboon.activity == :turning_back and baboon.busy_for < 0.15
      )
    }
  }

  expect seen_turning > 5 and world.totals.turned_back == seen_turning
}

fn knowers(troop: Troop, tree: Size) -> Size {
  troop.baboons.count(baboon => baboon.trees_in_mind().has(tree))
}

test "a planted tree is noticed by some of each troop in sight, and they come to eat" {
  var world = small_world()
  tree = world.orchard.trees.size
  spot = world.troops[0].home - shading.vec2(60, 90)
  expect world.plant(spot) is :planted(_, 6)
  for troop in world.troops {
    expect (knowers(troop, tree) > 0) == ((troop.home - spot).length() <= 130)
    expect knowers(troop, tree) < troop.baboons.size
  }

  var least_fruit = orchard.full_crop
  for _ in 0..120 {
    world.run_for(1)
    least_fruit = min(least_fruit, world.orchard.trees[tree].fruit)
  }

  expect least_fruit < orchard.full_crop
}

test "a tree can't be planted on a rock or on another tree" {
  var world = small_world()
  (rock, tree, count) = (world.troops[3].home, world.orchard.trees[5].at, world.orchard.trees.size)
  expect world.plant(rock) == :no_room and world.plant(tree) == :no_room
  expect world.orchard.trees.size == count
}

test "a troop whose trees are felled under way comes home, and stays till one is planted" {
  var world = small_world()
  while world.troops[0].phase is not :traveling { world.step() }
  home = world.troops[0].home
  while world.fell(home, 150) is :felled(_) {}

  world.run_for(90)
  expect world.troops[0].phase is :resting
  expect world.troops[0].baboons.all(
    baboon => baboon.trees_in_mind().is_empty() and baboon.hunger == 1
  )

  _ = world.plant(home + shading.vec2(0, 120))
  world.run_for(20)
  expect world.troops[0].phase is :traveling
}

fn World.memories(self) -> List<List<Size>> {
  @troops.flat_map(troop => troop.baboons.map(baboon => baboon.trees_in_mind().sorted()))
}

type Move = plant(x: i8, y: i8) | fell(u8) | wait(seconds: u8)
type Moves = List<Move> where it.size <= 24

test "once the trees that were planted are all felled, everyone remembers the same trees as before" (
  moves: Moves,
) {
  var world = small_world(), planted = List<Vec2>()
  world.troops.truncate(6)
  memories = world.memories()
  for move in moves {
    match move {
      :plant(x, y) => {
        spot = world.troops[0].home + shading.vec2(F32(x), F32(y))
        if world.plant(spot) is :planted(_, _) { planted.push(spot) }
      }
      :fell(drawn) => if not planted.is_empty() {
        expect world.fell(planted.remove(drawn % planted.size), 1) is :felled(_)
      }
      :wait(seconds) => world.run_for(seconds % 40)
    }
  }

  for spot in planted { expect world.fell(spot, 1) is :felled(_) }
  expect world.memories() == memories
}

fn World.troops_counted_for(self, tree: Size) -> Size {
  @troops.count(
    troop => troop.council.proposals.any(
      proposal => proposal.tree == tree and proposal.supporters > 0
    )
  )
}

test "a felling ends the tree's proposals in every troop, with no dot and nothing for the totals" {
  var world = small_world()
  (tree, spot) = (world.orchard.trees.size, world.troops[0].home - shading.vec2(60, 90))
  _ = world.plant(spot)
  while world.troops_counted_for(tree) < 3 { world.step() }

  totals = copy world.totals
  _ = world.take_marks()
  expect world.fell(spot, 1) is :felled(_) and world.troops_counted_for(tree) == 0
  expect world.totals == totals and world.take_marks().is_empty()
}

test "every journey ends while the viewer plants, fells, replants and turns the angle" {
  var world = small_world(), dice = Dice(each(1, 2, 3))
  var seconds_away = List.filled(world.troops.size, 0), most_proposals = 0
  for _ in 0..600 {
    if dice.chance(0.05) { world.limit = 20 + dice.below(141) }
    home = world.troops[dice.below(world.troops.size)].home
    spot = home + shading.direction(dice.between(0, 6.3)) * dice.between(12, 130)
    if dice.chance(0.5) {
      _ = world.plant(spot)
    } else if world.orchard.nearest(spot, 60) is some(tree) {
      stump = world.orchard.trees[tree].at
      expect world.fell(stump, 1) is :felled(_)
      if dice.chance(0.5) { _ = world.plant(stump) }
    }

    world.run_for(1)
    for number, troop in world.troops {
      seconds_away[number] = if troop.phase is :traveling { seconds_away[number] + 1 } else { 0 }
      most_proposals = max(most_proposals, troop.council.proposals.size)
      expect seconds_away[number] < 120
    }
  }

  expect most_proposals >= 6
}

// Sums up where everyone stands, to the last bit.
fn World.fingerprint(self) -> Int {
  var sum = 0
  for at in @positions() {
    sum = (sum * 31 + Int(at.x.ordered_bits()) + 7 * Int(at.y.ordered_bits())) % 1_000_000_007
  }

  sum
}

// Only a change that's meant to alter the walking should need a new number here.
test "while nothing is felled, everyone walks just as they always have" {
  var world = small_world()
  for turn in 0..12 {
    _ = world.plant(world.troops[turn % 3].home + shading.direction(F32(turn)) * 45)
    world.limit = 40 + turn * 10
    world.run_for(25)
  }

  expect world.fingerprint() == 315_606_525
}

// ## Calling

test "the tracks end where the call found each animal, and the way home adds no mark or count" {
  var world = small_world()
  world.troops.truncate(1)
  activity = each(Activity.leading, :compromising, :hoping, :turning_back, :marching, :feeding)
  while not world.troops[0].baboons.any(baboon => baboon.activity == activity) { world.step() }
  _ = world.take_marks()
  (totals, being_laid) = (copy world.totals, world.unfinished_marks())

  world.call_home(0)
  expect world.take_marks() == being_laid and not being_laid.is_empty()
  while world.troops[0].phase is :called {
    world.step()
    expect world.take_marks() == [] and world.unfinished_marks() == [] and world.totals == totals
  }
}

// ## Staging

test "until Go is pressed, a line-up changes nobody's path" {
  var usual = small_world(), drawn_up = small_world()
  for turn in 0..20 {
    drawn_up.watch(turn / 10)
    _ = drawn_up.change_line_up(:add(drawn_up.troops[turn / 10].baboons[turn % 3].known[0]))
    drawn_up.stop()
    usual.run_for(5)
    drawn_up.run_for(5)
  }

  expect drawn_up.staging.line_up.needed() == 10 and drawn_up.positions() == usual.positions()
}

// A viewer who does anything at any time, to the first two troops.
fn World.meddle(edit self, edit dice: Dice) {
  home = @troops[@watched].home
  spot = home + shading.direction(dice.between(0, 6.3)) * dice.between(12, 140)
  trees = @staging.line_up.trees()
  party = trees.get(dice.below(trees.size + 1))
  match dice.below(42) {
    0 => @watch(dice.below(2))
    1..=2 => _ = @fell(spot, 60)
    3..=5 => _ = @plant(spot)
    6..=7 => @set_limit(20 + dice.below(141))
    8..=11 => @stop()
    12..=17 => _ = @go()
    18..=21 => _ = @change_line_up(:put_alpha(party))
    22..=24 => if party is some(tree) { _ = @change_line_up(:remove(tree)) }
    25..=26 => @call_home(dice.below(2))
    else => if @orchard.nearest(spot, 80) is some(tree) { _ = @change_line_up(:add(tree)) }
  }
}

// The model keeps its own record, from what the troop is seen to do, and from the dots.
test "whatever the viewer does, runs set out as drawn up, and the record is what was seen" {
  var world = small_world(), dice = Dice(each(0..6))
  world.troops.truncate(2)
  var seen = List<Line>(), under_way: Line? = none, most_runs = 0, runs_called = 0
  for _ in 0..40_000 {
    (number, line_up, limit) = (copy world.watched, copy world.staging.line_up, copy world.limit)
    if dice.chance(0.02) {
      world.meddle(edit dice)
      if number != world.watched or line_up != world.staging.line_up {
        (seen, under_way) = ([], none)
        expect not world.staging.is_on
      }

      if world.troops[number].phase is :called and under_way.take() is not none { runs_called += 1 }
      if limit != world.limit and edit under_way is some(line) { line.angle = none }
      continue
    }

    before = copy world.troops[number]
    world.step()
    troop = world.troops[number]
    counts = line_up.parties.map(party => supporters_of(troop, party.tree))
    if before.phase is :resting and troop.phase is not :resting {
      expect (troop.phase is :staged(_)) == world.staging.is_on
      if world.staging.is_on { under_way = Line { angle: limit, counts, broke_at: none } }
    }

    dots = world.take_marks().filter(mark => mark.ink == :parting).map(mark => mark.to)
    var line = under_way else {
      expect world.staging.record.runs == seen.size
      continue
    }

    if troop.phase is :staged(_) {
      expect troop.proposed_trees() == line_up.trees() and troop.destination(0) == line_up.alpha
      expect counts == line_up.parties.map(party => party.supporters)
    }

    own_dot = dots.first_where(dot => before.baboons.any(baboon => baboon.at == dot))
    if line.broke_at is none {
      line.broke_at = own_dot.map(dot => (dot - troop.home).length().round().to_int_clamped())
    }

    if troop.phase is :resting { seen.insert(0, line) }
    under_way = if troop.phase is :resting { none } else { Line { ..line, counts } }
    expect world.staging.record.runs == seen.size
    expect world.staging.record.lines == seen[..min(5, seen.size)]
    most_runs = max(most_runs, seen.size)
  }

  expect most_runs >= 3 and runs_called > 0 and world.staging.record.runs == seen.size
}

fn supporters_of(troop: Troop, tree: Size) -> Size {
  List
    .filled_by(troop.baboons.size, member => troop.destination(member))
    .count(going => going == tree)
}

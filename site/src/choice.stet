// How an undecided follower chooses its way. It's told where each proposal points and how many
// support it. It isn't told anyone's rank, so rank can't sway it.
import ./compass { Bearing, angle_between, clockwise }

pub const narrowest_limit = 20
pub const widest_limit = 160

// The set angle: the widest disagreement, in degrees, over which a follower still compromises.
pub type Limit = Int where narrowest_limit <= it <= widest_limit

// A proposal, as one follower sees it from where it stands.
pub data Pull { proposal: Size, bearing: Bearing, supporters: Size }

pub type Side = left | right

// A side may hold several proposals. The follower then chooses again among those, which is how one
// fork comes to grow from another.
pub type Choice = middle_course(Bearing) | take_side(List<Pull>)

// The directions from `left` to `width` degrees clockwise of it.
pub data Fan { left: Bearing, width: Bearing }

pub fn Fan.middle(self) -> Bearing { (@left + @width / 2) % 360 }

fn Fan.has_on_left(self, pull: Pull) -> Bool { clockwise(@left, pull.bearing) <= @width / 2 }

spec fn all_within(pulls: [Pull], left: Bearing, width: Int) -> Bool {
  every pull in pulls { clockwise(left, pull.bearing) <= width }
}

// The narrowest fan that starts at `left` and holds every pull.
fn fan_from(left: Bearing, pulls: [Pull]) -> Fan {
  claim result.left == left and all_within(pulls, left, result.width)
  claim pulls.is_empty() or any pull in pulls { clockwise(left, pull.bearing) == result.width }

  var width: Bearing = 0
  for pull in pulls { width = max(width, clockwise(left, pull.bearing)) }
  Fan { left, width }
}

// The narrowest fan that holds every pull.
pub fn fan_of(pulls: [Pull]) -> Fan {
  require not pulls.is_empty()
  claim all_within(pulls, result.left, result.width)
  claim any pull in pulls { pull.bearing == result.left }
  claim any pull in pulls { clockwise(result.left, pull.bearing) == result.width }
  claim every edge in pulls { not all_within(pulls, edge.bearing, result.width - 1) }

  var narrowest = fan_from(pulls[0].bearing, pulls)
  for edge in 1..pulls.size {
    fan = fan_from(pulls[edge].bearing, pulls)
    if fan.width < narrowest.width { narrowest = fan }
  }

  narrowest
}

fn support(pulls: [Pull]) -> Int { pulls.sum(pull => Int(pull.supporters)) }

// `on_a_tie` is the side to take if both have the same number of supporters.
pub fn choose(pulls: [Pull], limit: Limit, on_a_tie: Side) -> Choice {
  require not pulls.is_empty()

  // A follower compromises exactly when all of the proposals fit within the set angle.
  claim (result is :middle_course(_))
    == any edge in pulls { all_within(pulls, edge.bearing, limit) }

  // A compromise never leads away from any proposal.
  claim if result is :middle_course(course) {
    every pull in pulls { 2 * angle_between(course, pull.bearing) <= limit + 1 }
  }

  // Parties are only counted together when a follower could compromise between all of them.
  claim if result is :take_side(kept) { any edge in kept { all_within(kept, edge.bearing, limit) } }

  // Nobody walks away from a party that outnumbers all that it keeps.
  claim if result is :take_side(kept) { every pull in pulls { pull.supporters <= support(kept) } }

  // Taking a side rules something out and leaves something in, so nobody dithers or is stranded.
  claim if result is :take_side(kept) {
    0 < kept.size < pulls.size and every pull in kept { pulls.has(pull) }
  }

  fan = fan_of(pulls)
  if fan.width <= limit { return :middle_course(fan.middle()) }

  left = pulls.filter(pull => fan.has_on_left(pull))
  right = pulls.filter(pull => not fan.has_on_left(pull))
  proof filter_sum(pulls, pull => fan.has_on_left(pull), pull => Int(pull.supporters))
  lead = support(left) - support(right)
  :take_side(if lead > 0 or (lead == 0 and on_a_tie == :left) { left } else { right })
}

// No direction has more supporters than the one that's kept, whichever of the proposals it's made of
// and wherever it starts.
pub proof fn keeps_the_most(
  pulls: [Pull],
  limit: Limit,
  on_a_tie: Side,
  group: [Pull],
  left: Bearing,
) {
  require not pulls.is_empty() and all_within(group, left, limit)
  claim if choose(pulls, limit, on_a_tie) is :take_side(kept) {
    support(pulls.filter(pull => group.has(pull))) <= support(kept)
  }
}

// With two proposals, the rule reads just as the brief has it.
pub proof fn between_two(a: Pull, b: Pull, limit: Limit, on_a_tie: Side) {
  spec apart = angle_between(a.bearing, b.bearing)
  claim match choose([a, b], limit, on_a_tie) {
    :middle_course(course) => apart <= limit
      and 2 * angle_between(course, a.bearing) <= apart + 1
      and 2 * angle_between(course, b.bearing) <= apart + 1
    :take_side(kept) => apart > limit
      and (a.supporters <= b.supporters or kept == [a])
      and (b.supporters <= a.supporters or kept == [b])
  }
}

// How an undecided follower chooses its way. It's told where each proposal points and how many
// support it. It isn't told anyone's rank, so rank can't sway it.
import ./compass { Bearing, angle_between, clockwise }

pub const narrowest_limit = 20
pub const widest_limit = 160

// The set angle: the widest disagreement, in degrees, over which a follower still compromises.
pub type Limit = Int where narrowest_limit <= it <= widest_limit

// A proposal, as one follower sees it from where it stands.
pub data Pull { proposal: Size, bearing: Bearing, supporters: Size }

// A throw of the die that settles a tie. It has far more faces than a troop has members, so the
// tied directions get nearly equal shares of them.
pub const faces = 360
pub type Luck = Int where 0 <= it < faces

// A direction is any group of proposals that all fit within the set angle, and to take a side is to
// keep one direction. The follower chooses again when that grows too wide, which is how one fork
// comes to grow from another.
pub type Choice = middle_course(Bearing) | take_side(List<Pull>)

// The bearings from `left` to `width` degrees clockwise of it.
pub data Fan { left: Bearing, width: Bearing }

pub fn Fan.middle(self) -> Bearing { (@left + @width / 2) % 360 }

spec fn all_within(pulls: [Pull], left: Bearing, width: Int) -> Bool {
  every pull in pulls { clockwise(left, pull.bearing) <= width }
}

// The narrowest fan that starts at `left` and holds every pull.
fn fan_from(left: Bearing, pulls: [Pull]) -> Fan {
  claim result.left == left and all_within(pulls, left, result.width)
  claim pulls.is_empty() or any pull in pulls { clockwise(left, pull.bearing) == result.width }

  var width: Bearing = 0
  for pull in pulls { width = max(width, clockwise(left, pull.bearing)) }
  Fan { left, width }
}

// The narrowest fan that holds every pull.
pub fn fan_of(pulls: [Pull]) -> Fan {
  require not pulls.is_empty()
  claim all_within(pulls, result.left, result.width)
  claim any pull in pulls { pull.bearing == result.left }
  claim any pull in pulls { clockwise(result.left, pull.bearing) == result.width }
  claim every edge in pulls { not all_within(pulls, edge.bearing, result.width - 1) }

  var narrowest = fan_from(pulls[0].bearing, pulls)
  for edge in 1..pulls.size {
    fan = fan_from(pulls[edge].bearing, pulls)
    if fan.width < narrowest.width { narrowest = fan }
  }

  narrowest
}

spec fn support(pulls: [Pull]) -> Int { pulls.sum(pull => Int(pull.supporters)) }

spec fn support_within(pulls: [Pull], left: Bearing, width: Limit) -> Int {
  claim every pull in pulls {
    if pull.bearing == left { pull.supporters <= result }
  }

  support(pulls.filter(pull => clockwise(left, pull.bearing) <= width))
}

// The fullest direction that starts at `left`.
fn direction_from(left: Bearing, pulls: [Pull], limit: Limit) -> List<Pull> {
  pulls.filter(pull => clockwise(left, pull.bearing) <= limit)
}

fn support_from(left: Bearing, pulls: [Pull], limit: Limit) -> Int {
  claim result == support_within(pulls, left, limit)

  direction_from(left, pulls, limit).sum(pull => Int(pull.supporters))
}

spec fn is_best_start(left: Bearing, pulls: [Pull], limit: Limit) -> Bool {
  (any pull in pulls { pull.bearing == left }) and every rival in pulls {
    support_within(pulls, rival.bearing, limit) <= support_within(pulls, left, limit)
  }
}

// Where each of the directions with the most supporters starts, going clockwise from `first`. Only
// those that start at a proposal are tried, since any other is part of one of them.
fn best_starts(first: Bearing, pulls: [Pull], limit: Limit) -> List<Bearing> {
  require not pulls.is_empty()
  claim 0 < result.size <= pulls.size
  claim every left in result { is_best_start(left, pulls, limit) }
  claim every left: Bearing {
    if is_best_start(left, pulls, limit) { result.has(left) }
  }

  var starts = List<Bearing>()
  for pull in pulls {
    if not starts.has(pull.bearing) { starts.push(pull.bearing) }
  }

  starts.sort_by(left => clockwise(first, left))
  prove every pull in pulls { starts.has(pull.bearing) }
  prove every left in starts {
    any pull in pulls { pull.bearing == left }
  }

  most = starts.map(left => support_from(left, pulls, limit)).max() else panic("there are no pulls")
  starts.filter(left => support_from(left, pulls, limit) == most)
}

pub spec fn fit_within(pulls: [Pull], limit: Limit) -> Bool {
  any edge in pulls { all_within(pulls, edge.bearing, limit) }
}

// What a follower may keep of the pulls. `none_is_larger` shows that no direction has more
// supporters than this one.
pub spec fn is_largest_direction(kept: [Pull], pulls: [Pull], limit: Limit) -> Bool {
  any left: Bearing {
    is_best_start(left, pulls, limit)
      and kept == pulls.filter(pull => clockwise(left, pull.bearing) <= limit)
  }
}

// The course runs down the middle of the narrowest fan that holds the pulls, to the nearest degree.
pub spec fn is_middle_course(course: Bearing, pulls: [Pull]) -> Bool {
  every edge in pulls {
    every width: Bearing {
      if all_within(pulls, edge.bearing, width) {
        every pull in pulls { 2 * angle_between(course, pull.bearing) <= width + 1 }
      }
    }
  }
}

pub fn choose(pulls: [Pull], limit: Limit, luck: Luck) -> Choice {
  require not pulls.is_empty()

  // A follower compromises exactly when all of the proposals fit within the set angle.
  claim (result is :middle_course(_))
    == any edge in pulls { all_within(pulls, edge.bearing, limit) }

  // A compromise never leads away from any proposal.
  claim if result is :middle_course(course) {
    every pull in pulls { 2 * angle_between(course, pull.bearing) <= limit + 1 }
  }

  // It favors no party, however large. With nothing dropped, all of them are the largest direction.
  claim if result is :middle_course(course) {
    is_middle_course(course, pulls) and is_largest_direction(pulls, pulls, limit)
  }

  claim if result is :take_side(kept) { is_largest_direction(kept, pulls, limit) }

  // Parties are only counted together when a follower could compromise between all of them.
  claim if result is :take_side(kept) {
    any edge in kept { all_within(kept, edge.bearing, limit) }
  }

  // Nobody walks away from a party that outnumbers all that it keeps.
  claim if result is :take_side(kept) {
    every pull in pulls { pull.supporters <= support(kept) }
  }

  // Taking a side rules something out and leaves something in, so nobody dithers or is stranded.
  claim if result is :take_side(kept) {
    0 < kept.size < pulls.size and every pull in kept { pulls.has(pull) }
  }

  fan = fan_of(pulls)
  prove every edge in pulls {
    every width: Bearing {
      if all_within(pulls, edge.bearing, width) { fan.width <= width }
    }
  }

  prove every pull in pulls {
    2 * angle_between(fan.middle(), pull.bearing) <= fan.width + 1
  }

  if fan.width <= limit { return :middle_course(fan.middle()) }

  tied = best_starts(fan.left, pulls, limit)
  :take_side(direction_from(tied[luck * tied.size / faces], pulls, limit))
}

pub proof fn one_is_largest(pulls: [Pull], limit: Limit) {
  require pulls.size == 1
  claim is_largest_direction(pulls, pulls, limit)
}

// No direction has more supporters than the one that's kept, whichever of the proposals it's made
// of and wherever it starts.
pub proof fn keeps_the_most(pulls: [Pull], limit: Limit, luck: Luck, group: [Pull], left: Bearing) {
  require not pulls.is_empty() and all_within(group, left, limit)
  claim if choose(pulls, limit, luck) is :take_side(kept) {
    support(pulls.filter(pull => group.has(pull))) <= support(kept)
  }

  :take_side(chosen) = choose(pulls, limit, luck) else return
  none_is_larger(chosen, pulls, limit, group, left)
}

// The same is true of whatever `is_largest_direction` allows, and that is itself a direction.
pub proof fn none_is_larger(
  kept: [Pull],
  pulls: [Pull],
  limit: Limit,
  group: [Pull],
  left: Bearing,
) {
  require is_largest_direction(kept, pulls, limit) and all_within(group, left, limit)
  claim support(pulls.filter(pull => group.has(pull))) <= support(kept)
  claim fit_within(kept, limit) and every pull in kept { pulls.has(pull) }

  // No direction that starts at a proposal has more.
  prove every edge in pulls { support_within(pulls, edge.bearing, limit) <= support(kept) }

  members = pulls.filter(pull => group.has(pull))
  leftmost = members.min_by(pull => clockwise(left, pull.bearing)) else return

  // The whole group lies in the direction that starts at its leftmost member.
  prove every pull in members { clockwise(leftmost.bearing, pull.bearing) <= limit }
  part_has_no_more(
    pulls,
    pull => group.has(pull),
    pull => clockwise(leftmost.bearing, pull.bearing) <= limit,
  )
}

proof fn part_has_no_more(
  pulls: [Pull],
  is_in_part: fn(Pull) -> Bool,
  is_in_whole: fn(Pull) -> Bool,
) {
  require every pull in pulls {
    if is_in_part(pull) { is_in_whole(pull) }
  }

  claim support(pulls.filter(is_in_part)) <= support(pulls.filter(is_in_whole))
}

// Each of the directions that tie for the most supporters can win.
pub proof fn any_tied_can_win(pulls: [Pull], limit: Limit, left: Bearing) {
  require pulls.size <= faces and is_best_start(left, pulls, limit)
  require every edge in pulls { not all_within(pulls, edge.bearing, limit) }
  claim any luck: Luck {
    if choose(pulls, limit, luck) returns choice {
      choice == :take_side(direction_from(left, pulls, limit))
    }
  }

  tied = best_starts(fan_of(pulls).left, pulls, limit)
  place = tied.find(left) else return

  // This is the first of the faces that fall to that direction.
  face = (place * faces + tied.size - 1) / tied.size
  prove if choose(pulls, limit, face) returns choice {
    choice == :take_side(direction_from(left, pulls, limit))
  }
}

// With two proposals, the rule reads just as the brief has it.
pub proof fn between_two(a: Pull, b: Pull, limit: Limit, luck: Luck) {
  spec apart = angle_between(a.bearing, b.bearing)
  claim match choose([a, b], limit, luck) {
    :middle_course(course) => apart <= limit
      and 2 * angle_between(course, a.bearing) <= apart + 1
      and 2 * angle_between(course, b.bearing) <= apart + 1
    :take_side(kept) => apart > limit
      and (a.supporters <= b.supporters or kept == [a])
      and (b.supporters <= a.supporters or kept == [b])
  }
}

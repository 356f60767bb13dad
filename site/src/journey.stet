// What each baboon does from moment to moment, between leaving the rock and coming back to it.
part of troop

// Speeds are in paces a second.
const amble: F32 = 6
const stride: F32 = 9
const trot: F32 = 13

// A leader goes no farther than this from those whom it hopes to attract.
const lead: F32 = 18

// A proposer who's been left alone waits this long before it gives up.
const last_look_seconds: F32 = 1.5

// Something that the viewer is told of.
pub type Event = compromise_broke(at: Vec2) | turned_back

fn move_members(
  edit troop: Troop,
  edit orchard: Orchard,
  limit: Limit,
  seconds: F32,
  edit events: List<Event>,
) {
  claim every member in 0..troop.baboons.size {
    gives_up_in_time(old troop, troop, member, seconds)
  }

  // Every follower who is up chooses, from where it stands and among its whole shortlist.
  claim every member, baboon in old troop.baboons {
    if is_choosing(old troop, member) and baboon.activity != :resting {
      decide(member: member) called
    }
  }

  claim before decide(deciding, member) { is_untouched(old troop, deciding, member) }

  // Nothing else narrows its shortlist.
  claim every decide(decided, member) returned _ { has_same_shortlist(decided, troop, member) }
  claim every member in 0..troop.baboons.size {
    decide(member: member) called
      or has_same_shortlist(old troop, troop, member)
      or has_full_shortlist(troop, member)
  }

  claim identical(troop.phase, old troop.phase) and has_same_proposals(old troop, troop)
  claim knows_the_same(old troop, troop) and orchard.has_same_trees(old orchard)
  claim troop.phase is :traveling or identical(troop.council, old troop.council)

  // Those who are only resting or walking home change nothing else.
  claim if is_homeward(old troop) {
    is_uneventful(old troop, troop)
      and identical(orchard, old orchard)
      and identical(events, old events)
  }

  audiences = List.filled_by(troop.council.proposals.size, proposal => troop.audience(proposal))
  for member in 0..troop.baboons.size {
    invariant identical(troop.phase, old troop.phase) and has_same_proposals(old troop, troop)
    invariant knows_the_same(old troop, troop) and orchard.has_same_trees(old orchard)
    invariant troop.phase is :traveling or identical(troop.council, old troop.council)
    invariant every later in member..troop.baboons.size { is_untouched(old troop, troop, later) }
    invariant every earlier in 0..member { gives_up_in_time(old troop, troop, earlier, seconds) }
    invariant every decide(decided, earlier) returned _ {
      earlier < member and has_same_shortlist(decided, troop, earlier)
    }

    if is_following(troop.baboons[member]) {
      follow(edit troop, member, audiences, orchard, limit, seconds, edit events)
    }

    act(edit troop, member, audiences, edit orchard, seconds, edit events)
  }
}

// Carries on with whatever the member is doing, and moves it.
fn act(
  edit troop: Troop,
  member: Size,
  audiences: [Vec2?],
  edit orchard: Orchard,
  seconds: F32,
  edit events: List<Event>,
) {
  proved require member < troop.baboons.size
  proved require troop.phase is :traveling or every audience in audiences { audience is not none }
  claim only_moved(old troop, troop, member) and orchard.has_same_trees(old orchard)
  claim has_same_proposals(old troop, troop)
  spec vote = old troop.council.votes[member]
  claim if is_busy(old troop, member, :leading) and vote is some(proposal) {
    troop.council.votes[member] == vote
      and audiences.get(proposal) is some(audience)
      and if audience is none {
        has_stopped_leading(troop.baboons[member], seconds)
      } else {
        is_busy(troop, member, :leading)
      }
  }

  claim if is_busy(old troop, member, :hoping) {
    gives_up_in_time(old troop, troop, member, seconds)
  }

  claim if is_busy(old troop, member, :resting) or is_busy(old troop, member, :going_home) {
    troop.baboons[member].known == old troop.baboons[member].known
      and identical(orchard, old orchard)
      and identical(events, old events)
      and identical(troop.side, old troop.side)
  }

  // Only `decide` narrows a follower's shortlist.
  claim troop.baboons[member].shortlist == old troop.baboons[member].shortlist
    or (is_busy(old troop, member, :turning_back) and has_full_shortlist(troop, member))

  // Nobody leaves a party of its own accord, except a proposer who is alone in it and turns back.
  claim troop.council.votes[member] == vote
    or (vote is some(proposal)
      and old troop.council.proposals[proposal].supporters == 1
      and not troop.council.is_open(proposal)
      and is_busy(troop, member, :turning_back))

  match troop.baboons[member].activity {
    :resting | :at_a_loss => troop.baboons[member].stand_still(seconds)
    :compromising => {}
    :leading => lead_on(edit troop, member, audiences, orchard, seconds)
    :hoping => hope(edit troop, member, seconds, edit events)
    :turning_back => turn_back(edit troop, member, seconds)
    :marching => march(edit troop, member, orchard, seconds)
    :feeding => feed(edit troop, member, edit orchard, seconds)
    :going_home => go_home(edit troop.baboons[member], troop.home, seconds)
  }

  troop.baboons[member].step(seconds)
}

// A member's turn leaves the others as they were, and their votes too.
spec fn only_moved(before: Troop, after: Troop, member: Size) -> Bool {
  identical(after.phase, before.phase)
    and knows_the_same(before, after)
    and every other in 0..before.baboons.size {
      other == member or is_untouched(before, after, other)
    }
}

spec fn has_same_proposals(before: Troop, after: Troop) -> Bool {
  after.council.proposals.size == before.council.proposals.size
    and every number, was in before.council.proposals {
      after.council.proposals[number].tree == was.tree
        and after.council.proposals[number].is_felled == was.is_felled
    }
}

spec fn is_untouched(before: Troop, after: Troop, member: Size) -> Bool {
  member < before.baboons.size
    and member < after.baboons.size
    and identical(after.baboons[member], before.baboons[member])
    and after.council.votes[member] == before.council.votes[member]
}

spec fn is_choosing(troop: Troop, member: Size) -> Bool {
  member < troop.baboons.size and not troop.baboons[member].shortlist.is_empty()
}

spec fn has_full_shortlist(troop: Troop, member: Size) -> Bool {
  member < troop.baboons.size and every proposal in 0..troop.council.proposals.size {
    troop.council.proposals[proposal].is_felled or troop.baboons[member].shortlist.has(proposal)
  }
}

spec fn has_same_shortlist(before: Troop, after: Troop, member: Size) -> Bool {
  member < before.baboons.size
    and member < after.baboons.size
    and after.baboons[member].shortlist == before.baboons[member].shortlist
}

spec fn is_busy(troop: Troop, member: Size, activity: Activity) -> Bool {
  member < troop.baboons.size and troop.baboons[member].activity == activity
}

// ## Followers

// Some are slower to get up than others, which strings the troop out into a column.
fn is_following(baboon: Baboon) -> Bool {
  not baboon.shortlist.is_empty()
    and (baboon.activity != :resting or baboon.busy_for > baboon.quirk * 2.2)
}

fn follow(
  edit troop: Troop,
  member: Size,
  audiences: [Vec2?],
  orchard: Orchard,
  limit: Limit,
  seconds: F32,
  edit events: List<Event>,
) {
  proved require is_choosing(troop, member)
  claim only_moved(old troop, troop, member) and has_same_proposals(old troop, troop)

  // For as long as it's undecided, it steers by the course that it has just chosen.
  claim if is_choosing(troop, member) { is_busy(troop, member, :compromising) }
  claim after decide returned some(_) { compromise called }
  claim before compromise(_, course, _, _) {
    last decide returned some(chosen) and chosen == course
  }

  course = decide(edit troop, member, orchard, limit, edit events) else return
  compromise(edit troop.baboons[member], course, audiences, seconds)
}

// The pulls are the open proposals among these, in order, with none left out.
spec fn are_the_open_ones(pulls: [Pull], proposals: [Size], council: Council) -> Bool {
  pulls.map(pull => pull.proposal) == proposals.filter(number => council.is_open(number))
}

spec fn tree_behind(pull: Pull, troop: Troop, orchard: Orchard) -> Tree? {
  orchard.trees.get((try troop.council.proposals.get(pull.proposal)).tree)
}

// The open proposals among these, as they look from one place.
pub fn pulls_at(at: Vec2, proposals: [Size], troop: Troop, orchard: Orchard) -> List<Pull> {
  claim are_the_open_ones(result, proposals, troop.council)

  // Each one points to its own tree, and pulls with all of the members who vote for it.
  claim every pull in result {
    troop.council.is_open(pull.proposal)
      and pull.supporters == troop.council.votes.count(vote => vote == some(pull.proposal))
      and tree_behind(pull, troop, orchard) is some(tree)
      and pull.bearing == compass.bearing_of(tree.at - at)
  }

  var pulls = List<Pull>()
  for number in proposals {
    if not troop.council.is_open(number) { continue }
    proposal = troop.council.proposals[number]
    bearing = compass.bearing_of(orchard.trees[proposal.tree].at - at)
    pulls.push(Pull { proposal: number, bearing, supporters: proposal.supporters })
  }

  pulls
}

// Keeps just one direction, if the proposals don't all fit within the set angle. Returns the middle
// course through what's kept, or none if the follower has made up its mind.
fn decide(
  edit troop: Troop,
  member: Size,
  orchard: Orchard,
  limit: Limit,
  edit events: List<Event>,
) -> compass.Bearing? {
  proved require is_choosing(troop, member)
  spec place = old troop.baboons[member].at
  spec seen = pulls_at(place, old troop.baboons[member].shortlist, old troop, orchard)
  claim only_moved(old troop, troop, member) and has_same_proposals(old troop, troop)
  claim (result is not none) == is_choosing(troop, member)
  claim if seen.is_empty() { result is none and is_busy(troop, member, :going_home) }

  // It goes on weighing just one of the largest directions, and takes the middle course through it.
  claim if result is some(course) {
    any kept: List<Pull> {
      is_largest_direction(kept, seen, limit)
        and kept.size > 1
        and are_the_open_ones(kept, troop.baboons[member].shortlist, troop.council)
        and is_middle_course(course, kept)
    }
  }

  // It joins a party only once that direction has no other, or it has come to all of their trees.
  claim if result is none and not seen.is_empty() {
    any kept: List<Pull> {
      is_largest_direction(kept, seen, limit)
        and (kept.size == 1 or has_reached(place, kept, old troop, orchard))
        and has_joined_largest(troop, member, kept)
    }
  }

  // Any side that it tells of is a largest direction, and all the rest, with their true counts.
  claim identical(troop.side, old troop.side) or is_fair_account(troop.side, seen, limit)

  // What it keeps fits within the angle, so it takes one side at most, and leaves one dot at most.
  claim tell_of_side.calls.size <= 1

  at = troop.baboons[member].at
  var pulls = pulls_at(at, troop.baboons[member].shortlist, troop, orchard)

  // This goes round a second time only to find the middle course through what was kept.
  while pulls.size > 1 {
    invariant pulls == seen
      or (is_largest_direction(pulls, seen, limit) and fit_within(pulls, limit))
    invariant tell_of_side.calls.size <= Int(fit_within(pulls, limit))
    invariant identical(troop.council, old troop.council)
    invariant identical(troop.side, old troop.side) or is_fair_account(troop.side, seen, limit)
    invariant are_the_open_ones(pulls, troop.baboons[member].shortlist, troop.council)

    match choice.choose(pulls, limit, troop.dice.below(choice.faces)) {
      :middle_course(_) if has_reached(at, pulls, troop, orchard) => break
      :middle_course(bearing) => return bearing
      :take_side(kept) => {
        tell_of_side(edit troop, member, pulls, kept, orchard, edit events)
        troop.baboons[member].shortlist = kept.map(pull => pull.proposal)
        prove every pull in kept { troop.council.is_open(pull.proposal) }
        proof filter_all(troop.baboons[member].shortlist, number => troop.council.is_open(number))
        pulls = kept
      }
    }
  }

  proof if seen.size == 1 { choice.one_is_largest(seen, limit) }
  prove seen.is_empty() or is_largest_direction(pulls, seen, limit)
  settle(edit troop, member, pulls)
  none
}

// Leaves a dot if the follower is giving up a compromise, and notes the side for the card. One who
// has reached the trees has walked its middle course to the end, and leaves no dot.
fn tell_of_side(
  edit troop: Troop,
  member: Size,
  pulls: [Pull],
  kept: [Pull],
  orchard: Orchard,
  edit events: List<Event>,
) {
  proved require is_choosing(troop, member)

  at = troop.baboons[member].at
  if troop.baboons[member].activity == :compromising
      and not has_reached(at, pulls, troop, orchard) {
    events.push(:compromise_broke(at))
  }

  side = Side { kept, dropped: pulls.filter(pull => not kept.has(pull)) }
  if not is_old_news(side, troop.side, troop.since_side_taken) { troop.side = side }
  troop.since_side_taken = 0
}

spec fn is_fair_account(told: Side?, seen: [Pull], limit: Limit) -> Bool {
  told is some(side)
    and is_largest_direction(side.kept, seen, limit)
    and side.dropped == seen.filter(pull => not side.kept.has(pull))
}

// Followers come to a fork in a rush, and each changes the counts for the next. Those who make the
// same choice on the heels of the first aren't told of, so that its numbers hold still.
fn is_old_news(side: Side, told: Side?, seconds_since_last: F32) -> Bool {
  earlier = told else return false
  seconds_since_last < news_seconds
    and side.kept.map(pull => pull.proposal) == earlier.kept.map(pull => pull.proposal)
    and side.dropped.map(pull => pull.proposal) == earlier.dropped.map(pull => pull.proposal)
}

// The angle between two trees in one spot would never widen, so arriving ends a compromise too.
// That only keeps the rule whole: standing trees are at least 12 paces apart, so on the page nobody
// is ever this near two of them.
fn has_reached(at: Vec2, pulls: [Pull], troop: Troop, orchard: Orchard) -> Bool {
  claim result == every pull in pulls {
    tree_behind(pull, troop, orchard) is some(tree) and (tree.at - at).length() < 3
  }

  pulls.all(
    pull => (orchard.trees[troop.council.proposals[pull.proposal].tree].at - at).length() < 3
  )
}

spec fn has_joined_largest(troop: Troop, member: Size, pulls: [Pull]) -> Bool {
  is_busy(troop, member, :marching) and any joined in pulls {
    troop.council.votes[member] == some(joined.proposal)
      and every pull in pulls { pull.supporters <= joined.supporters }
  }
}

// Backs the largest party that's left, or goes home if they've all given up.
fn settle(edit troop: Troop, member: Size, pulls: [Pull]) {
  proved require is_choosing(troop, member)
  proved require every pull in pulls { troop.council.is_open(pull.proposal) }
  claim only_moved(old troop, troop, member) and not is_choosing(troop, member)
  claim if pulls.is_empty() { is_busy(troop, member, :going_home) }
  claim if not pulls.is_empty() { has_joined_largest(troop, member, pulls) }

  troop.baboons[member].shortlist.clear()
  if pulls.max_by(pull => pull.supporters) is some(largest) {
    troop.council.back(member, largest.proposal)
    troop.baboons[member].begin(:marching)
  } else {
    troop.baboons[member].begin(:going_home)
  }
}

// A follower also edges sideways toward its companions, so that their tracks gather into a stem.
fn compromise(edit baboon: Baboon, course: compass.Bearing, audiences: [Vec2?], seconds: F32) {
  claim baboon.shortlist == old baboon.shortlist

  if baboon.activity != :compromising { baboon.begin(:compromising) }
  ahead = compass.unit_vector(course)
  companions = audiences[baboon.shortlist[0]] else baboon.at
  drift = ((companions - baboon.at).dot(ahead.perpendicular()) * 0.035).clamp(-0.2, 0.2)
  baboon.steer(
    (ahead + ahead.perpendicular() * (drift + meander(baboon))) * amble,
    seconds,
    agility: 1.2,
  )
}

// How far it strays to one side for each pace forward. No two animals walk quite the same line.
fn meander(baboon: Baboon) -> F32 {
  (noise(baboon.at * 0.05 + vec2(baboon.quirk * 90, baboon.busy_for * 0.1)) - 0.5) * 0.55
}

// ## Proposers

// What one step does to a proposer. It leads for as long as anyone might back it, and then takes a
// last look, after which it turns back. It may march instead, but by Troop's claims only in
// company.
spec fn gives_up_in_time(before: Troop, after: Troop, member: Size, seconds: F32) -> Bool {
  was = before.baboons.get(member) else return false
  now = after.baboons.get(member) else return false
  proposal = before.council.votes[member] else return true
  stands_by_it = after.council.votes[member] == some(proposal)
  match was.activity {
    :leading if before.may_attract(proposal) => stands_by_it and now.activity == :leading
    :leading => stands_by_it and has_stopped_leading(now, seconds)
    :hoping if was.busy_for < last_look_seconds =>
      stands_by_it and now.activity == :hoping and identical(now.busy_for, was.busy_for + seconds)
    :hoping => now.activity == :turning_back or (stands_by_it and now.activity == :marching)
    else => stands_by_it
  }
}

// The last look is timed from the step in which it begins.
spec fn has_stopped_leading(baboon: Baboon, seconds: F32) -> Bool {
  baboon.activity is :hoping | :marching and identical(baboon.busy_for, 0 + seconds)
}

fn vote_of(troop: Troop, member: Size) -> Size {
  troop.council.votes[member] else panic("a baboon is acting for a party that it isn't in")
}

fn tree_of(troop: Troop, member: Size) -> Size {
  troop.council.proposals[vote_of(troop, member)].tree
}

// A leader keeps between the undecided and its tree, and every so often it stops to look back.
fn lead_on(edit troop: Troop, member: Size, audiences: [Vec2?], orchard: Orchard, seconds: F32) {
  proved require is_busy(troop, member, :leading)
  proved require troop.phase is :traveling or every audience in audiences { audience is not none }

  proposal = vote_of(troop, member)
  tree_at = orchard.trees[tree_of(troop, member)].at
  is_alone = troop.council.proposals[proposal].supporters == 1
  edit baboon = troop.baboons[member]
  audience = audiences[proposal] else {
    baboon.begin(if is_alone { :hoping } else { :marching })
    return
  }

  ahead = (tree_at - audience).normalize_or_zero()
  post = audience + ahead * min(lead, (tree_at - audience).length()) + baboon.seat * 0.55
  baboon.saw_troop_at = audience
  baboon.is_looking_back = (post - baboon.at).dot(ahead) < 1 or fract(baboon.busy_for / 2.4) > 0.6
  if baboon.is_looking_back {
    baboon.stand_still(seconds)
  } else {
    baboon.walk_to(post, trot, seconds)
  }
}

fn hope(edit troop: Troop, member: Size, seconds: F32, edit events: List<Event>) {
  proved require is_busy(troop, member, :hoping)

  proposal = vote_of(troop, member)
  edit baboon = troop.baboons[member]
  baboon.is_looking_back = true
  baboon.stand_still(seconds)
  if baboon.busy_for < last_look_seconds { return }

  // The council refuses if a straggler has joined in the meantime.
  if troop.council.withdraw(proposal) {
    baboon.begin(:turning_back)
    events.push(:turned_back)
  } else {
    baboon.begin(:marching)
  }
}

// It goes back to where it last saw the others, and from there it's a follower like any other.
fn turn_back(edit troop: Troop, member: Size, seconds: F32) {
  proved require is_busy(troop, member, :turning_back)
  claim has_full_shortlist(troop, member)
    or troop.baboons[member].shortlist == old troop.baboons[member].shortlist

  parting = troop.baboons[member].saw_troop_at
  if troop.baboons[member].walk_to(parting, stride, seconds) {
    troop.baboons[member].set_shortlist(troop.council.unfelled())
  }
}

// ## Once it's decided

fn march(edit troop: Troop, member: Size, orchard: Orchard, seconds: F32) {
  proved require is_busy(troop, member, :marching)

  tree_at = orchard.trees[tree_of(troop, member)].at
  edit baboon = troop.baboons[member]
  ahead = (tree_at - baboon.at).normalize_or_zero()
  wanted = (ahead + ahead.perpendicular() * meander(baboon)) * stride * (1.15 - baboon.quirk * 0.3)

  // It comes round slowly at first, each at its own rate, so a fork opens like a feather.
  baboon.steer(wanted, seconds, agility: 0.15 + baboon.quirk * 0.6 + baboon.busy_for * 0.3)
  if (tree_at - baboon.at).length() < 3 { baboon.begin(:feeding) }
}

fn feed(edit troop: Troop, member: Size, edit orchard: Orchard, seconds: F32) {
  proved require is_busy(troop, member, :feeding)

  tree = tree_of(troop, member)
  edit baboon = troop.baboons[member]
  baboon.walk_to(orchard.trees[tree].at + baboon.seat * vec2(1, 0.6) + vec2(0, 2), amble, seconds)
  if baboon.busy_for < 4 { return }

  if orchard.pick(tree) { baboon.hunger = 0 } else { baboon.think_less_of(tree) }
  baboon.begin(:going_home)
}

fn go_home(edit baboon: Baboon, home: Vec2, seconds: F32) {
  if baboon.walk_to(home + baboon.seat, trot, seconds) { baboon.begin(:resting) }
}

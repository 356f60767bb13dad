// A troop's round: it rests at its rock, hears proposals, makes the journey and comes home.
import shading { Vec2, fract, noise, vec2 }
import ./baboon { Activity, Baboon, peckish }
import ./choice { Limit, Pull, fit_within, is_largest_direction, is_middle_course }
import ./compass
import ./council { Council }
import ./dice { Dice }
import ./lineup { LineUp }
import ./orchard { Orchard, Tree }

part casting
part journey

// After the first proposal, the others have this long to make theirs before anyone follows.
const muster_seconds: F32 = 3

// A troop can see this far from its rock.
pub const sight: F32 = 130

// A side is taken in an instant, so the news is kept up for long enough to be read.
pub const news_seconds: F32 = 1.5

// What a follower kept and dropped when it picked a side, with their supporters just then.
pub data Side { kept: List<Pull>, dropped: List<Pull> }

// `staged` is a muster in which the parties are the viewer's, and nobody else may speak.
// `called` lasts from the viewer's call until everyone is home.
pub type Phase =
  | resting
  | mustering(seconds_left: F32)
  | staged(seconds_left: F32)
  | traveling
  | called

// A member is known, here and in the council, by its place in `baboons`.
pub type Troop {
  pub readonly home: Vec2,
  pub readonly baboons: List<Baboon>,
  pub readonly council: Council,
  dice: Dice,
  pub readonly phase: Phase = :resting,
  pub readonly since_side_taken: F32 = F32.infinity(),  // In seconds.
  pub readonly side: Side? = none,                      // The one to tell of, on this journey.
}
  // The council is made of this troop's members, and nobody else.
  claim @council.votes.size == @baboons.size
  // Whoever acts for a party is counted in one.
  claim every member, baboon in @baboons {
    if baboon.activity is :leading | :hoping | :marching | :feeding {
      @council.votes[member] is not none
    }
  }
  // Whoever is still choosing, or has given up its own proposal, counts toward none.
  claim every member, baboon in @baboons {
    if baboon.activity is :compromising | :at_a_loss | :turning_back
        or not baboon.shortlist.is_empty() {
      @council.votes[member] is none
    }
  }
  // A proposer who has attracted nobody can only lead or wait. It may lead all the way to a near
  // tree, but it doesn't march, eat or go home while its proposal stands.
  claim every member, baboon in @baboons {
    if @council.votes[member] is some(proposal) and @council.proposals[proposal].supporters == 1 {
      baboon.activity is :leading | :hoping
    }
  }
  // Nobody is left on a middle course with nothing to choose between.
  claim every baboon in @baboons {
    if baboon.activity == :compromising { not baboon.shortlist.is_empty() }
  }
  // Nor is anyone left at a loss once the others have set out.
  claim every baboon in @baboons {
    if baboon.activity == :at_a_loss and @phase is :traveling { not baboon.shortlist.is_empty() }
  }
  // Nobody weighs a proposal that a felling has ended.
  claim every baboon in @baboons {
    every number in baboon.shortlist {
      number < @council.proposals.size and not @council.proposals[number].is_felled
    }
  }
  // No tree is proposed twice, which would split its party.
  claim every later in 0..@council.proposals.size {
    every earlier in 0..later {
      @council.proposals[earlier].tree != @council.proposals[later].tree
    }
  }
  // Nobody follows, or gives up, until everyone has had the chance to speak.
  claim if @phase is not :traveling | :called {
    (every baboon in @baboons {
      baboon.activity is :resting | :leading | :at_a_loss and baboon.shortlist.is_empty()
    }) and every proposal in @council.proposals { not proposal.is_withdrawn }
  }
  // A troop that has been called is only walking home.
  claim if @phase is :called { is_homeward(self) }
  // Only a call begins that, and only a step can end it.
  claim every method except [call_home] {
    if @phase is :called { old @phase is :called }
  }
  claim every method except [step] {
    if old @phase is :called { @phase is :called }
  }

// There's no proposal and no side, and whoever isn't at the rock is on the way there.
spec fn is_homeward(troop: Troop) -> Bool {
  troop.council.proposals.is_empty() and troop.side is none and every baboon in troop.baboons {
    baboon.activity is :resting | :going_home and baboon.shortlist.is_empty()
  }
}

// Nobody remembers, weighs or is counted for a tree that has been felled. Whoever leads, marches or
// feeds is counted, so nobody does those for one either. No standing tree is taken for felled.
pub spec fn Troop.is_up_to_date(self, orchard: Orchard) -> Bool {
  (every proposal in @council.proposals {
    proposal.tree < orchard.trees.size and proposal.is_felled != orchard.is_standing(proposal.tree)
  })
    and every member, baboon in @baboons {
      (every tree in baboon.known { orchard.is_standing(tree) })
        and (every proposal in baboon.shortlist { @is_for_standing_tree(proposal, orchard) })
        and if @council.votes[member] is some(proposal) { @is_for_standing_tree(proposal, orchard) }
    }
}

spec fn Troop.is_for_standing_tree(self, proposal: Size, orchard: Orchard) -> Bool {
  proposal < @council.proposals.size and orchard.is_standing(@council.proposals[proposal].tree)
}

spec fn learns_only(before: Troop, after: Troop, news: Size) -> Bool {
  after.baboons.size == before.baboons.size and every member, baboon in after.baboons {
    every tree: Size {
      tree == news or baboon.known.has(tree) == before.baboons[member].known.has(tree)
    }
  }
}

spec fn knows_the_same(before: Troop, after: Troop) -> Bool {
  after.baboons.size == before.baboons.size and every member, baboon in after.baboons {
    every tree: Size {
      baboon.known.has(tree) == before.baboons[member].known.has(tree)
    }
  }
}

pub fn Troop.new(home: Vec2, members: Size, seed: Int) -> Troop {
  claim every baboon in result.baboons { baboon.known.is_empty() }
  claim result.council.proposals.is_empty()

  var dice = Dice(seed)
  hunger = dice.between(0.1, 0.8)
  baboons = List.filled_by(members, rank => Baboon(rank, home, hunger, edit dice))
  Troop { home, baboons, council: Council(members), dice }
}

// A troop that's held finishes any journey that has begun, but begins none of its own.
pub fn Troop.step(
  edit self,
  edit orchard: Orchard,
  limit: Limit,
  seconds: F32,
  edit events: List<Event>,
  is_held: Bool = false,
) {
  proved require @is_up_to_date(orchard)
  claim @is_up_to_date(orchard)
  claim knows_the_same(old self, self) and orchard.has_same_trees(old orchard)

  // Every follower goes by the angle that's set at this moment.
  claim before choice.choose(_, angle, _) { angle == limit }

  // The undecided set out with every proposal on their shortlists. From then on, each step gives
  // everyone a turn, and changes them in no other way.
  claim before move_members(moving) {
    if old @phase is :traveling {
      identical(moving.baboons, old @baboons)
    } else {
      moving.phase is not :traveling or every member in 0..moving.baboons.size {
        moving.council.votes[member] is not none or has_full_shortlist(moving, member)
      }
    }
  }

  claim move_members.calls.size == 1
  claim every move_members(moved) returned _ { identical(self, moved) }

  // A proposer who attracts nobody turns back.
  claim if old @phase is :traveling and @phase is :traveling {
    every member in 0..@baboons.size { gives_up_in_time(old self, self, member, seconds) }
  }

  // A journey isn't over until everyone is home.
  claim if old @phase is :traveling and @phase is not :traveling {
    every baboon in old @baboons { baboon.activity == :resting and baboon.shortlist.is_empty() }
  }

  // A call lasts just until they are. Till then nobody picks a side, takes fruit, thinks less of a
  // tree, or does anything that would leave a dot or add to a total.
  claim if old @phase is :called {
    (if every baboon in old @baboons { baboon.activity == :resting } {
      @phase is :resting
    } else {
      @phase is :called
    })
      and is_uneventful(old self, self)
      and identical(orchard, old orchard)
      and identical(events, old events)
  }

  // A staged line-up keeps its numbers until the undecided set out.
  claim if old @phase is :staged(_) and @phase is :staged(_) { identical(@council, old @council) }

  // Nobody proposes while it's held at the rock or called home, or adds to a staged line-up.
  claim if old @phase is :staged(_) | :traveling | :called or (is_held and old @phase is :resting) {
    Troop.speak_for never called
  }

  match @phase {
    :resting => {
      if not is_held { @invite_proposals(0.025 * seconds) }
      if not @council.proposals.is_empty() { @phase = :mustering(muster_seconds) }
    }
    :mustering(seconds_left) => {
      // Once one baboon has got up, the others are much readier to.
      @invite_proposals(0.27 * seconds)
      if seconds_left > seconds { @phase = :mustering(seconds_left - seconds) } else { @set_out() }
    }
    :staged(seconds_left) => if seconds_left > seconds {
      @phase = :staged(seconds_left - seconds)
    } else {
      @set_out()
    }
    :traveling | :called => if @is_all_home() {
      (@phase, @council, @side) = (:resting, Council(@baboons.size), none)
    }
  }

  @since_side_taken += seconds
  move_members(edit self, edit orchard, limit, seconds, edit events)
}

// No side has been taken, and everyone has the same trees in mind, in the same order.
spec fn is_uneventful(before: Troop, after: Troop) -> Bool {
  after.council.proposals.is_empty()
    and after.side is none
    and after.baboons.size == before.baboons.size
    and every member, baboon in after.baboons { baboon.known == before.baboons[member].known }
}

// One who has yet to get up and follow isn't home from this journey.
fn Troop.is_all_home(self) -> Bool {
  @baboons.all(baboon => baboon.activity == :resting and baboon.shortlist.is_empty())
}

// This goes by the animals, since the phase changes only a step after the last one is back.
pub fn Troop.can_be_called(self) -> Bool { @phase is not :called and not @is_all_home() }

// Ends the journey's proposals, and sends everyone back to the rock. Returns false, and changes
// nothing, if the troop is resting or has been called already.
pub fn Troop.call_home(edit self) -> Bool {
  claim result
    == (old @phase is not :called and any baboon in old @baboons {
      baboon.activity != :resting or not baboon.shortlist.is_empty()
    })

  claim if result { @phase is :called } else { identical(self, old self) }

  // It moves nobody, and changes nobody's hunger or memory. Whoever is at the rock stays there.
  claim @baboons.size == old @baboons.size and every member, was in old @baboons {
    now = @baboons[member]
    identical((now.at, now.velocity, now.hunger), (was.at, was.velocity, was.hunger))
      and now.known == was.known
      and (now.activity == :resting) == (was.activity == :resting)
  }

  if not @can_be_called() { return false }

  for edit baboon in @baboons {
    baboon.shortlist.clear()
    if baboon.activity != :resting { baboon.begin(:going_home) }
  }

  (@phase, @council, @side) = (:called, Council(@baboons.size), none)
  true
}

// Only every other member notices a new tree, so the troop has something to disagree about.
pub fn Troop.notice(edit self, tree: Size) {
  claim learns_only(old self, self, tree) and identical(@council, old @council)

  for member in tree % 2..@baboons.size by 2 { @teach(member, tree) }
}

pub fn Troop.teach(edit self, member: Size, tree: Size) {
  claim learns_only(old self, self, tree) and identical(@council, old @council)

  @baboons[member].learn(tree)
}

// The tree has been felled, which ends any proposal for it.
pub fn Troop.forget(edit self, tree: Size) {
  claim ends_only(old self, self, tree)
  claim every member, was in old @baboons {
    @baboons[member].known == was.known.filter(other => other != tree)
      and heeds_felling(old self, self, member, tree)
  }

  for edit baboon in @baboons { baboon.forget(tree) }
  if @council.proposals.find_where(proposal => proposal.tree == tree) is some(proposal) {
    @disband(proposal)
  }
}

fn Troop.disband(edit self, proposal: Size) {
  proved require proposal < @council.proposals.size
  spec tree = old @council.proposals[proposal].tree
  claim ends_only(old self, self, tree)
  claim every member, was in old @baboons {
    @baboons[member].known == was.known and heeds_felling(old self, self, member, tree)
  }

  votes = copy @council.votes
  @council.dissolve(proposal)
  for member, edit baboon in @baboons {
    if votes[member] == proposal and baboon.activity is not :going_home | :resting {
      baboon.begin(:at_a_loss)
      if @phase is :traveling { baboon.set_shortlist(@council.unfelled()) }
    } else if baboon.shortlist.has(proposal) {
      baboon.set_shortlist(baboon.shortlist.filter(other => other != proposal))
    }
  }
}

// Those of the tree's party who haven't started home weigh all that's left, or wait to. The others
// just stop weighing it, and carry on unless it was all that they were weighing.
spec fn heeds_felling(before: Troop, after: Troop, member: Size, tree: Size) -> Bool {
  was = before.baboons.get(member) else return false
  now = after.baboons.get(member) else return false
  if before.destination(member) == tree and was.activity is not :going_home | :resting {
    return if before.phase is :traveling {
      has_full_shortlist(after, member)
    } else {
      now.activity == :at_a_loss
    }
  }

  has_run_out = now.shortlist.is_empty() and not was.shortlist.is_empty()
  now.activity == (if has_run_out { :going_home } else { was.activity }) and every number: Size {
    now.shortlist.has(number)
      == (was.shortlist.has(number) and before.council.proposals.get(number)?.tree != tree)
  }
}

// The proposal for this tree has ended, and its party is undecided. No other vote has changed.
spec fn ends_only(before: Troop, after: Troop, tree: Size) -> Bool {
  after.council.proposals.size == before.council.proposals.size
    and (every number, was in before.council.proposals {
      after.council.proposals[number].tree == was.tree
        and after.council.proposals[number].is_felled == (was.is_felled or was.tree == tree)
    })
    and after.baboons.size == before.baboons.size
    and every member, vote in before.council.votes {
      after.council.votes[member] == if before.destination(member) == tree { none } else { vote }
    }
}

spec fn Troop.has_forgotten_the_felled(self) -> Bool {
  every proposal in @council.proposals {
    if proposal.is_felled {
      every baboon in @baboons { not baboon.known.has(proposal.tree) }
    }
  }
}

// Any proposal that's new is for a tree that someone knew.
spec fn proposes_from_memory(before: Troop, after: Troop) -> Bool {
  every number, proposal in after.council.proposals {
    if before.council.proposals.get(number) is some(was) {
      proposal.tree == was.tree and proposal.is_felled == was.is_felled
    } else {
      not proposal.is_felled and any baboon in before.baboons { baboon.known.has(proposal.tree) }
    }
  }
}

// `readiness` is the chance that a very hungry member speaks up.
fn Troop.invite_proposals(edit self, readiness: F32) {
  proved require @phase is not :traveling | :called and @has_forgotten_the_felled()
  claim identical(@phase, old @phase) and knows_the_same(old self, self)
  claim proposes_from_memory(old self, self)

  for member in 0..@baboons.size {
    invariant identical(@phase, old @phase) and knows_the_same(old self, self)
    invariant proposes_from_memory(old self, self)
    invariant @council.proposals.size >= old @council.proposals.size

    if @baboons[member].activity == :at_a_loss { continue }
    if @council.is_undecided(member) and @dice.chance(readiness * @baboons[member].eagerness()) {
      if @baboons[member].fancy(edit @dice) is some(tree) { @speak_for(member, tree) }
    }
  }
}

// The member walks off toward a tree. If that tree has been proposed already, it joins that party.
pub fn Troop.speak_for(edit self, member: Size, tree: Size) {
  proved require @phase is not :traveling | :called

  // Only hungry baboons propose, and only trees that they have in mind.
  proved require member < @baboons.size and @baboons[member].trees_in_mind().has(tree)
  proved require @baboons[member].hunger > peckish

  // A party whose tree was felled waits, and nobody speaks for that tree again.
  proved require @baboons[member].activity != :at_a_loss and @has_forgotten_the_felled()

  claim only_moved(old self, self, member)
  claim if old @council.is_undecided(member) {
    @destination(member) == tree and is_busy(self, member, :leading)
  }

  is_heard = match @council.proposals.find_where(proposal => proposal.tree == tree) {
    some(proposal) => @council.back(member, proposal)
    none => @council.propose(member, tree)
  }

  if is_heard {
    @baboons[member].begin(:leading)
    @baboons[member].saw_troop_at = @home
  }
}

// Everyone who's in no party begins to weigh all of the proposals.
pub fn Troop.set_out(edit self) {
  proved require @phase is not :traveling | :called
  claim @phase is :traveling
    and identical(@council, old @council)
    and knows_the_same(old self, self)
  claim every member in 0..@baboons.size {
    if @council.is_undecided(member) { has_full_shortlist(self, member) }
  }

  @phase = :traveling
  for member in 0..@baboons.size {
    if not @council.is_undecided(member) { continue }
    @baboons[member].set_shortlist(@council.unfelled())
    @baboons[member].busy_for = 0
  }
}

// The tree of the proposal that this member counts toward.
pub fn Troop.destination(self, member: Size) -> Size? {
  @council.proposals[try @council.votes[member]].tree
}

spec fn Troop.may_attract(self, proposal: Size) -> Bool {
  @phase is not :traveling or any baboon in @baboons { baboon.shortlist.has(proposal) }
}

// The middle of those who might still back a proposal, or none if nobody might.
pub fn Troop.audience(self, proposal: Size) -> Vec2? {
  claim (result is not none) == @may_attract(proposal)

  if @phase is not :traveling { return @home }

  var sum = Vec2.zero(), count = 0
  for baboon in @baboons {
    if baboon.shortlist.has(proposal) { (sum, count) = (sum + baboon.at, count + 1) }
  }

  if count == 0 { none } else { sum / F32(count) }
}

pub fn Troop.can_see(self, at: Vec2) -> Bool { (@home - at).length() <= sight }

// Each tree is listed once for each member who has it in mind.
pub fn Troop.trees_in_mind(self) -> List<Size> {
  @baboons.flat_map(baboon => baboon.trees_in_mind())
}

pub fn Troop.proposed_trees(self) -> List<Size> {
  @council.proposals.map(proposal => proposal.tree)
}

// Whether the troop's rock, or one of its members, is this near a place.
pub spec fn Troop.is_within(self, reach: F32, at: Vec2) -> Bool {
  (@home - at).length() <= reach or any baboon in @baboons { (baboon.at - at).length() <= reach }
}

// How far a place is from the troop's rock, or from its nearest member if that's closer.
pub fn Troop.distance_from(self, at: Vec2) -> F32 {
  claim every reach: F32 {
    if result <= reach { @is_within(reach, at) }
  }

  var least = (@home - at).length()
  for baboon in @baboons { least = min(least, (baboon.at - at).length()) }

  least
}

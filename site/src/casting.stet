// How a troop begins a journey whose parties the viewer has drawn up.
part of troop

pub fn Troop.alpha(self) -> Size {
  claim result < @baboons.size and @baboons[result].rank == 0

  @baboons.find_where(baboon => baboon.rank == 0) else panic("a troop has no alpha")
}

// How many of those whom the line-up needs aren't hungry yet.
pub fn Troop.not_yet_hungry(self, line_up: LineUp) -> Size {
  require line_up.members == @baboons.size
  claim if result == 0 {
    every member, role in line_up.roles(@alpha()) {
      role is none or @baboons[member].hunger > peckish
    }
  }

  var count: Size = 0
  for member, role in line_up.roles(@alpha()) {
    if role is not none and not (@baboons[member].hunger > peckish) { count += 1 }
  }

  count
}

fn Troop.is_ready_for(self, line_up: LineUp) -> Bool {
  @phase is :resting
    and @council.proposals.is_empty()
    and @baboons.all(baboon => baboon.activity == :resting)
    and line_up.members == @baboons.size
    and @not_yet_hungry(line_up) == 0
}

pub spec fn Troop.has_trees_of(self, line_up: LineUp) -> Bool {
  @council.proposals.size == line_up.parties.size
    and every number, party in line_up.parties { @council.proposals[number].tree == party.tree }
}

// If the troop is ready, all of the line-up's parties walk off at once.
pub fn Troop.stage(edit self, line_up: LineUp) -> Bool {
  // They set out with just those trees and those numbers, and the alpha where it was put, or not at
  // all.
  claim if not result { identical(self, old self) }
  claim if result {
    old @phase is :resting
      and @phase is :staged(_)
      and @has_trees_of(line_up)
      and (every number, party in line_up.parties {
        @council.proposals[number].supporters == party.supporters
      })
      and any member, was in old @baboons {
        was.rank == 0 and @destination(member) == line_up.alpha
      }
  }

  // Nobody learns a tree but the one that it sets out for, or loses one.
  claim @baboons.size == old @baboons.size
    and if result {
      every member, was in old @baboons {
        every tree: Size {
          @baboons[member].known.has(tree) == (was.known.has(tree) or @destination(member) == tree)
        }
      }
    }

  if not @is_ready_for(line_up) { return false }

  roles = line_up.roles(@alpha())
  for done, party in line_up.parties {
    invariant @phase is :resting and @baboons.size == roles.size and @council.proposals.size == done
    invariant every number, proposal in @council.proposals {
      proposal.tree == line_up.parties[number].tree
        and proposal.supporters == line_up.parties[number].supporters
        and not proposal.is_felled
    }

    invariant every member, role in roles {
      if role is some(tree) and any proposal in @council.proposals { proposal.tree == tree } {
        has_set_off(old self, self, member, tree)
      } else {
        is_untouched(old self, self, member)
      }
    }

    @send_party(roles, party.tree)
  }

  @phase = :staged(muster_seconds)
  true
}

// Everyone whose role is this tree walks off toward it.
fn Troop.send_party(edit self, roles: [Size?], tree: Size) {
  proved require @phase is :resting and roles.size == @baboons.size
  proved require roles.count(role => role == some(tree)) > 0
  proved require every proposal in @council.proposals {
    proposal.tree != tree and not proposal.is_felled
  }

  proved require every member, role in roles {
    if role == tree { @may_speak(member) }
  }

  claim @phase is :resting and @baboons.size == roles.size
  claim has_new_party(old self, self, tree, roles.count(role => role == some(tree)))
  claim every member, role in roles {
    if role == tree {
      has_set_off(old self, self, member, tree)
    } else {
      is_untouched(old self, self, member)
    }
  }

  for member, role in roles {
    invariant has_new_party(
      old self,
      self,
      tree,
      roles[..member].count(earlier => earlier == some(tree)),
    )
    invariant every other in 0..roles.size {
      if other < member and roles[other] == tree {
        has_set_off(old self, self, other, tree)
      } else {
        is_untouched(old self, self, other)
      }
    }

    if role == tree { @send(member, tree) }
  }
}

// A member who doesn't have the tree in mind first learns it.
fn Troop.send(edit self, member: Size, tree: Size) {
  proved require @phase is :resting and @may_speak(member)
  proved require every proposal in @council.proposals { not proposal.is_felled }
  claim @phase is :resting and @baboons.size == old @baboons.size
  claim has_set_off(old self, self, member, tree)
  claim every other in 0..@baboons.size { other == member or is_untouched(old self, self, other) }
  claim @council.proposals.size
    == old @council.proposals.size + Int(every was in old @council.proposals { was.tree != tree })
  claim every number, proposal in @council.proposals {
    not proposal.is_felled
      and if (old @council.proposals).get(number) is some(was) {
        proposal.tree == was.tree and proposal.supporters == was.supporters + Int(was.tree == tree)
      } else {
        proposal.tree == tree and proposal.supporters == 1
      }
  }

  if not @baboons[member].trees_in_mind().has(tree) { @teach(member, tree) }
  @speak_for(member, tree)
}

spec fn Troop.may_speak(self, member: Size) -> Bool {
  @council.is_undecided(member)
    and @baboons[member].activity == :resting
    and @baboons[member].hunger > peckish
}

// The member is counted for this tree and knows it, and has learned and lost no other.
spec fn has_set_off(before: Troop, after: Troop, member: Size, tree: Size) -> Bool {
  was = before.baboons.get(member) else return false
  now = after.baboons.get(member) else return false
  after.destination(member) == tree and every other: Size {
    now.known.has(other) == (was.known.has(other) or other == tree)
  }
}

// The earlier proposals are as they were, and if it has any supporters, there's one for this tree.
spec fn has_new_party(before: Troop, after: Troop, tree: Size, supporters: Int) -> Bool {
  after.council.proposals.size == before.council.proposals.size + Int(supporters > 0)
    and every number, proposal in after.council.proposals {
      not proposal.is_felled
        and if before.council.proposals.get(number) is some(was) {
          proposal.tree == was.tree and proposal.supporters == was.supporters
        } else {
          proposal.tree == tree and proposal.supporters == supporters
        }
    }
}

// How a troop begins a journey whose parties the viewer has drawn up.
part of troop

pub fn Troop.alpha(self) -> Size {
  claim result < @baboons.size and @baboons[result].rank == 0

  @baboons.find_where(baboon => baboon.rank == 0) else panic("a troop has no alpha")
}

// How many of those whom the line-up needs aren't hungry yet.
pub fn Troop.not_yet_hungry(self, line_up: LineUp) -> Size {
  require line_up.members == @baboons.size
  claim if result == 0 {
    every member, role in line_up.roles(@alpha()) {
      role is none or @baboons[member].hunger > peckish
    }
  }

  var count: Size = 0
  for member, role in line_up.roles(@alpha()) {
    if role is not none and not (@baboons[member].hunger > peckish) { count += 1 }
  }

  count
}

pub fn Troop.is_ready_for(self, line_up: LineUp) -> Bool {
  @phase is :resting
    and @council.proposals.is_empty()
    and @baboons.all(baboon => baboon.activity == :resting)
    and line_up.members == @baboons.size
    and @not_yet_hungry(line_up) == 0
}

pub spec fn Troop.has_trees_of(self, line_up: LineUp) -> Bool {
  @council.proposals.size == line_up.parties.size
    and every number, party in line_up.parties { @council.proposals[number].tree == party.tree }
}

// All of the line-up's parties walk off at once.
pub fn Troop.stage(edit self, line_up: LineUp) {
  proved require @is_ready_for(line_up)
  spec alpha = old @alpha()

  // They have just those trees and those numbers, and the alpha is where it was put.
  claim @has_trees_of(line_up) and @phase is :staged(_)
  claim every number, party in line_up.parties {
    @council.proposals[number].supporters == party.supporters
  }

  claim @destination(alpha) == line_up.alpha

  // Nobody learns a tree but the one that it sets out for, or loses one.
  claim @baboons.size == old @baboons.size and every member, was in old @baboons {
    every tree: Size {
      @baboons[member].known.has(tree) == (was.known.has(tree) or @destination(member) == tree)
    }
  }

  roles = line_up.roles(@alpha())
  for party in line_up.parties {
    for member, role in roles {
      if role != party.tree { continue }
      if not @baboons[member].remembered().has(party.tree) { @teach(member, party.tree) }
      @speak_for(member, party.tree)
    }
  }

  @phase = :staged(muster_seconds)
}

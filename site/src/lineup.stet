// The parties that the viewer has drawn up for a troop.

pub const most_parties = 4

pub data StagedParty { tree: Size, supporters: Size }

// A party is known by its tree, since its place in the list changes when an earlier one goes.
pub type Change = add(tree: Size) | remove(tree: Size) | put_alpha(tree: Size?)

// Why a line-up wasn't changed, or wasn't started.
pub type Refusal = felled_tree | out_of_sight | fifth_party | last_undecided | locked | no_parties

// `alpha` is the tree of the party that has the alpha as one of its number.
pub type LineUp {
  pub readonly members: Size,
  pub readonly parties: List<StagedParty> = [],
  pub readonly alpha: Size? = none,
}
  claim @parties.size <= 4 and every party in @parties { party.supporters > 0 }
  // Somebody is left to make up their mind.
  claim @parties.is_empty() or @parties.sum(party => Int(party.supporters)) < @members
  claim every later in 0..@parties.size {
    every earlier in 0..later { @parties[earlier].tree != @parties[later].tree }
  }
  claim if @alpha is some(tree) {
    any party in @parties { party.tree == tree }
  }

pub fn LineUp.new(members: Size) -> LineUp { LineUp { members } }

pub fn LineUp.trees(self) -> List<Size> { @parties.map(party => party.tree) }

pub fn LineUp.has(self, tree: Size) -> Bool { @parties.any(party => party.tree == tree) }

// How many members set out.
pub fn LineUp.needed(self) -> Int { @parties.sum(party => Int(party.supporters)) }

// The tree that each member sets out for, if any, given which of them is the alpha. The parties are
// filled in the members' order, so the same animals take the same parts in every run.
pub fn LineUp.roles(self, alpha: Size) -> List<Size?> {
  require alpha < @members
  claim result.size == @members and result[alpha] == @alpha
  claim every party in @parties {
    result.count(role => role == some(party.tree)) == party.supporters
  }

  claim every role in result {
    if role is some(tree) { @has(tree) }
  }

  var roles = List<Size?>()
  for done, party in @parties {
    invariant roles.size + Int(@parties[..done].any(earlier => @alpha == earlier.tree))
      == @parties[..done].sum(earlier => Int(earlier.supporters))
    invariant every role in roles {
      any earlier in @parties[..done] { role == some(earlier.tree) }
    }

    invariant every earlier in @parties[..done] {
      roles.count(role => role == some(earlier.tree)) + Int(@alpha == earlier.tree)
        == earlier.supporters
    }

    roles.grow_by(party.supporters - (if @alpha == party.tree { 1 } else { 0 }), party.tree)
  }

  roles.grow_by(@members - 1 - roles.size, none)
  roles.insert(alpha, @alpha)
  roles
}

// The party for this tree has changed by so many, and the others are as they were.
spec fn only_recounted(before: LineUp, after: LineUp, tree: Size, change: Int) -> Bool {
  after.members == before.members
    and after.needed() == before.needed() + change
    and (every party in before.parties { party.tree == tree or after.parties.has(party) })
    and every party in after.parties { party.tree == tree or before.parties.has(party) }
}

pub spec fn LineUp.has_room_for(self, tree: Size) -> Bool {
  (@has(tree) or @parties.size < 4) and @needed() + 1 < @members
}

pub fn LineUp.add(edit self, tree: Size) -> Refusal? {
  claim (result is none) == old @has_room_for(tree)
  claim if result is none {
    only_recounted(old self, self, tree, 1) and @alpha == old @alpha
  }

  claim if result is not none { identical(self, old self) }

  place = @parties.find_where(party => party.tree == tree)
  if place is none and @parties.size == most_parties { return :fifth_party }
  if @needed() + 1 >= @members { return :last_undecided }

  match place {
    some(number) => @parties[number].supporters += 1
    none => @parties.push(StagedParty { tree, supporters: 1 })
  }

  none
}

pub fn LineUp.remove(edit self, tree: Size) {
  claim only_recounted(old self, self, tree, if old @has(tree) { -1 } else { 0 })
  claim @alpha == if old @alpha == tree and not @has(tree) { none } else { old @alpha }

  place = @parties.find_where(party => party.tree == tree) else return
  if @parties[place].supporters == 1 { @drop(tree) } else { @parties[place].supporters -= 1 }
}

// The whole party goes.
pub fn LineUp.drop(edit self, tree: Size) {
  claim not @has(tree) and only_recounted(old self, self, tree, @needed() - old @needed())
  claim @alpha == if old @alpha == tree { none } else { old @alpha }

  place = @parties.find_where(party => party.tree == tree) else return
  _ = @parties.remove(place)
  if @alpha == tree { @alpha = none }
}

// With no tree, the alpha is left undecided.
pub fn LineUp.put_alpha(edit self, tree: Size?) {
  claim identical(self, LineUp { ..old self, alpha: @alpha })

  if tree is some(wanted) and not @has(wanted) { return }
  @alpha = tree
}

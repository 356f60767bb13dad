// Who in one troop is behind which proposal. Each troop has a council of its own, and members are
// known to it only by their places in that troop, so an outsider can't be counted.

// `supporters` includes the proposer. A tree may be felled after its proposal was withdrawn.
pub data Proposal {
  proposer: Size,
  tree: Size,
  supporters: Size,
  is_withdrawn: Bool = false,
  is_felled: Bool = false,
}

// `votes` has an entry for each member: the proposal that it counts toward, if any.
pub type Council { pub readonly votes: List<Size?>, pub readonly proposals: List<Proposal> }
  // A vote is always for a proposal of this troop.
  claim every vote in @votes {
    if vote is some(proposal) { proposal < @proposals.size }
  }
  // A proposal's supporters are exactly the members who vote for it.
  claim every proposal in 0..@proposals.size {
    @proposals[proposal].supporters == @votes.count(vote => vote == some(proposal))
  }
  // Every member is counted once: for one proposal, or else as undecided.
  claim @proposals.sum(proposal => Int(proposal.supporters)) + @votes.count(vote => vote is none)
    == @votes.size
  // A proposal ends in just two ways.
  claim every proposal in @proposals {
    (proposal.supporters == 0) == (proposal.is_withdrawn or proposal.is_felled)
  }
  // Nobody is left following a proposer who has gone off to do something else.
  claim every proposal in 0..@proposals.size {
    @proposals[proposal].proposer < @votes.size
      and (@proposals[proposal].supporters == 0
        or @votes[@proposals[proposal].proposer] == some(proposal))
  }

pub fn Council.new(members: Size) -> Council {
  claim result.votes.size == members and result.proposals.is_empty()
  claim every vote in result.votes { vote is none }

  Council { votes: List.filled(members, none), proposals: [] }
}

pub fn Council.is_undecided(self, member: Size) -> Bool {
  member < @votes.size and @votes[member] is none
}

pub fn Council.is_open(self, proposal: Size) -> Bool {
  claim result == any vote in @votes { vote == some(proposal) }

  proposal < @proposals.size and @proposals[proposal].supporters > 0
}

// All of the proposals, withdrawn ones included, but those whose trees have been felled.
pub fn Council.unfelled(self) -> List<Size> {
  claim every number: Size {
    result.has(number) == (number < @proposals.size and not @proposals[number].is_felled)
  }

  List
    .filled_by(@proposals.size, number => Size(number))
    .filter(number => not @proposals[number].is_felled)
}

// An undecided member proposes a journey to a tree. This and the next two methods return false, and
// change nothing, if the move isn't allowed.
pub fn Council.propose(edit self, member: Size, tree: Size) -> ignorable Bool {
  claim result == old @is_undecided(member)
  claim if not result { identical(self, old self) }
  claim if result {
    @proposals == old @proposals + [Proposal { proposer: member, tree, supporters: 1 }]
  }

  claim only_changed(old @votes, @votes, member)

  if not @is_undecided(member) { return false }
  @votes[member] = @proposals.size
  @proposals.push(Proposal { proposer: member, tree, supporters: 1 })
  true
}

// An undecided member backs a proposal that's still open.
pub fn Council.back(edit self, member: Size, proposal: Size) -> ignorable Bool {
  claim result == (old @is_undecided(member) and old @is_open(proposal))
  claim if result { @votes[member] == some(proposal) } else { identical(self, old self) }
  claim only_changed(old @votes, @votes, member)
  claim if result { only_recounted(old @proposals, @proposals, proposal, 1) }

  if not (@is_undecided(member) and @is_open(proposal)) { return false }
  @votes[member] = proposal
  @proposals[proposal].supporters += 1
  true
}

// A proposer gives up, which it may do only if it has attracted nobody.
pub fn Council.withdraw(edit self, proposal: Size) -> ignorable Bool {
  require proposal < @proposals.size
  spec proposer = old @proposals[proposal].proposer
  claim result == (old @proposals[proposal].supporters == 1)
  claim if result {
    @votes[proposer] is none and not @is_open(proposal)
  } else {
    identical(self, old self)
  }

  claim only_changed(old @votes, @votes, proposer)
  claim if result { only_recounted(old @proposals, @proposals, proposal, -1) }

  if @proposals[proposal].supporters != 1 { return false }
  @votes[@proposals[proposal].proposer] = none
  @proposals[proposal].supporters = 0
  @proposals[proposal].is_withdrawn = true
  true
}

// The proposal's tree has been felled, so its whole party is undecided again.
pub fn Council.dissolve(edit self, proposal: Size) {
  require proposal < @proposals.size
  claim @votes.size == old @votes.size and every member, vote in old @votes {
    @votes[member] == if vote == some(proposal) { none } else { vote }
  }

  claim @proposals.size == old @proposals.size and every number, was in old @proposals {
    @proposals[number]
      == if number == proposal { Proposal { ..was, supporters: 0, is_felled: true } } else { was }
  }

  for edit vote in @votes {
    if vote == proposal { vote = none }
  }

  @proposals[proposal].supporters = 0
  @proposals[proposal].is_felled = true
}

spec fn only_changed(before: [Size?], after: [Size?], member: Int) -> Bool {
  after.size == before.size
    and every other in 0..before.size { other == member or after[other] == before[other] }
}

// Every proposal keeps its number, its tree and its proposer, and just one count changes.
spec fn only_recounted(before: [Proposal], after: [Proposal], counted: Size, change: Int) -> Bool {
  after.size == before.size and every number in 0..before.size {
    after[number].tree == before[number].tree
      and after[number].proposer == before[number].proposer
      and after[number].is_felled == before[number].is_felled
      and after[number].supporters
        == before[number].supporters + (if number == counted { change } else { 0 })
  }
}

// What the card has to say of the watched troop, and of the debate that's staged in it.
import ./baboon { Activity }
import ./choice { Limit }
import ./dilemma { dilemma_of }
import ./lineup { StagedParty }
import ./naming { TreeName, name_of }
import ./orchard { Orchard }
import ./record { Line }
import ./staging { Progress, Staging }
import ./troop { Side, Troop, news_seconds }

pub type Mood =
  | resting
  | held
  | knows_no_trees
  | mustering
  | compromising(degrees: Int)
  | taking_sides
  | at_a_loss
  | turning_back
  | decided
  | feeding
  | some_feeding(Size)
  | going_home
  | some_going_home
  | called

// A party with no supporters was ended by a felling, or else its proposer turned back.
pub data Party { name: TreeName, supporters: Size, has_alpha: Bool, is_felled: Bool = false }

// The side's proposals are numbered as the parties are.
pub data Report {
  size: Size,
  mood: Mood,
  parties: List<Party>,
  undecided: Size,
  side: Side?,
  can_be_called: Bool,
}

// The trees on the card: those of the line-up, and those proposed on this journey.
pub fn listed_trees(troop: Troop, staging: Staging) -> List<Size> {
  staged = staging.line_up.trees()
  staged + troop.proposed_trees().filter(tree => not staged.has(tree))
}

pub fn report_on(troop: Troop, staging: Staging, orchard: Orchard, limit: Limit) -> Report {
  // The card counts each animal once, and in the party that it's behind.
  claim result.parties.sum(party => Int(party.supporters)) + result.undecided == result.size
  claim result.size == troop.baboons.size and result.parties.size == troop.council.proposals.size
  claim every number, party in result.parties {
    party.supporters == troop.council.votes.count(vote => vote == some(number))
  }

  // What it says of the whole troop is true of most of them, and what it says of some is true of
  // those.
  claim if result.mood == :feeding { 2 * count_of(troop, :feeding) > result.size }
  claim if result.mood == :going_home { 2 * count_of(troop, :going_home) > result.size }
  claim if result.mood is :some_feeding(count) { count > 0 and count == count_of(troop, :feeding) }
  claim if result.mood == :some_going_home { count_of(troop, :going_home) > 0 }

  // It says that they've been called just while they have, and then tells of no party or side.
  claim (result.mood == :called) == (troop.phase is :called)
  claim if result.mood == :called {
    result.parties.is_empty() and result.side is none and not result.can_be_called
  }

  (alpha, listed) = (troop.alpha(), listed_trees(troop, staging))
  var parties = List<Party>()
  for number, proposal in troop.council.proposals {
    name = name_of(proposal.tree, listed, troop, orchard)
    has_alpha = troop.council.votes[alpha] == number
    is_felled = proposal.is_felled and not proposal.is_withdrawn
    parties.push(Party { name, supporters: proposal.supporters, has_alpha, is_felled })
  }

  undecided = troop.council.votes.count(vote => vote is none)
  is_held = troop.phase is :resting and staging.is_on
  mood = if is_held { Mood.held } else { mood_of(troop, orchard, limit) }
  Report {
    size: troop.baboons.size,
    mood,
    parties,
    undecided,
    side: troop.side,
    can_be_called: troop.can_be_called(),
  }
}

spec fn count_of(troop: Troop, activity: Activity) -> Int {
  troop.baboons.count(baboon => baboon.activity == activity)
}

// Several things may be going on at once, and the most interesting of them is told.
fn mood_of(troop: Troop, orchard: Orchard, limit: Limit) -> Mood {
  if troop.phase is :called { return :called }
  if troop.baboons.any(baboon => baboon.activity == :at_a_loss) { return :at_a_loss }
  if troop.phase is :mustering(_) | :staged(_) { return :mustering }
  if troop.phase is :resting {
    return if troop.baboons.all(baboon => baboon.trees_in_mind().is_empty()) {
      :knows_no_trees
    } else {
      :resting
    }
  }

  if troop.since_side_taken < news_seconds { return :taking_sides }
  if dilemma_of(troop, orchard) is some(dilemma) {
    return if dilemma.fan.width <= limit { :compromising(dilemma.fan.width) } else { :taking_sides }
  }

  activities = troop.baboons.map(baboon => baboon.activity)
  if activities.any(activity => activity is :hoping | :turning_back) { return :turning_back }

  // With no dilemma, whoever is still on a middle course has just one proposal left.
  if activities.any(activity => activity is :leading | :marching | :compromising) {
    return :decided
  }

  feeding = activities.count(activity => activity == :feeding)
  going_home = activities.count(activity => activity == :going_home)
  if 2 * feeding > activities.size { return :feeding }
  if feeding > 0 { return :some_feeding(feeding) }
  if 2 * going_home > activities.size { return :going_home }
  if going_home > 0 { :some_going_home } else { :resting }
}

// One party of the line-up.
pub data Entry { key tree: Size, name: TreeName, supporters: Size, has_alpha: Bool, wins: Size }

// What the card shows of the staging.
pub data StagingReport {
  entries: List<Entry>,
  undecided: Int,
  is_locked: Bool,
  progress: Progress,
  runs: Size,
  lines: List<Line>,
}

pub fn report_on_staging(troop: Troop, staging: Staging, orchard: Orchard) -> StagingReport {
  // The card has the line-up and the record as they are.
  claim result.entries.size == staging.line_up.parties.size
    and every number, entry in result.entries {
      staging.line_up.parties[number]
          == StagedParty { tree: entry.tree, supporters: entry.supporters }
        and entry.has_alpha == (staging.line_up.alpha == entry.tree)
        and entry.wins == staging.record.wins[number]
    }

  claim result.lines == staging.record.lines and result.runs == staging.record.runs

  (line_up, record) = (staging.line_up, staging.record)
  listed = listed_trees(troop, staging)
  entries = List.filled_by(line_up.parties.size, number => {
    StagedParty { tree, supporters } = line_up.parties[number]
    name = name_of(tree, listed, troop, orchard)
    Entry { tree, name, supporters, has_alpha: line_up.alpha == tree, wins: record.wins[number] }
  })

  StagingReport {
    entries,
    undecided: line_up.members - line_up.needed(),
    is_locked: staging.is_on,
    progress: staging.progress(troop),
    runs: record.runs,
    lines: record.lines,
  }
}

// How the staged runs of one line-up have gone.
import ./choice { Limit }

const most_lines = 5

// `angle` is none if it was changed during the run. `counts` are in the line-up's order, and a
// party that turned back has 0. `broke_at` is in paces from the rock.
pub data Line { angle: Limit?, counts: List<Size>, broke_at: Int? }

// The newest line is first. `runs` and `wins` count those that are no longer shown too.
pub type Record {
  pub readonly lines: List<Line> = [],
  pub readonly runs: Size = 0,
  pub readonly wins: List<Size>,
}
  claim @lines.size == min(@runs, 5) and every line in @lines { line.counts.size == @wins.size }

pub fn Record.new(parties: Size) -> Record { Record { wins: List.filled(parties, 0) } }

pub fn Record.add(edit self, take line: Line) {
  require line.counts.size == @wins.size
  claim @runs == old @runs + 1 and @lines[0] == line
  claim every place in 1..@lines.size { @lines[place] == (old @lines)[place - 1] }

  // A party wins by being larger than every other, so nobody wins if the largest are level.
  claim @wins.size == old @wins.size and every party in 0..@wins.size {
    @wins[party] == (old @wins)[party] + if is_largest(line.counts, party) { 1 } else { 0 }
  }

  for party, count in line.counts {
    if line.counts.count(other => other >= count) == 1 { @wins[party] += 1 }
  }

  @runs += 1
  @lines.insert(0, line)
  @lines.truncate(most_lines)
}

spec fn is_largest(counts: [Size], party: Size) -> Bool {
  party < counts.size and every other, count in counts { other == party or count < counts[party] }
}

import ./compass { Bearing }
import ./report { report_on }
import ./trial { Trial, spot_at }
import ./words

// A trial whose troop is stepped by a staging. It knows no trees until it's staged.
data StagedTrial { troop: Troop, orchard: Orchard, staging: Staging, limit: Limit }

// Each party is its tree's bearing, and its number of supporters. Go has just been pressed.
fn StagedTrial.new(parties: [(Bearing, Size)], alpha: Size? = none, seed: Int = 7) -> StagedTrial {
  Trial { troop, orchard, limit, .. } = Trial(parties.map(party => spot_at(party.0)), seed: seed)
  var trial = StagedTrial { troop, orchard, limit, staging: Staging(troop.baboons.size) }
  for tree, party in parties {
    for _ in 0..party.1 { expect trial.change(:add(tree)) is none }
  }

  expect trial.change(:put_alpha(alpha)) is none and trial.staging.go() is none
  trial
}

fn StagedTrial.change(edit self, change: Change) -> Refusal? {
  @staging.change(change, @troop, @orchard)
}

fn StagedTrial.step(edit self) {
  var events = List<Event>()
  @orchard.step(0.1)
  @staging.step(edit @troop, edit @orchard, @limit, 0.1, edit events)
}

fn StagedTrial.set_limit(edit self, limit: Limit) {
  @limit = limit
  @staging.note_angle(limit)
}

fn StagedTrial.run_until(edit self, is_done: fn(StagedTrial) -> Bool) {
  for _ in 0..1800 {
    if is_done(self) { return }
    @step()
  }

  panic("it didn't happen in three minutes")
}

fn StagedTrial.begin_run(edit self) { @run_until(trial => trial.staging.run is not none) }

fn StagedTrial.finish_run(edit self) -> ignorable Line {
  runs = copy @staging.record.runs
  @run_until(trial => trial.staging.record.runs > runs)
  @staging.record.lines[0]
}

fn broke_near(line: Line, paces: Int) -> Bool {
  line.broke_at is some(measured) and (measured - paces).abs() <= 3
}

test "the fork moves with the angle, and a line says if the angle was changed and put back" {
  var trial = StagedTrial([(0, 2), (60, 4)], alpha: 0, seed: each(0..10))
  for limit in [90, 120, 45] {
    trial.set_limit(Limit(limit))
    expect trial.staging.go() is none
    trial.begin_run()
    trial.staging.stop()
    expect trial.finish_run().counts == [2, 10]
  }

  lines = trial.staging.record.lines
  expect lines.map(line => line.angle) == [45, 120, 90]
  expect lines[0].broke_at is none and broke_near(lines[1], 58) and broke_near(lines[2], 37)

  expect trial.staging.go() is none
  trial.begin_run()
  trial.set_limit(90)
  trial.set_limit(45)
  expect trial.finish_run().angle is none and trial.finish_run().angle == 45
}

test "the alpha alone turns back in every run" {
  var trial = StagedTrial([(0, 1), (120, 2)], alpha: 0, seed: each(0..10))
  for _ in 0..7 {
    expect trial.finish_run() == Line { angle: 90, counts: [0, 12], broke_at: none }
  }

  record = trial.staging.record
  expect record.lines.size == 5 and record.runs == 7 and record.wins == [0, 7]
}

test "level parties win about equally often, and the runs go on when the trees are bare" {
  var trial = StagedTrial([(0, 3), (120, 3)], alpha: 0, seed: each(0..3))
  for _ in 0..200 {
    for tree in 0..2 {
      while trial.staging.record.runs >= 100 and trial.orchard.pick(tree) {}
    }

    expect trial.finish_run().counts is [9, 3] | [3, 9]
  }

  expect trial.staging.record.wins.all(wins => 70 <= wins <= 130)
  expect trial.staging.record.wins.sum(wins => Int(wins)) == 200
}

test "two parties outweigh a larger third, and then part" {
  var trial = StagedTrial([(0, 3), (30, 2), (180, 4)], seed: each(0..10)), told = List<Text>()
  while trial.staging.record.runs == 0 {
    trial.step()
    side = words.side_taken(report_on(trial.troop, trial.staging, trial.orchard, 90)) else continue
    if not told.has(side) { told.push(side) }
  }

  expect told[..2] == [
    "A follower picked fig + waterberry (5) over sourplum (4).",
    "A follower picked fig (3) over waterberry (2).",
  ]
  line = trial.staging.record.lines[0]
  expect line.counts == [6, 2, 4] and broke_near(line, 71)
}

test "the line-up is locked from Go to Stop, and a change after that leaves out the last run" {
  var trial = StagedTrial([(0, 2), (60, 4)])
  trial.finish_run()
  trial.begin_run()
  locked = copy trial.staging
  for change in [Change.add(0), :remove(0), :put_alpha(0)] {
    expect trial.change(change) == :locked
  }

  expect trial.staging == locked

  // Changing it back doesn't bring back the run, even with another Go.
  trial.staging.stop()
  expect trial.change(:add(0)) is none and trial.change(:remove(0)) is none
  expect trial.staging.go() is none and trial.staging.progress(trial.troop) == :finishing_journey
  trial.run_until(now => now.troop.phase is :resting)
  expect trial.staging.record == Record(2)
}

test "Stop, Go, a refusal and putting the alpha where it is all keep the record and the run" {
  var trial = StagedTrial([(0, 5), (60, 6)], alpha: 1)
  trial.finish_run()
  trial.begin_run()
  trial.staging.stop()
  expect trial.staging.progress(trial.troop) == :stopping(2)
  expect trial.change(:add(0)) == :last_undecided and trial.change(:put_alpha(1)) is none
  expect trial.staging.go() is none and trial.staging.progress(trial.troop) == :running(2)
  trial.run_until(now => now.troop.phase is :resting)
  expect trial.staging.record.runs == 2
}

test "the troop waits for the last of the line-up to be hungry, and Stop then teaches nobody" {
  var trial = StagedTrial([(0, 2), (60, 4)], alpha: 0)
  trial.finish_run()
  var waits = List<Size>()
  while trial.staging.progress(trial.troop) is :waiting(count) {
    expect trial.troop.council.proposals.is_empty()
    if waits.last() != count { waits.push(count) }
    trial.step()
  }

  expect waits.size > 2 and waits == waits.sorted().reversed() and waits.last() == 0

  var stopped = StagedTrial([(0, 2), (60, 4)])
  stopped.staging.stop()
  for _ in 0..600 { stopped.step() }
  expect stopped.troop.baboons.all(baboon => baboon.known.is_empty())
}

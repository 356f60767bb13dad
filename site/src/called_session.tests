// Calling the opening troop home, by the requests that the page would send.
import shading { Vec2 }
import ./baboon { Activity }
import ./dilemma { dilemma_of }
import ./opening { jackalberry, sourplum, waterberry }
import ./orchard
import ./record { Line }
import ./session { Session }
import ./troop { Troop }
import ./viewer {
  comes_to, parties_in, run_to, run_until, session_at, staged_session, tally, tap_at, tap_tree,
}
import ./words

fn Session.count_of(self, activity: Activity) -> Size {
  @world.watched_troop().baboons.count(baboon => baboon.activity == activity)
}

fn places_of(troop: Troop) -> List<Vec2> { troop.baboons.map(baboon => baboon.at) }

fn Session.crops(self) -> List<Int> {
  [waterberry, jackalberry, sourplum].map(tree => Int(@world.orchard.trees[tree].fruit))
}

// Goes on until the called troop is home, which has to be within this many seconds.
fn Session.walk_home(edit self, within: Int) {
  for _ in 0..within * 10 {
    if @world.watched_troop().phase is :resting { break }

    report = @report()
    expect words.mood(report.mood) == "They've been called home." and not report.can_be_called
    expect report.parties == [] and report.side is none
    expect dilemma_of(@world.watched_troop(), @world.orchard) is none
    @advance(0.1, :normal)
  }

  expect @world.watched_troop().phase is :resting
  expect @world.watched_troop().baboons
    .all(baboon => (baboon.at - @world.watched_troop().home - baboon.seat).length() < 3)
}

test "called at once, the opening troop is home in three seconds, and in time proposes again" {
  var session = session_at(0)
  expect tally(session) == [2, 5, 3] and session.report().undecided == 5
  sitters = session.world.watched_troop().baboons.filter(baboon => baboon.activity == :resting)
  expect not sitters.is_empty() and session.report().can_be_called

  session.grant(:call_home)
  session.walk_home(3)
  expect sitters.all(
    was => (session.world.watched_troop().baboons[was.rank].at - was.at).length() < 0.01
  )
  expect session.world.watched_troop().baboons.all(baboon => baboon.hunger > 0.5)
  expect comes_to(edit session, :mustering) and session.report().can_be_called
}

test "a call in a pause moves nobody till it ends, and a second one or another troop is unaffected" {
  set_time_limit(2m)
  var session = session_at(5)
  var uncalled = copy session
  expect session.report().undecided == 5
  session.grant(:call_home)
  session.advance(3, :paused)
  expect session.report().mood == :called and session.world.totals == uncalled.world.totals
  expect session.world.watched_troop().baboons.map(baboon => baboon.was_at(session.world.lag))
    == uncalled.world.watched_troop().baboons.map(baboon => baboon.was_at(uncalled.world.lag))

  session.advance(1, :normal)
  on_the_way = copy session
  session.grant(:call_home)
  expect session == on_the_way
  session.walk_home(4)

  run_until(edit session, now => now.world.time >= 160)
  run_until(edit uncalled, now => now.world.time >= 160)
  for number, troop in session.world.troops {
    expect (troop == uncalled.world.troops[number]) == (number != session.world.watched)
  }
}

test "twelve who are called while they look for fruit go without, and keep their favorites" {
  var session = session_at(17)
  before = copy session.world.watched_troop().baboons
  expect session.count_of(:feeding) == 12 and session.report().side is not none
  session.grant(:call_home)
  session.walk_home(10)
  expect session.world.watched_troop().baboons.map(baboon => (baboon.hunger, baboon.known))
    == before.map(baboon => (baboon.hunger, baboon.known))
  expect session.crops()[..2] == [orchard.full_crop, orchard.full_crop]
}

test "after a call, ten who have eaten walk home as they would have, and five take nothing" {
  var session = session_at(20)
  var uncalled = copy session
  fed = session.world.watched_troop().baboons
    .filter(baboon => baboon.hunger < 0.5)
    .map(baboon => baboon.rank)
  expect fed.size == 10
  session.grant(:call_home)
  while session.world.watched_troop().phase is :called {
    crops = session.crops()
    session.advance(0.1, :normal)
    uncalled.advance(0.1, :normal)
    for tree, fruit in session.crops() { expect fruit >= crops[tree] }
    for member, baboon in session.world.watched_troop().baboons {
      if fed.has(member) {
        expect baboon.at == uncalled.world.watched_troop().baboons[member].at
      } else {
        expect baboon.hunger == 1
      }
    }
  }
}

test "a resting troop can't be called, and a call in the muster keeps the undecided at the rock" {
  var session = session_at(34)
  resting = copy session
  expect session.report().mood == :resting and not session.report().can_be_called
  session.grant(:call_home)
  expect session == resting

  session.advance(4, :normal)
  expect session.report().mood == :mustering and session.report().undecided == 7
  sitters = session.world.watched_troop().baboons.filter(baboon => baboon.activity == :resting)
  session.grant(:call_home)
  expect sitters.size == 7 and session.count_of(:going_home) == 8
  session.walk_home(4)
  expect sitters.all(
    was => (session.world.watched_troop().baboons[was.rank].at - was.at).length() < 0.01
  )
}

test "a call just after Go brings the first run within four seconds" {
  var session = staged_session()
  session.grant(:call_home)
  expect session.report().mood == :called
  session.advance(4, :normal)
  expect session.world.staging.progress(session.world.watched_troop()) == :running(1)

  run_until(edit session, now => now.world.staging.record.runs == 1)
  expect session.world.staging.record.lines[0]
    is Line { angle: some(90), counts: [2, 13], broke_at: some(32..=38) }
}

test "a staged run that's called home gets no line, and is run again unless Stop was pressed" {
  set_time_limit(4m)
  var session = staged_session()
  run_to(edit session, 2)
  session.advance(each(0, 10, 28), :normal)
  is_stopped = each(false, true)
  if is_stopped { session.grant(:stop) }
  (record, line_up) = (copy session.world.staging.record, parties_in(session))
  session.grant(:call_home)
  session.walk_home(10)
  expect session.world.staging.record == record and parties_in(session) == line_up

  run_until(edit session, now => now.world.watched_troop().phase is not :resting)
  expect session.world.staging.progress(session.world.watched_troop())
    == if is_stopped { :stopped } else { :running(2) }
  if not is_stopped { expect tally(session) == [2, 4] }
}

test "a call that comes as the last of a run gets home is too late, and the run has its line" {
  var session = staged_session()
  run_to(edit session, 1)
  run_until(edit session, now => now.count_of(:resting) == 15)
  session.grant(:call_home)
  expect session.world.watched_troop().phase is :traveling
  session.advance(0.2, :normal)
  expect session.world.staging.record.runs == 1
}

test "felling a tree and watching another troop don't change the way home, or call the other" {
  var session = session_at(10)
  (first, second) = (copy session.world.watched, 120)
  session.grant(:call_home)
  session.advance(1, :normal)
  var only_called = copy session
  tap_tree(edit session, :fell, jackalberry)
  tap_at(edit session, :watch, session.world.troops[second].home)
  expect session.status.told_with(:fell) == :felled(:jackalberry)
    and session.world.watched == second
  expect session.report().can_be_called

  while only_called.world.watched_troop().phase is :called {
    session.advance(0.1, :normal)
    only_called.advance(0.1, :normal)
    expect places_of(session.world.troops[first]) == places_of(only_called.world.watched_troop())
    expect session.world.watched_troop() == only_called.world.troops[second]
  }

  session.grant(:call_home)
  expect session.report().mood == :called and session.world.troops[first].phase is :resting
}

// Staging a debate in the opening scene, by the requests that the page would send.
import shading { vec2 }
import ./choice { Limit }
import ./opening {
  eastern_jackalberry, far_fig, jackalberry, sourplum, southern_jackalberry, waterberry,
}
import ./record { Line, Record }
import ./viewer {
  parties_in, run_to, run_until, session_at, staged_session, tally, tap_at, tap_tree,
}

test "two with the alpha lose to four without, three times of three" {
  set_time_limit(4m)
  var session = staged_session(), unstaged = session_at(0)
  while unstaged.world.watched_troop().phase is :traveling {
    expect session.world.staging.progress(session.world.watched_troop()) == :finishing_journey
    session.advance(0.1, :normal)
    unstaged.advance(0.1, :normal)
    expect session.world.watched_troop().baboons == unstaged.world.watched_troop().baboons
  }

  run_until(edit session, now => now.world.watched_troop().phase is :traveling)
  expect session.world.staging.record.runs == 0 and session.report().undecided == 9
  expect session.report().parties
      .map(party => (party.name.text(), party.supporters, party.has_alpha))
    == [("waterberry", 2, true), ("jackalberry", 4, false)]

  run_to(edit session, 3)
  session.grant(:stop)
  run_until(edit session, now => now.world.watched_troop().phase is :resting)
  record = copy session.world.staging.record
  expect record.runs == 3 and record.wins == [0, 3]
  for line in record.lines {
    expect line is Line { angle: some(90), counts: [2, 13], broke_at: some(32..=38) }
  }

  session.grant(:sweep)
  run_until(edit session, now => now.world.watched_troop().phase is :mustering(_))
  run_until(edit session, now => now.world.watched_troop().phase is :resting)
  expect session.world.staging.record == record
}

test "each refusal has its own reason, and changes nothing" {
  var session = session_at(0)
  session.grant(:go)
  expect session.status.told_with(:stage) == :refused(:no_parties)
  tap_tree(edit session, :stage, far_fig)
  expect session.status.told_with(:stage) == :refused(:out_of_sight)
  tap_at(edit session, :stage, session.world.watched_troop().home + vec2(-40, -20))
  expect session.status.told_with(:stage) == :nothing_to_stage
    and parties_in(session) == []
    and not session.world.staging.is_on

  for tree in [waterberry, sourplum, jackalberry, southern_jackalberry] {
    tap_tree(edit session, :stage, tree)
  }

  expect session.status.told_with(:stage) is none
  tap_tree(edit session, :stage, eastern_jackalberry)
  expect session.status.told_with(:stage) == :refused(:fifth_party)
  tap_tree(edit session, :stage, sourplum, times: 10)
  expect session.status.told_with(:stage) is none
  tap_tree(edit session, :stage, sourplum)
  expect session.status.told_with(:stage) == :refused(:last_undecided)

  session.grant(:go)
  tap_tree(edit session, :stage, sourplum)
  expect session.status.told_with(:stage) == :refused(:locked)
  expect parties_in(session)
    == [(waterberry, 1), (sourplum, 11), (jackalberry, 1), (southern_jackalberry, 1)]
}

test "the two who set out for the neighbors' tree learn it, and nobody else does in later runs" {
  set_time_limit(4m)
  var session = session_at(0)
  tap_tree(edit session, :stage, jackalberry, times: 3)
  tap_tree(edit session, :stage, southern_jackalberry, times: 2)
  session.grant(:go)
  for run in 1..=3 {
    run_to(edit session, run)
    expect tally(session) == [3, 2]
    for member, baboon in session.world.watched_troop().baboons {
      is_going = session.world.watched_troop().destination(member) == southern_jackalberry
      expect baboon.known.has(southern_jackalberry) == is_going
      if is_going and run == 1 { expect baboon.trees_in_mind()[0] == southern_jackalberry }
    }
  }
}

test "felling a tree of the line-up removes its party, stops the staging and empties the record" {
  set_time_limit(4m)
  var session = staged_session()
  run_to(edit session, 3)
  if each(false, true) {
    run_until(edit session, now => now.world.watched_troop().phase is :traveling)
  }

  tap_tree(edit session, :fell, waterberry)
  expect tally(session) == [0, 4] and session.report().mood == :at_a_loss
  expect parties_in(session) == [(jackalberry, 4)] and session.world.staging.line_up.alpha is none

  run_until(edit session, now => now.report().undecided == 0)
  expect tally(session) == [0, 15]
  run_until(edit session, now => now.world.watched_troop().phase is :mustering(_))
  expect not session.world.staging.is_on and session.world.staging.record == Record(1)
}

test "after a felling before the first run, no staged run sets out until Go is pressed again" {
  set_time_limit(4m)
  var session = staged_session()
  tap_tree(edit session, :fell, waterberry)
  run_until(edit session, now => {
    expect now.world.watched_troop().phase is not :staged(_)
    now.world.time > 215
  })

  session.grant(:go)
  run_to(edit session, 1)
  expect tally(session) == [4] and session.world.watched_troop().destination(0) is none
}

test "felling another tree, planting and watching the same troop stop nothing and clear nothing" {
  set_time_limit(4m)
  var session = staged_session()
  run_to(edit session, 3)
  staging = copy session.world.staging
  tap_tree(edit session, :fell, sourplum)
  expect session.status.told_with(:fell) == :felled(:sourplum)
  tap_at(edit session, :plant, session.world.watched_troop().home + vec2(40, -20))
  expect session.status.told_with(:plant) is some(:planted(_, _))
  tap_at(edit session, :watch, session.world.watched_troop().home)
  expect session.world.staging == staging

  run_to(edit session, 4)
  expect tally(session) == [2, 4] and session.world.staging.record.wins == [0, 3]
}

test "when another troop is watched, the first finishes its run and goes back to its own proposals" {
  set_time_limit(4m)
  var session = staged_session()
  run_to(edit session, 2)
  first = copy session.world.watched
  tap_at(edit session, :watch, session.world.troops[120].home)
  expect session.world.watched == 120 and parties_in(session) == []

  run_until(edit session, now => now.world.troops[first].phase is :traveling)
  expect session.world.troops[first].council.proposals.map(party => party.supporters) == [2, 4]
  run_until(edit session, now => now.world.troops[first].phase is :mustering(_))
  expect not session.world.staging.is_on and session.world.staging.record == Record(0)
}

test "an angle that's changed and put back in a pause still counts as changed" {
  set_time_limit(4m)
  var session = staged_session()
  session.grant(:set_limit(60))
  run_to(edit session, 1)
  session.grant(:set_limit(60))
  run_to(edit session, 2)
  for limit in [65, 60] { session.grant(:set_limit(Limit(limit))) }
  run_to(edit session, 3)
  expect session.world.staging.record.lines.map(line => line.angle) == [none, some(60)]
}

// A debate that the viewer stages in one troop: its line-up, its runs and their record.
import ./choice { Limit }
import ./lineup { Change, LineUp, Refusal }
import ./orchard { Orchard }
import ./record { Line, Record }
import ./troop { Event, Troop }

// What's known so far of the run that's under way. `angle` is none once it has been changed.
pub data Run { angle: Limit?, broke_at: Int? = none }

pub type Progress =
  | stopped
  | finishing_journey
  | waiting(not_yet_hungry: Size)
  | running(run: Size)
  | stopping(run: Size)

// `is_on` is true between Go and Stop. `run` is none for a journey that isn't to be recorded.
pub type Staging {
  pub readonly line_up: LineUp,
  pub readonly record: Record,
  pub readonly is_on: Bool = false,
  pub readonly run: Run? = none,
}
  claim @record.wins.size == @line_up.parties.size
  claim if @is_on or @run is not none or @record.runs > 0 { not @line_up.parties.is_empty() }
  // Any change to the line-up clears the record, leaves out a run that's under way, and can't be
  // made without stopping.
  claim every method {
    @line_up == old @line_up or (@record.runs == 0 and @run is none and not @is_on)
  }
  claim every method except [change, forget, adopt] { @line_up == old @line_up }
  // Nothing else clears the record, and only the troop's own steps add to it.
  claim every method except [step] { @line_up != old @line_up or @record == old @record }
  // Only they begin a run, too, and a run's angle may be lost but is never replaced.
  claim every method except [step] {
    if @run is some(now) {
      old @run is some(was) and (now.angle is none or now.angle == was.angle)
    }
  }

pub fn Staging.new(members: Size) -> Staging {
  Staging { line_up: LineUp(members), record: Record(0) }
}

// The line-up is for this troop, and its trees are standing. A run that's to be recorded is a
// journey that the troop is still on, with just the line-up's trees.
pub spec fn Staging.is_in_step(self, troop: Troop, orchard: Orchard) -> Bool {
  @line_up.members == troop.baboons.size
    and (every party in @line_up.parties { orchard.is_standing(party.tree) })
    and if @run is not none {
      troop.phase is :staged(_) | :traveling and troop.has_trees_of(@line_up)
    }
}

// ## Drawing up

pub fn Staging.change(edit self, change: Change, troop: Troop, orchard: Orchard) -> Refusal? {
  claim if old @is_on { result == :locked }
  claim if result is not none { identical(self, old self) }
  claim if change is :add(tree)
      and orchard.is_standing(tree)
      and troop.can_see(orchard.trees[tree].at) {
    (result is none) == (not old @is_on and (old @line_up).has_room_for(tree))
  }

  claim every party in @line_up.parties {
    (old @line_up).has(party.tree)
      or (orchard.is_standing(party.tree) and troop.can_see(orchard.trees[party.tree].at))
  }

  if @is_on { return :locked }

  var line_up = @line_up
  match change {
    :add(tree) => {
      if not orchard.trees[tree].is_standing { return :felled_tree }
      if not troop.can_see(orchard.trees[tree].at) { return :out_of_sight }
      if line_up.add(tree) is some(refusal) { return refusal }
    }
    :remove(tree) => line_up.remove(tree)
    :put_alpha(tree) => line_up.put_alpha(tree)
  }

  @adopt(line_up)
  none
}

// The tree has been felled.
pub fn Staging.forget(edit self, tree: Size) {
  claim not @line_up.has(tree)
  claim if not old @line_up.has(tree) { identical(self, old self) }

  var line_up = @line_up
  line_up.drop(tree)
  @adopt(line_up)
}

fn Staging.adopt(edit self, take line_up: LineUp) {
  if line_up != @line_up {
    self = Staging { record: Record(line_up.parties.size), line_up }
  }
}

// ## Running

pub fn Staging.go(edit self) -> Refusal? {
  if @line_up.parties.is_empty() { return :no_parties }
  @is_on = true
  none
}

pub fn Staging.stop(edit self) { @is_on = false }

// The troop has been called home. The record is only for finished runs, so this one gets no line.
pub fn Staging.abandon_run(edit self) { @run = none }

// The viewer has set the angle.
pub fn Staging.note_angle(edit self, limit: Limit) {
  if edit @run is some(run) and run.angle != limit { run.angle = none }
}

// Moves the troop on by one step, in which a run may begin or end.
pub fn Staging.step(
  edit self,
  edit troop: Troop,
  edit orchard: Orchard,
  limit: Limit,
  seconds: F32,
  edit events: List<Event>,
) {
  proved require troop.is_up_to_date(orchard) and @is_in_step(troop, orchard)
  claim troop.is_up_to_date(orchard) and @is_in_step(troop, orchard)
  claim orchard.has_same_trees(old orchard)
  claim @line_up == old @line_up and @is_on == old @is_on

  // A run begins only between Go and Stop, and the troop then begins no journey of its own.
  claim before Troop.stage(_, staged) { old @is_on and staged == old @line_up }
  claim if old @run is none and @run is not none { Troop.stage returned true }
  claim before Troop.step(limit: angle, is_held: held) { angle == limit and held == old @is_on }

  // A run stays under way, with its angle, until its journey ends.
  claim match @run {
    some(now) => now.angle == if old @run is some(was) { was.angle } else { some(limit) }
    none => old @run is none or troop.phase is :resting
  }

  claim if Troop.stage returned true { @run is not none }

  // A line is added just when a run's journey ends, with each party's count at that moment.
  claim if old @run is some(run) and troop.phase is :resting {
    @record.runs == old @record.runs + 1
      and @record.lines[0].angle == run.angle
      and @record.lines[0].counts == old troop.council.proposals.map(party => party.supporters)
  } else {
    @record == old @record
  }

  if @is_on and troop.stage(@line_up) { @run = Run { angle: limit } }

  // The step that ends a journey forgets its counts.
  counts = troop.council.proposals.map(party => party.supporters)
  earlier_events = events.size
  troop.step(edit orchard, limit, seconds, edit events, is_held: @is_on)

  var run = @run else return
  for event in events[earlier_events..] {
    if event is :compromise_broke(at) and run.broke_at is none {
      run.broke_at = (at - troop.home).length().round().to_int_clamped()
    }
  }

  if troop.phase is :resting {
    @record.add(Line { angle: run.angle, counts, broke_at: run.broke_at })
    @run = none
  } else {
    @run = run
  }
}

// Whether this line-up is being run, or has been.
pub fn Staging.has_begun(self) -> Bool { @is_on or @run is not none or @record.runs > 0 }

pub fn Staging.progress(self, troop: Troop) -> Progress {
  if @run is not none {
    return if @is_on { :running(@record.runs + 1) } else { :stopping(@record.runs + 1) }
  }

  if not @is_on { return :stopped }
  if troop.phase is :resting {
    :waiting(troop.not_yet_hungry(@line_up))
  } else {
    :finishing_journey
  }
}

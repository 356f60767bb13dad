// The sentences that tell the viewer what's going on.
import ./outcome { Outcome }
import ./record { Line }
import ./report { Mood, Report, StagingReport }
import ./staging { Progress }
import ./tap { Tool }
import ./world { Totals }

// How to use a tool.
pub fn hint(tool: Tool, is_locked: Bool = false) -> Str {
  match tool {
    :plant => "Tap the ground to plant a fruit tree. Drag to roam, and zoom out to see every troop."
    :fell => "Tap a tree to fell it."
    :watch => "Tap a troop to follow how it decides."
    :stage if is_locked => "The debate runs again and again. Try another angle."
    :stage => "Tap a ringed tree to add a supporter for it."
  }
}

pub fn outcome(what_came: Outcome) -> Text {
  match what_came {
    :planted(species, 0) => "No troop can see that {species.name}. Try nearer a rock."
    :planted(species, seen_by) =>
      "{seen_by.with_noun("troop", "troops")} noticed the new {species.name}."
    :no_room => "There's no room for a tree there."
    :felled(species) => "The {species.name} is felled and forgotten."
    :nothing_to_fell => "There's no tree there."
    :nobody_to_watch => "There's no troop there."
    :nothing_to_stage | :refused(:felled_tree) => "There's no tree there. Tap one with a ring."
    :refused(:out_of_sight) => "That tree is out of sight of the troop's rock."
    :refused(:fifth_party) => "There can't be more than four parties."
    :refused(:last_undecided) => "At least one member has to stay undecided."
    :refused(:locked) => "The line-up is locked until you press Stop."
    :refused(:no_parties) => "Go needs a party. Pick Stage, and tap a tree."
  }
}

pub fn mood(troop_is: Mood) -> Text {
  match troop_is {
    :resting => "They're resting at the rock until someone gets hungry."
    :held => "They're resting at the rock, and proposing nothing."
    :knows_no_trees => "They remember no trees. Plant one near their rock."
    :mustering => "The hungry ones walk off, and look back to see who'll come."
    :compromising(degrees) =>
      "The proposals are {degrees}° apart, so the undecided take a middle course."
    :taking_sides => "The angle is too wide. They pick the direction with the most supporters."
    :at_a_loss => "A party has lost its tree, and has to think again."
    :turning_back => "A proposer has attracted nobody, and turns back."
    :decided => "They've made up their minds."
    :feeding => "They've arrived, and are looking for fruit."
    :some_feeding(1) => "One of them is still looking for fruit."
    :some_feeding(count) => "{count} of them are still looking for fruit."
    :going_home => "They're on their way home."
    :some_going_home => "The last of them are on their way home."
    :called => "They've been called home."
  }
}

pub fn progress(staging_is: Progress) -> Text {
  match staging_is {
    :stopped => ""
    :finishing_journey => "Waiting for this journey to end."
    :waiting(0) => "Ready to set out."
    :waiting(count) => "Waiting for {count} more to get hungry."
    :running(run) => "Run {run} is under way."
    :stopping(run) => "Stopping after run {run}."
  }
}

// The angle, each party's final count, and where the first compromise broke.
pub fn cells(line: Line) -> List<Text> {
  angle: Text = if line.angle is some(degrees) { "{degrees}°" } else { "changed" }
  counts = line.counts.map(count => if count == 0 { "turned back" } else { "{count}" })
  fork = if line.broke_at is some(paces) { paces.with_noun("pace", "paces") } else { "none broke" }
  [angle] + counts + [fork]
}

pub fn wins(staging: StagingReport) -> Text {
  tallies = staging.entries.map(entry => "{entry.name.text()} won {entry.wins}").join(", ")
  "Of {staging.runs.with_noun("run", "runs")}, {tallies}."
}

// The dropped parties are counted one by one, since they may not make a direction together.
pub fn side_taken(report: Report) -> Text? {
  side = try report.side
  kept = side.kept.map(pull => report.parties[pull.proposal].name.text()).join(" + ")
  dropped = side.dropped
    .map(pull => "{report.parties[pull.proposal].name.text()} ({pull.supporters})")
    .join(" and ")
  "A follower picked {kept} ({side.kept.sum(pull => Int(pull.supporters))}) over {dropped}."
}

pub fn totals(so_far: Totals) -> Text {
  "{so_far.troops} troops · {so_far.broken_compromises.with_commas()} compromises given up · "
    + "{so_far.turned_back.with_commas()} proposers turned back"
}

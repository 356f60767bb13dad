// What came of the things that the viewer tried, and how long the status line tells of each.
import ./lineup { Refusal }
import ./orchard { Species }
import ./tap { Tool }

pub type Outcome =
  | planted(species: Species, seen_by: Size)
  | no_room
  | felled(Species)
  | nothing_to_fell
  | nothing_to_stage
  | nobody_to_watch
  | refused(Refusal)  // By the rules of a line-up.

// What Plant or Fell last did is told whenever that tool is in hand. Any other outcome is told with
// every tool, but only until the next thing that's noted.
pub type Status { lasting: Outcome? = none, passing: Outcome? = none }

table tool_that_keeps(outcome: Outcome?) -> Tool? {
  some(:planted(_, _) | :no_room)     => :plant
  some(:felled(_) | :nothing_to_fell) => :fell
  else                                => none
}

pub fn Status.new() -> Status { Status {} }

// With no outcome, the viewer has done something that needs no words.
pub fn Status.note(edit self, outcome: Outcome?) {
  if tool_that_keeps(outcome) is none {
    @passing = outcome
  } else {
    (@lasting, @passing) = (outcome, none)
  }
}

pub fn Status.told_with(self, tool: Tool) -> Outcome? {
  if @passing is none and tool_that_keeps(@lasting) == tool { @lasting } else { @passing }
}

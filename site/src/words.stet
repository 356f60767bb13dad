// The sentences that tell the viewer what's going on.
import ./session { Tool }
import ./world { Outcome }

// What came of the last use of this tool, or else how to use it.
pub fn status(tool: Tool, outcome: Outcome?) -> Text {
  match (tool, outcome) {
    (:plant, some(:planted(species, 0))) =>
      "No troop can see that {species.name}. Try nearer a rock."
    (:plant, some(:planted(species, seen_by))) =>
      "{seen_by.with_noun("troop", "troops")} noticed the new {species.name}."
    (:plant, some(:no_room)) => "There's no room for a tree there."
    (:plant, _) =>
      "Tap the ground to plant a fruit tree. Drag to roam, and zoom out to see every troop."
    (:fell, some(:felled(species))) => "The {species.name} is felled and forgotten."
    (:fell, some(:no_tree)) => "There's no tree there."
    (:fell, _) => "Tap a tree to fell it."
  }
}

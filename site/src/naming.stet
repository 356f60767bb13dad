// What the card calls a tree. Two of one fruit are told apart by letters.
import ./orchard { Orchard, Species }
import ./troop { Troop }

// The letter A is 0.
pub data TreeName { species: Species, letter: Size? = none }

// `listed` has the trees on the card. Letters go in order of planting, among all of that fruit that
// the troop has ever had in sight, so a tree keeps its letter as other parties come and go.
pub fn name_of(tree: Size, listed: [Size], troop: Troop, orchard: Orchard) -> TreeName {
  species = orchard.trees[tree].species
  if listed.all(other => other == tree or orchard.trees[other].species != species) {
    return TreeName { species }
  }

  var letter: Size = 0
  for earlier in 0..tree {
    other = orchard.trees[earlier]
    if other.species == species and (troop.can_see(other.at) or listed.has(earlier)) { letter += 1 }
  }

  TreeName { species, letter }
}

// After Z comes A2.
pub fn letter_text(letter: Size) -> Text {
  initial = Char(u8('A' + letter % 26))
  if letter < 26 { "{initial}" } else { "{initial}{letter / 26 + 1}" }
}

pub fn TreeName.text(self) -> Text {
  if @letter is some(letter) { "{@species.name} {letter_text(letter)}" } else { @species.name }
}

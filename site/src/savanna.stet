// Where the troops live, and the groves that they know at the start.
import shading { Vec2, direction, noise, vec2 }
import ./dice { Dice }
import ./orchard { Orchard }
import ./troop { Troop }

const columns = 18
const rows = 12
const range = vec2(150, 132)  // The ground that each troop has to itself.

pub const size = vec2(range.x * (columns + 0.5), range.y * rows)

pub fn settle(edit orchard: Orchard, seed: Int) -> List<Troop> {
  var dice = Dice(seed), troops = List<Troop>()
  for row in 0..rows {
    for column in 0..columns {
      cell = vec2(F32(column) + F32(row % 2) * 0.5, F32(row))
      middle = (cell + vec2(dice.between(0.42, 0.58), dice.between(0.42, 0.58))) * range

      // Neighbors face much the same way, so their forks lean together like grass in a wind.
      facing = (noise(middle * 0.0016) - 0.5) * 5 - 1.2
      var troop =
        Troop(middle - direction(facing) * 62, 12 + dice.below(7), seed * 1000 + troops.size)
      plant_grove(edit troop, facing, edit orchard, edit dice)
      troops.push(troop)
    }
  }

  troops
}

// From the rock, a grove spans less than a right angle, so most journeys begin in compromise.
fn plant_grove(edit troop: Troop, facing: F32, edit orchard: Orchard, edit dice: Dice) {
  count = [2, 2, 3, 3, 3, 4][dice.below(6)]
  spread = 0.3 + F32(count) * dice.between(0.18, 0.26)
  grove = List.filled_by(count, place => {
    turn = (F32(place) / F32(count - 1) - 0.5) * spread + dice.between(-0.05, 0.05)
    orchard.plant(troop.home + direction(facing + turn) * dice.between(92, 112))
  })

  // Each baboon learns the trees in a different order, so they have different favorites.
  for member, edit baboon in troop.baboons {
    for place in 0..count { baboon.learn(grove[(member + place) % count]) }
  }
}

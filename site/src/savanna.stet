// Where the troops live, and the groves that they know at the start.
import shading { Vec2, direction, noise, vec2 }
import ./dice { Dice }
import ./orchard { Orchard }
import ./troop { Troop }

pub const size = vec2(3000, 1900)

// Turning by this much each time spreads things as evenly as the seeds of a sunflower.
const golden_angle: F32 = 2.39996

// The troops' ranges lie on a sunflower's spiral, which is trimmed to an oval.
pub fn settle(edit orchard: Orchard, seed: Int) -> List<Troop> {
  claim every troop in result { troop.is_up_to_date(orchard) }

  var dice = Dice(seed), troops = List<Troop>()
  for place in 0..400 {
    angle = F32(place) * golden_angle
    offset = direction(angle) * (F32(place) + 0.6).sqrt() * 72
    if (offset / (size / 2 - 90)).length() > 1 { continue }

    // They all face roughly outward, so that from far off their forks make one great seed head.
    facing = angle + noise(offset * 0.002) * 1.1
    home = size / 2 + offset - direction(facing) * 58
    var troop = Troop(home, 13 + dice.below(6), seed * 1000 + place)
    plant_grove(edit troop, facing, edit orchard, edit dice)
    troops.push(troop)
  }

  troops
}

// From the rock, a grove spans less than a right angle, so most journeys begin in compromise.
fn plant_grove(edit troop: Troop, facing: F32, edit orchard: Orchard, edit dice: Dice) {
  proved require troop.is_up_to_date(orchard)
  claim troop.is_up_to_date(orchard)
  claim every tree: Size {
    if old orchard.is_standing(tree) { orchard.is_standing(tree) }
  }

  count = [2, 2, 3, 3, 3, 4][dice.below(6)]
  spread = 0.3 + F32(count) * dice.between(0.18, 0.26)
  var grove = List<Size>()
  for place in 0..count {
    turn = (F32(place) / F32(count - 1) - 0.5) * spread + dice.between(-0.05, 0.05)
    grove.push(orchard.plant(troop.home + direction(facing + turn) * dice.between(92, 112)))
  }

  // Each baboon learns the trees in a different order, so they have different favorites.
  prove every tree in grove { orchard.is_standing(tree) }
  for member in 0..troop.baboons.size {
    invariant troop.is_up_to_date(orchard)

    for place in 0..count { troop.teach(member, grove[(member + place) % count]) }
  }
}

// The colors that mean something. Gold is compromise, and a party has the color of its fruit.
import shading { Rgb, srgb }
import ../orchard { Orchard, Species }
import ../troop { Troop }

pub const compromise = srgb(0xffc163)
pub const parting = srgb(0xfff6e6)
pub const turning_back = srgb(0xcccccc)

const fruits = [srgb(0xb98aff), srgb(0x55b4ff), srgb(0xff6488), srgb(0x4fe6b4)]

pub fn fruit_of(species: Species) -> Rgb { fruits[Int(species)] }

// The color of what a member stands for, or none if it isn't on its way anywhere.
pub fn cause_of(troop: Troop, member: Size, orchard: Orchard) -> Rgb? {
  match troop.baboons[member].activity {
    :resting | :at_a_loss | :going_home => none
    :compromising => compromise
    :turning_back => turning_back
    :leading | :hoping | :marching | :feeding =>
      fruit_of(orchard.trees[try troop.destination(member)].species)
  }
}

// What everyone may know about the ore. Which sack holds what is a secret of cargo.stet.

pub const sack_liters = 5

// How much gold a sack holds. The rest is pyrite.
pub type Liters = Int where 0 <= it <= sack_liters

// These follow from the minerals' real densities.
pub table kilos_of(gold: Liters) -> Int {
  0 => 25
  1 => 39
  2 => 53
  3 => 68
  4 => 82
  5 => 96
}

// What the depot's crew carries in from the pad, when there's only room for so much gold.
import ./ore { Liters }

// The gold that's taken from each sack, which is all of it or none. That comes to the most that
// fits, and a tie goes to the earlier sacks.
pub fn richest_share(sacks: [Liters], room: Int) -> List<Liters> {
  proved require room >= 0
  claim is_share_of(result, sacks) and result.sum() <= room
  claim every other: List<Liters> {
    if is_share_of(other, sacks) and other.sum() <= room { other.sum() <= result.sum() }
  }

  // No sack is left that would have fitted.
  claim every sack, gold in sacks { result[sack] == gold or result.sum() + gold > room }

  if sacks.sum() <= room { return sacks }
  (first, rest) = (sacks[0], sacks[1..])
  prove every other: List<Liters> {
    if is_share_of(other, sacks) {
      is_share_of(other[1..], rest) and other.sum() == other[0] + other[1..].sum()
    }
  }

  left = [Liters(0)] + richest_share(rest, room)
  if first > room { return left }

  taken = [first] + richest_share(rest, room - first)
  if taken.sum() >= left.sum() { taken } else { left }
}

pub spec fn is_share_of(share: [Liters], sacks: [Liters]) -> Bool {
  share.size == sacks.size and every sack, gold in share { gold == 0 or gold == sacks[sack] }
}

test richest_share {
  [], 0        => []
  [4, 0, 3], 7 => [4, 0, 3]
  [4, 3, 2], 5 => [0, 3, 2]
  [3, 5, 3], 4 => [3, 0, 0]
  [2, 1], 0    => [0, 0]
}

// A record of the canyons as they were first published. People have links to them, and scores for
// them in their logbooks. So if one of these fails, mend the code and leave the record as it is.
import crc { crc32 }
import ./canyon { Canyon }
import ./cargo { gold_in_sacks }
import ./ore { all_gold }
import ./survey { Seed, canyon_name, max_seed }

// For each sack in order, g for gold or p for pyrite.
fn sacks_of(seed: Seed) -> Text {
  gold_in_sacks(seed, :pure).map(gold => if gold == all_gold { "g" } else { "p" }).join("")
}

test sacks_of {
  1       => "pg"
  2       => "pggp"
  3       => "ggppp"
  4       => "pgpgpgp"
  5       => "ppgpggppg"
  6       => "ppppgpggg"
  7       => "gpppgggpp"
  4242    => "gpppgpggp"
  999_999 => "ppgppggpg"
}

// The record was made with 0 for gold and 1 for pyrite.
test "every canyon has the sacks that it has always had" {
  set_time_limit(120s)
  var sum = u32(0)
  for seed in 1..=max_seed {
    sum = crc32(
      sum,
      gold_in_sacks(seed, :pure).map(gold => u8(if gold == all_gold { 0 } else { 1 })),
    )
  }

  expect sum == 1_790_463_681
}

// The liters in each sack, in order.
fn mixed_sacks_of(seed: Seed) -> Text { gold_in_sacks(seed, :mixed).map(gold => "{gold}").join("") }

test mixed_sacks_of {
  5       => "353024451"
  6       => "541210302"
  7       => "430101020"
  4242    => "014052321"
  999_999 => "522013410"
}

test "every mixed canyon has the sacks that it has always had" {
  set_time_limit(120s)
  var sum = u32(0)
  for seed in 5..=max_seed {
    sum = crc32(sum, gold_in_sacks(seed, :mixed).map(gold => u8(gold)))
  }

  expect sum == 4_261_073_856
}

// This goes by whole centimeters, since the last digit of a sine may vary between machines.
fn checksum_of_rock(seeds: [Seed]) -> u32 {
  var sum = u32(0)
  for seed in seeds {
    canyon = Canyon(seed)
    pads = (canyon.digs + [canyon.depot]).flat_map(pad => [pad.x, pad.y])
    tunnels = canyon.tunnels.flat_map(tunnel => [tunnel.from, tunnel.to])
    lengths = canyon.floor + canyon.roof + pads + tunnels + canyon.sack_spots
    centimeters = lengths.map(meters => "{(meters * 100.0).round().to_int_clamped()}")
    sum = crc32(sum, "{canyon_name(seed)}: {centimeters.join(" ")}")
  }

  sum
}

test "the first, the last and a spread of canyons have the names and rock that they've always had" {
  set_time_limit(120s)
  expect checksum_of_rock([1, 2, 3, 4]) == 2_188_875_115
  expect checksum_of_rock(List.filled_by(5000, i => 5 + i)) == 1_026_341_490
  expect checksum_of_rock(List.filled_by(10_000, i => max_seed - 97 * i)) == 2_358_684_647
}

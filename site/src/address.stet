// The canyon and the ore in the page's address, so that a link gives a friend the same canyon.
import router
import ./rules/ore { Ore }
import ./rules/survey { Seed }

pub fn linked_seed() -> Seed? { Seed.of(try router.query("canyon")?.to_int()) }

pub fn linked_ore() -> Ore {
  if linked_seed() is not none and router.query("ore") == "mixed" { :mixed } else { :pure }
}

pub fn link_to(seed: Seed, ore: Ore) {
  match ore {
    :pure => router.replace("?canyon={seed}")
    :mixed => router.replace("?canyon={seed}&ore=mixed")
  }
}

// The trip that's being played, and the player's marks on its sacks. Only this file can change
// them, and package.stet says who may ask it to: screens.stet, clock.stet and moves.stet.
import ./address
import ./rules/cargo { Hook }
import ./rules/craft { Controls }
import ./rules/ore { GoldLiters }
import ./rules/trip { Trip }
import ./saved

pub var trip = Trip(address.linked_seed() else saved.logbook.next_canyon(), address.linked_ore())

// The gold that the player has chalked on each sack. It's only a note, and changes nothing.
pub var hunches = Map<Int, GoldLiters>()

pub fn set_trip(take new_trip: Trip, take new_hunches: Map<Int, GoldLiters>) {
  @trip = new_trip
  @hunches = new_hunches
}

pub fn step(controls: Controls) { @trip.step(controls) }
pub fn tow() { @trip.tow() }
pub fn hang(sack: Int, hook: Hook) { @trip.hang(sack, hook) }
pub fn swap(a: Hook, b: Hook) { @trip.swap(a, b) }
pub fn drop(hook: Hook) { @trip.drop(hook) }

pub fn set_hunch(sack: Int, gold: GoldLiters?) {
  match gold {
    some(guess) => @hunches[sack] = guess
    none => _ = @hunches.swap_remove(sack)
  }
}

// The trip that's being played, and the player's marks on its sacks. Only this file can change
// them, and package.stet says who may ask it to: screens.stet, clock.stet and moves.stet.
import ./address
import ./rules/cargo { Hook }
import ./rules/craft { Controls }
import ./rules/kept { Marks }
import ./rules/ore { GoldLiters }
import ./rules/trip { Trip }
import ./saved

pub var trip = Trip(address.linked_seed() else saved.logbook.next_canyon(), address.linked_ore())

pub var marks: Marks = Map()

pub fn set_trip(take new_trip: Trip, take new_marks: Marks) {
  @trip = new_trip
  @marks = new_marks
}

pub fn step(controls: Controls) { @trip.step(controls) }
pub fn tow() { @trip.tow() }
pub fn hang(sack: Int, hook: Hook) { @trip.hang(sack, hook) }
pub fn swap(a: Hook, b: Hook) { @trip.swap(a, b) }
pub fn drop(hook: Hook) { @trip.drop(hook) }

pub fn set_mark(sack: Int, gold: GoldLiters?) {
  match gold {
    some(guess) => @marks[sack] = guess
    none => _ = @marks.swap_remove(sack)
  }
}

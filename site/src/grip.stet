// There's one clock, so one pointer holds it at a time, whichever mosaic or slider that's on.
import ./rig { Routine }
import ./show { Snapshot }

// The browser cancels a touch that turns out to be a scroll, and scrolling shouldn't change
// anything. So a grip keeps the show as it found it.
data Grip { pointer: Int, found: Snapshot }

var grip: Grip? = none
pub live is_held = @grip is not none

pub fn is_held_by(pointer: Int) -> Bool { @grip?.pointer == pointer }

// Returns false if another pointer already holds the clock.
pub fn take_hold(pointer: Int) -> Bool {
  if @is_held and not is_held_by(pointer) { return false }

  @grip = Grip { pointer, found: show.snapshot() }
  true
}

// Returns false if this pointer wasn't holding the clock.
pub fn let_go(pointer: Int) -> Bool {
  if not is_held_by(pointer) { return false }

  @grip = none
  true
}

// Lets go, and undoes what the pointer did.
pub fn cancel(pointer: Int) {
  if @grip is some(held) and held.pointer == pointer {
    show.restore(held.found)
    @grip = none
  }
}

// A button or Back can change the routine under a resting finger, and a cancel mustn't undo that.
pub fn keep_on_cancel(routine: Routine) {
  if edit @grip is some(held) { held.found.routine = routine }
}

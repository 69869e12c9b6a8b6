// The one routine and the one clock that all three mosaics are drawn from.
import router
import ./address { read_routine, write_routine }
import ./ghosts { Ghosts, ghosts_of }
import ./motion { instant_at, moment_they_pass, slow_motion_rate }
import ./performance { Performance }
import ./rig { Routine, usual_routine }
import ./space { instants_per_second }

pub var routine: Routine = routine_in_address()
pub var time = moment_they_pass(Performance(routine_in_address()))
pub var is_playing = false
pub var is_slow_in_the_air = true
pub var is_close_up = false
pub var wants_ghosts = address_has_ghosts()

data Grip { pointer: Int, time_before: F64, was_playing: Bool }

// There's one clock, so one pointer holds it at a time, whichever mosaic or slider that's on.
var grip: Grip? = none
pub live holder: Int? = @grip?.pointer

// The slider whose run of keys is still going on, and is the latest step in the browser's history.
var slider_in_a_run: Text? = none

pub live performance = Performance(@routine)
pub live shared_instants = @performance.shared_instants()
pub live pass = @performance.closest_pass()
pub live instant = instant_at(@performance, @time)
pub live scene = @performance.scenes[@instant]
live end = F64(@performance.last_instant())

// The routine's ghosts while the switch is on, and the same once they have set off.
pub live ghosts: Ghosts? = if @wants_ghosts { ghosts_of(@performance) } else { none }

pub live ghosts_abroad: Ghosts? = if @instant >= @performance.second_release() {
  @ghosts
} else {
  none
}

// A new routine may be shorter than the last, and mustn't leave the clock beyond its end.
tested claim 0.0 <= @time <= @end

pub fn pause() { @is_playing = false }

pub fn play() {
  if @time >= @end { @time = 0.0 }
  @is_playing = true
}

pub fn play_from_the_top() {
  @time = 0.0
  play()
}

pub fn seek(to: F64) {
  pause()
  @time = to.clamp(0.0, @end)
}

pub fn set_close_up(is_on: Bool) { @is_close_up = is_on }
pub fn set_ghosts(is_on: Bool) { @wants_ghosts = is_on }
pub fn set_slow_motion(is_on: Bool) { @is_slow_in_the_air = is_on }

// Changes the routine, as a step that the browser's Back undoes.
pub fn rehearse(changed: Routine) {
  stage(changed)
  record_step()
}

// Changes the routine from a slider. A drag becomes a step when it's let go. A run of keys becomes
// one at its first key, and the others bring that up to date.
pub fn slide(changed: Routine, slider: Str) {
  stage(changed)
  if @grip is not none { return }

  if @slider_in_a_run == slider {
    router.replace(address_for(changed))
  } else {
    record_step(run_on: slider)
  }
}

pub fn end_the_run() { @slider_in_a_run = none }

fn record_step(run_on: Text? = none) {
  if @routine == routine_in_address() { return }

  router.step(address_for(@routine))
  @slider_in_a_run = run_on
}

// Returns false if another pointer already holds the clock.
pub fn take_hold(pointer: Int) -> Bool {
  if @holder is some(other) and other != pointer { return false }

  @grip = Grip { pointer, time_before: @time, was_playing: @is_playing }
  true
}

pub fn let_go(pointer: Int) {
  if @holder != pointer { return }

  @grip = none
  record_step()
}

// The browser cancels a touch that turns out to be a scroll, and scrolling shouldn't change
// anything. The address still has the routine that the touch found.
pub fn put_back(pointer: Int) {
  if @grip is some(held) and held.pointer == pointer {
    @routine = routine_in_address()

    // If it's still playing, the touch never moved it.
    seek(if @is_playing { @time } else { held.time_before })
    if held.was_playing { play() }
    @grip = none
  }
}

// Shows the moment they pass, which is what a change is for.
fn stage(changed: Routine) {
  @routine = changed
  seek(moment_they_pass(@performance))
}

task run_the_clock {
  run while @is_playing

  var last_frame = await Window.next_frame()
  while @time < @end {
    now = await Window.next_frame()

    // A hidden tab gets no frames, and shouldn't skip ahead when it comes back.
    seconds = min(now - last_frame, 100.0) / 1000.0
    last_frame = now
    rate = if @is_slow_in_the_air { slow_motion_rate(@shared_instants, @time) } else { 1.0 }
    @time = min(@time + seconds * F64(instants_per_second) * rate, @end)
  }

  pause()
}

fn routine_in_address() -> Routine {
  read_routine(router.query("routine") else "") else usual_routine
}

fn address_has_ghosts() -> Bool { router.query("ghosts") == "on" }

fn address_for(shown: Routine) -> Href {
  written = write_routine(shown)
  if @wants_ghosts { "?routine={written}&ghosts=on" } else { "?routine={written}" }
}

task follow_back_and_forward {
  restart on routine_in_address()

  if routine_in_address() != @routine { stage(routine_in_address()) }
}

// Even if the routine stays the same, the next key mustn't overwrite the step that they arrive at.
task end_a_run_at_back_or_forward {
  loop {
    await Window.wait_for(["popstate"])
    end_the_run()
  }
}

// The routine follows the address, but the address follows the switch. So flipping it is no step
// for Back to undo, and an older address that Back returns to is brought up to date.
task keep_the_switch_in_the_address {
  restart on @wants_ghosts, address_has_ghosts()

  if address_has_ghosts() != @wants_ghosts { router.replace(address_for(routine_in_address())) }
}

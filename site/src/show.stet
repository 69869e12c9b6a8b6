// The one routine and the one clock that all three mosaics are drawn from.
import ./address_bar
import ./ghosts { Ghosts, ghosts_of }
import ./motion { instant_at, moment_they_pass, slow_motion_rate }
import ./performance { Performance }
import ./rig { Routine }
import ./space { instants_per_second }

pub var routine: Routine = address_bar.routine()
pub var time = moment_they_pass(Performance(address_bar.routine()))
pub var is_playing = false
pub var is_slow_in_the_air = true
pub var is_close_up = false
pub var wants_ghosts = address_bar.has_ghosts()

pub live performance = Performance(@routine)
pub live shared_instants = @performance.shared_instants()
pub live pass = @performance.closest_pass()
pub live instant = instant_at(@performance, @time)
pub live scene = @performance.scenes[@instant]
live end = F64(@performance.last_instant())

// The routine's ghosts while the switch is on, and the same once they have set off.
pub live ghosts: Ghosts? = if @wants_ghosts { ghosts_of(@performance) } else { none }

pub live ghosts_abroad: Ghosts? = if @instant >= @performance.second_release() {
  @ghosts
} else {
  none
}

// A new routine may be shorter than the last, and mustn't leave the clock beyond its end.
tested claim 0.0 <= @time <= @end

pub fn pause() { @is_playing = false }

pub fn play() {
  if @time >= @end { @time = 0.0 }
  @is_playing = true
}

pub fn play_from_the_top() {
  @time = 0.0
  play()
}

pub fn seek(to: F64) {
  pause()
  @time = to.clamp(0.0, @end)
}

pub fn set_close_up(is_on: Bool) { @is_close_up = is_on }
pub fn set_ghosts(is_on: Bool) { @wants_ghosts = is_on }
pub fn set_slow_motion(is_on: Bool) { @is_slow_in_the_air = is_on }

// Shows the moment they pass, which is what a change is for. Controls change the routine
// through history.stet, so that Back can undo it.
pub fn stage(changed: Routine) {
  @routine = changed
  seek(moment_they_pass(@performance))
}

// All that a drag can change.
pub data Snapshot { routine: Routine, time: F64, is_playing: Bool }

pub fn snapshot() -> Snapshot {
  Snapshot { routine: @routine, time: @time, is_playing: @is_playing }
}

pub fn restore(earlier: Snapshot) {
  @routine = earlier.routine

  // If it's still playing, the drag never moved the clock.
  seek(if @is_playing { @time } else { earlier.time })
  if earlier.is_playing { play() }
}

task run_the_clock {
  run while @is_playing

  var last_frame = await Window.next_frame()
  while @time < @end {
    now = await Window.next_frame()

    // A hidden tab gets no frames, and shouldn't skip ahead when it comes back.
    seconds = min(now - last_frame, 100.0) / 1000.0
    last_frame = now
    rate = if @is_slow_in_the_air { slow_motion_rate(@shared_instants, @time) } else { 1.0 }
    @time = min(@time + seconds * F64(instants_per_second) * rate, @end)
  }

  pause()
}

// The one routine and the one clock that all three mosaics are drawn from.
import ./motion { instant_at }
import ./performance { Performance }
import ./rig { Routine, usual_routine }

pub var routine: Routine = usual_routine
pub var time = 0.0

pub live performance = Performance(@routine)
pub live shared_instants = @performance.shared_instants()
pub live pass = @performance.closest_pass()
pub live instant = instant_at(@performance, @time)
pub live scene = @performance.scenes[@instant]

pub fn seek(to: F64) { @time = to.clamp(0.0, F64(@performance.last_instant())) }

// Changes the routine, and shows the moment they pass, since that's what a change is meant to
// alter.
pub fn rehearse(changed: Routine) {
  @routine = changed
  @time = match @pass {
    some(closest) => closest.time()
    none => F64(@performance.second_release())
  }
}

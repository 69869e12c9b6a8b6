// How a routine is written in the page's address, so that it can be kept or sent to someone.
import ./rig { Height, Release, Routine, routine_of }

pub fn write_routine(routine: Routine) -> Text {
  claim read_routine(result) == routine

  "{routine.galla.height}-{routine.galla.release}-{routine.teo.height}-{routine.teo.release}"
}

pub fn read_routine(text: Str) -> Routine? {
  [a, b, c, d] = text.split('-').list() else return none
  routine_of(try read_part(a, b), try read_part(c, d))
}

fn read_part(height: Str, release: Str) -> (Height, Release)? {
  (try Height.of(try height.to_int()), try Release.of(try release.to_int()))
}

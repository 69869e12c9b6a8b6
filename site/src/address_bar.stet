// What the browser's address holds: the routine, and the Ghosts switch.
import router
import ./address { read_routine, write_routine }
import ./rig { Routine, usual_routine }

pub fn routine() -> Routine {
  read_routine(router.query("routine") else "") else usual_routine
}

pub fn has_ghosts() -> Bool { router.query("ghosts") == "on" }

pub fn link_to(shown: Routine, with_ghosts: Bool) -> Href {
  written = write_routine(shown)
  if with_ghosts { "?routine={written}&ghosts=on" } else { "?routine={written}" }
}

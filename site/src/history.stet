// Every change to the routine goes through here, to become a step that the browser's Back undoes.
// One step is one of these, and is left out if it changes nothing:
// - a press of a button
// - a drag or a tap on a slider, which is recorded when it's let go
// - a run of keys on one slider, which is recorded at its first key and kept up to date by the rest
import router
import ./address_bar { link_to }
import ./grip
import ./rig { Routine }
import ./show

// The slider whose run of keys is still going on, and is the latest step.
var slider_in_a_run: Text? = none

pub fn change_by_button(changed: Routine) {
  show.stage(changed)
  record_step()
}

pub fn change_by_slider(changed: Routine, slider: Str) {
  show.stage(changed)

  // It's part of a drag, which `end_drag` records.
  if grip.is_held { return }

  if @slider_in_a_run == slider {
    router.replace(link_to(changed, show.wants_ghosts))
  } else {
    record_step(run_on: slider)
  }
}

pub fn end_drag(pointer: Int) {
  if grip.let_go(pointer) { record_step() }
}

pub fn end_run_of_keys() { @slider_in_a_run = none }

fn record_step(run_on: Text? = none) {
  if show.routine == address_bar.routine() { return }

  router.step(link_to(show.routine, show.wants_ghosts))
  @slider_in_a_run = run_on
}

// The address has the routine of whichever step the browser is on.
task follow_the_address {
  restart on address_bar.routine()

  grip.keep_on_cancel(address_bar.routine())
  if address_bar.routine() != show.routine { show.stage(address_bar.routine()) }
}

// Even if the routine stays the same, the next key mustn't overwrite the step that they arrive at.
task end_run_of_keys_at_back_or_forward {
  loop {
    await Window.wait_for(["popstate"])
    end_run_of_keys()
  }
}

// The routine follows the address, but the address follows the switch. So flipping it is no step
// for Back to undo, and an older address that Back returns to is brought up to date.
task keep_the_switch_in_the_address {
  restart on show.wants_ghosts, address_bar.has_ghosts()

  if address_bar.has_ghosts() != show.wants_ghosts {
    router.replace(link_to(address_bar.routine(), show.wants_ghosts))
  }
}

import ./motion { flyer_at }
import ./rig { Flyer }
import ./show

// Everything that moves, where the clock has it.
pub view Troupe() {
  for flyer in Flyer.all {
    at = flyer_at(show.performance, flyer, show.time)
    <circle class="flyer {flyer.name}" transform="translate({at.x} {at.y})" r="30" fill="white"/>
  }
}

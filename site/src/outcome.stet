import ./rig { Flyer }
import ./show
import ./words { hands }

// How the routine turns out, wherever the clock is.
pub view Outcome() {
  <dl id="outcome">
    <div>
      <dt>"Their hands"</dt>
      <dd class.brush={show.pass?.is_brush() == true}>{hands(show.pass)}</dd>
    </div>
    for flyer in Flyer.all {
      catches = show.performance.catches(flyer)
      <div class={flyer.name}>
        <dt>{flyer.title}</dt>
        <dd class.miss={not catches}>
          if catches { "catches" } else { "misses" }
        </dd>
      </div>
    }
  </dl>
}

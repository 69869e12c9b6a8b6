import ./miss { nearest_miss }
import ./rig { Flyer }
import ./show
import ./words { hands, misses_by }

// How the routine turns out, wherever the clock is.
pub view Outcome() {
  <dl id="outcome">
    <div>
      <dt>"Their hands"</dt>
      <dd class.brush={show.pass?.is_brush() == true}>{hands(show.pass)}</dd>
    </div>
    for flyer in Flyer.all { <Verdict flyer={flyer}/> }
  </dl>
}

view Verdict(flyer: Flyer) {
  live miss = nearest_miss(show.performance, flyer)

  <div class={flyer.name}>
    <dt>{flyer.title}</dt>
    if show.performance.catches(flyer) {
      <dd>"catches"</dd>
    } else if @miss is some(miss) {
      <dd>
        <button
          class="link"
          title="Show when {flyer.title} came nearest"
          on.click={show.seek(F64(miss.instant))}
        >
          {misses_by(miss)}
        </button>
      </dd>
    } else {
      <dd class="miss">"misses"</dd>
    }
  </div>
}

import ./dials { Catchers, Dial }
import ./history
import ./range { Range }
import ./rig { Flyer }
import ./show
import ./words { setting }

pub view Sliders() {
  <div class="sliders">
    for flyer in Flyer.all {
      for dial in Dial.all { <Slider flyer={flyer} dial={dial}/> }
    }
    <p class="muted">
      "The marks show who would reach the far bar: "
      <b class="galla">"Galla"</b>", "
      <b class="teo">"Teo"</b>
      " or "
      <b class="both">"both"</b>"."
    </p>
  </div>
}

view Slider(flyer: Flyer, dial: Dial) {
  live reading = dial.reading(show.routine, flyer)
  live name = "{flyer.title} {dial.verb}"
  var forecast: List<Catchers> = []

  // A forecast plays out dozens of performances, so it waits for a slider to come to rest.
  task update_forecast {
    restart on show.routine

    await sleep(80ms)
    @forecast = dial.forecast(show.routine, flyer)
  }

  <label id="slider-{flyer.name}-{dial.name}" class={flyer.name}>
    <span><b>{flyer.title}</b>" {dial.verb}"</span>
    <span class="number">{setting(dial, @reading)}</span>
    <Range
      class="dial"
      aria-label={@name}
      aria-valuetext={setting(dial, @reading)}
      min={dial.low}
      max={dial.high}
      reading={@reading}
      on.slide={history.change_by_slider(dial.turned(show.routine, flyer, value), @name)}
      on.blur={history.end_run_of_keys()}
    />
    <span class="marks" aria-hidden="true">
      for notch, catchers in @forecast key notch { <i class={catchers.name}></i> }
    </span>
  </label>
}

import ./dials { Dial }
import ./rig { Flyer }
import ./show
import ./words { setting }

pub view Sliders() {
  <div class="sliders">
    for flyer in Flyer.all {
      for dial in Dial.all { <Slider flyer={flyer} dial={dial}/> }
    }
  </div>
}

view Slider(flyer: Flyer, dial: Dial) {
  live reading = dial.reading(show.routine, flyer)

  <label id="slider-{flyer.name}-{dial.name}" class={flyer.name}>
    <span><b>{flyer.title}</b>" {dial.verb}"</span>
    <span class="number">{setting(dial, @reading)}</span>
    <input
      type="range"
      aria-label="{flyer.title} {dial.verb}"
      aria-valuetext={setting(dial, @reading)}
      min={dial.low}
      max={dial.high}
      value={@reading}
      on.input={show.rehearse(dial.turned(show.routine, flyer, value))}
    />
  </label>
}

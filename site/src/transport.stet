import icons { Icon }
import ./range { Range }
import ./show
import ./words { seconds }

pub view Transport() {
  <div class="transport">
    <button id="play" on.click={if show.is_playing { show.pause() } else { show.play() }}>
      if show.is_playing {
        <Icon name={icons.pause}/>"Pause"
      } else {
        <Icon name={icons.play}/>"Play"
      }
    </button>
    <button on.click={show.play_from_the_top()}>
      <Icon name={icons.rotate_ccw}/>"From the top"
    </button>
    <Range
      class="time"
      aria-label="Time"
      aria-valuetext={seconds(show.instant)}
      min="0"
      max={show.performance.last_instant()}
      reading={show.instant}
      on.slide={show.seek(F64(value))}
    />
    <span id="clock" class="number">{seconds(show.instant)}</span>
    <Switch
      label="Slow in the air"
      is_on={show.is_slow_in_the_air}
      on.flip={show.set_slow_motion(value)}
    />
    <span class="together">
      <Switch label="Close up" is_on={show.is_close_up} on.flip={show.set_close_up(value)}/>
      <Switch label="Ghosts" is_on={show.wants_ghosts} on.flip={show.set_ghosts(value)}/>
    </span>
  </div>
}

view Switch(label: Str, is_on: Bool, on.flip: Bool) {
  <label>
    <input type="checkbox" role="switch" checked={is_on} on.change={on.flip(checked)}/>{label}
  </label>
}

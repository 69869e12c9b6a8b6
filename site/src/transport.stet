import ./show
import ./words { seconds }

pub view Transport() {
  <div class="transport">
    <input
      type="range"
      aria-label="Time"
      aria-valuetext={seconds(show.instant)}
      min="0"
      max={show.performance.last_instant()}
      value={show.instant}
      on.input={show.seek(F64(value))}
    />
    <span id="clock" class="number">{seconds(show.instant)}</span>
  </div>
}

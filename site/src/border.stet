// The third mosaic, which has one tile for each instant that both are in flight.
import ./placard
import ./point { Frame }
import ./scrubber { Scrubber }
import ./show
import ./timeline { Timeline, border_width, tile_width }
import ./trail { shade }
import ./words { seconds }

const frame = Frame { left: 0.0, top: -15.0, width: border_width, height: 30.0 }

pub view BorderMosaic() {
  live timeline = Timeline(show.performance)
  live count = show.shared_instants.size

  <figure id="border" class="mosaic">
    <figcaption>
      "In the air together: "<b>{@count.with_noun("tile", "tiles")}</b>", {seconds(@count)}"
    </figcaption>
    <Scrubber
      frame={frame}
      label="One tile for each instant that both are in flight"
      on.pull={show.seek(@timeline.time_at(value.x))}
    >
      <rect class="bed" x="-5" y="-11" width={border_width + 10.0} height="22"/>
      <AimedLength/>
      for instant in show.shared_instants {
        <rect
          class="tile shade-{shade(instant)}"
          class.lit={instant <= show.instant}
          x={@timeline.x_at(F64(instant))}
          y="-9"
          width={tile_width}
          height="18"
        />
      }
      <path
        class="cursor"
        d="M-5-15h10L0-8V8l5 7H-5L0 8V-8z"
        transform="translate({@timeline.x_at(show.time)} 0)"
      />
    </Scrubber>
  </figure>
}

// The outline of the border that the caption asks for.
view AimedLength() {
  challenge = placard.caption.challenge else return

  for i, aim in challenge.aims key i {
    :tiles(count) = aim else continue
    width = F64(count) * tile_width
    <rect class="aim" x={(border_width - width) / 2.0} y="-11" width={width} height="22"/>
  }
}

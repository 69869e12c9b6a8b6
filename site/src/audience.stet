// The first mosaic: the whole tent, as the audience sees it.
import ./apparitions { Apparitions, Track }
import ./backdrops { night_sky, tent }
import ./framing { audience_close_up, audience_frame, audience_usual_frame }
import ./handles { Handle, handle_at }
import ./motion { arc, nearest_on }
import ./rig { Flyer, pair }
import ./scrubber { Scrubber }
import ./show
import ./tilework { Backdrop }
import ./trail { Trail }
import ./troupe { Troupe }
import ./words { how_far_fallen }

live backdrop = tent(audience_usual_frame)
live sky = night_sky(audience_usual_frame)

// The backdrops are laid and painted once. When the picture draws back, the browser only has to
// shrink the finished tent.
live backdrop_frame = if show.is_close_up { audience_close_up } else { audience_usual_frame }

live frame = if show.is_close_up {
  audience_close_up
} else {
  audience_frame(show.performance, show.ghosts)
}

pub view AudienceMosaic() {
  var held = Handle { flyer: :galla }
  live arcs = pair(flyer => arc(show.performance, flyer))
  live dragged = @held.trail(show.performance, show.ghosts)

  <figure id="audience" class="mosaic">
    <figcaption>"As the audience sees it"</figcaption>
    if show.wants_ghosts {
      <p id="fall" class.shared={show.scene.both_fly()}>
        {how_far_fallen(show.ghosts, show.scene)}
      </p>
    }
    <div class="picture">
      if show.wants_ghosts {
        <Backdrop class="sky" frame={audience_usual_frame} layers={@sky}/>
      }
      <Backdrop
        class="tent"
        frame={@backdrop_frame}
        layers={@backdrop}
        style.scale="{@backdrop_frame.height / @frame.height}"
      />
      <Scrubber
        frame={@frame}
        label="The flyers’ two arcs, under the tent"
        on.grab={@held = handle_at(show.performance, show.ghosts, show.time, value)}
        on.pull={show.seek(nearest_on(@dragged, value, show.time))}
      >
        if show.ghosts is some(ghosts) {
          for flyer in Flyer.all { <Track ghosts={ghosts} flyer={flyer}/> }
        }
        for flyer in Flyer.all {
          <Trail steps={@arcs.of(flyer)} data-flyer={flyer.name}/>
        }
        <Apparitions/>
        <Troupe/>
      </Scrubber>
    </div>
  </figure>
}

// The first mosaic: the whole tent, as the audience sees it.
import ./apparitions { Apparitions, Track }
import ./backdrops { night_sky, tent }
import ./figure { figure }
import ./framing { audience_frame, tent_frame }
import ./motion { arc, flyer_at, nearest_on }
import ./point { Point }
import ./pose { mirrored, pose_at }
import ./rig { Flyer, pair }
import ./scrubber { Scrubber }
import ./show
import ./tilework { Backdrop }
import ./trail { Trail }
import ./troupe { Troupe }
import ./words { how_far_fallen }

live backdrop = tent(tent_frame)
live sky = night_sky(tent_frame)

// The backdrops are laid and painted once, for the wall. When the picture draws back, the browser
// only has to shrink the finished tent.
live wall = if show.is_close_up {
  tent_frame.magnified(2.0, Point(0.0, -670.0))
} else {
  tent_frame
}

live frame = if show.is_close_up { @wall } else { audience_frame(show.performance, show.ghosts) }

pub view AudienceMosaic() {
  var dragged = Flyer.galla
  live arcs = pair(flyer => arc(show.performance, flyer))

  // The arcs cross, so a drag keeps to the flyer whose figure or arc it began on.
  fn grab(point: Point) {
    costs = pair(flyer => {
      min(distance_to_figure(flyer, point), nearest_on(@arcs.of(flyer), point, show.time).cost)
    })

    @dragged = if costs.galla <= costs.teo { :galla } else { :teo }
  }

  <figure id="audience" class="mosaic">
    <figcaption>"As the audience sees it"</figcaption>
    if show.wants_ghosts {
      <p id="fall" class.shared={show.scene.both_fly()}>
        {how_far_fallen(show.ghosts, show.scene)}
      </p>
    }
    <div class="picture">
      if show.wants_ghosts { <Backdrop class="sky" frame={tent_frame} layers={@sky}/> }
      <Backdrop
        class="tent"
        frame={@wall}
        layers={@backdrop}
        style.scale="{@wall.height / @frame.height}"
      />
      <Scrubber
        frame={@frame}
        label="The flyers’ two arcs, under the tent"
        on.grab={grab(value)}
        on.pull={show.seek(nearest_on(@arcs.of(@dragged), value, show.time).time)}
      >
        if show.ghosts is some(ghosts) {
          for flyer in Flyer.all { <Track ghosts={ghosts} flyer={flyer}/> }
        }
        for flyer in Flyer.all {
          <Trail steps={@arcs.of(flyer)} data-flyer={flyer.name}/>
        }
        <Apparitions/>
        <Troupe/>
      </Scrubber>
    </div>
  </figure>
}

fn distance_to_figure(flyer: Flyer, point: Point) -> F64 {
  in_pose = mirrored(flyer, point - flyer_at(show.performance, flyer, show.time))
  layers = figure(flyer, pose_at(show.performance, flyer, show.time))
  distances = layers.flat_map(layer => layer.map(tile => tile.distance_to(in_pose)))
  distances.min() else panic("a figure has no tiles")
}

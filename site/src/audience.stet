// The first mosaic: the whole tent, as the audience sees it.
import ./apparitions { Apparitions, Track }
import ./backdrops { tent }
import ./figure { figure }
import ./motion { arc, flyer_at, nearest_on }
import ./point { Frame, Point }
import ./pose { mirrored, pose_at }
import ./rig { Flyer, pair }
import ./scrubber { Scrubber }
import ./show
import ./tilework { Backdrop }
import ./trail { Trail }
import ./troupe { Troupe }
import ./words { how_far_fallen }

const whole = Frame { left: -1480.0, top: -1130.0, width: 2960.0, height: 1130.0 }

live backdrop = tent(whole)
live frame = if show.is_close_up { whole.magnified(2.0, Point(0.0, -670.0)) } else { whole }

pub view AudienceMosaic() {
  var dragged = Flyer.galla
  live arcs = pair(flyer => arc(show.performance, flyer))

  // The arcs cross, so a drag keeps to the flyer whose figure or arc it began on.
  fn grab(point: Point) {
    costs = pair(flyer => {
      min(distance_to_figure(flyer, point), nearest_on(@arcs.of(flyer), point, show.time).cost)
    })

    @dragged = if costs.galla <= costs.teo { :galla } else { :teo }
  }

  <figure id="audience" class="mosaic">
    <figcaption>"As the audience sees it"</figcaption>
    if show.wants_ghosts {
      <p id="fall" class.shared={show.scene.both_fly()}>
        {how_far_fallen(show.ghosts, show.scene)}
      </p>
    }
    <div class="picture">
      <Backdrop frame={@frame} layers={@backdrop}/>
      <Scrubber
        frame={@frame}
        label="The flyers’ two arcs, under the tent"
        on.grab={grab(value)}
        on.pull={show.seek(nearest_on(@arcs.of(@dragged), value, show.time).time)}
      >
        if show.ghosts is some(ghosts) {
          for flyer in Flyer.all { <Track ghosts={ghosts} flyer={flyer}/> }
        }
        for flyer in Flyer.all {
          <Trail steps={@arcs.of(flyer)} data-flyer={flyer.name}/>
        }
        <Apparitions/>
        <Troupe/>
      </Scrubber>
    </div>
  </figure>
}

fn distance_to_figure(flyer: Flyer, point: Point) -> F64 {
  in_pose = mirrored(flyer, point - flyer_at(show.performance, flyer, show.time))
  layers = figure(flyer, pose_at(show.performance, flyer, show.time))
  distances = layers.flat_map(layer => layer.map(tile => tile.distance_to(in_pose)))
  distances.min() else panic("a figure has no tiles")
}

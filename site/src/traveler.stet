// The second mosaic, which travels with one flyer. It draws the same world as the first, moved so
// that this flyer is always in the middle.
import ./apparitions { PartnersGhost }
import ./arrow { arrow_place }
import ./backdrops { edging, pool, pool_tile }
import ./framing { traveler_close_up, traveler_frame, traveler_usual_frame }
import ./motion { Step, drift, flyer_at, nearest_on }
import ./point { Frame, Point }
import ./rig { Flyer }
import ./rings { PaleRings }
import ./scrubber { Scrubber }
import ./show
import ./tiles { Layer }
import ./tilework { Backdrop }
import ./trail { Trail }
import ./troupe { Troupe }
import ./words { what_is_seen }

live ground: List<Layer> = [pool(traveler_usual_frame)]
live rim: List<Layer> = [edging(traveler_usual_frame.grown(-8.0))]

// The tilework keeps its size on the page, so it's only laid once. The world is drawn over it in a
// frame of its own, which is some number of times as large.
live backdrop_frame = if show.is_close_up { traveler_close_up } else { traveler_usual_frame }
live frame = if show.is_close_up { traveler_close_up } else { traveler_frame(show.performance) }
live drawn_back = @frame.height / @backdrop_frame.height

pub view TravelingMosaic() {
  var viewer = Flyer.galla
  live eye = flyer_at(show.performance, @viewer, show.time)
  live steps = drift(show.performance, @viewer)

  <figure id="traveler" class="mosaic" class.weightless={show.scene.both_fly()}>
    <figcaption>"As {@viewer.title} sees it"</figcaption>
    <div class="picture">
      <Backdrop frame={@backdrop_frame} layers={@ground}/>
      <PaleRings frame={@frame} tile_size={pool_tile * @drawn_back}/>
      <Backdrop frame={@backdrop_frame} layers={@rim}/>
      <Scrubber
        frame={@frame}
        label="The path of {@viewer.partner().title}, as {@viewer.title} sees it"
        on.pull={show.seek(nearest_on(@steps, value, show.time))}
      >
        <PartnersGhost viewer={@viewer}/>
        <TautString viewer={@viewer}/>
        <Trail steps={@steps}/>
        <g class="world" transform="translate({-@eye.x} {-@eye.y})"><Troupe/></g>
        <OutOfSight partner={@viewer.partner()} eye={@eye} steps={@steps}/>
      </Scrubber>
    </div>
    <p id="sight">{what_is_seen(show.scene, @viewer)}</p>
    <button class="small" on.click={@viewer = @viewer.partner()}>
      "Travel with {@viewer.partner().title}"
    </button>
  </figure>
}

// A mosaicist's string, pulled through the first gold tile alone, to judge the others by.
view TautString(viewer: Flyer) {
  first = show.shared_instants.first() else return
  start = Point.of(show.performance.scenes[first].sighting(viewer))
  step = Point.of(show.performance.scenes[first + 1].sighting(viewer)) - start
  past_the_edge = Point.polar(2.0 * @frame.width, step.angle())
  (from, to) = (start - past_the_edge, start + past_the_edge)

  <line class="string" x1={from.x} y1={from.y} x2={to.x} y2={to.y}/>
}

// An arrow at the edge, which points to a partner who is beyond it.
view OutOfSight(partner: Flyer, eye: Point, steps: [Step]) {
  // Close up, there's no room for it to step aside.
  live avoided = steps.filter(step => step.metal == :gold and not show.is_close_up)

  seen = flyer_at(show.performance, partner, show.time) - eye
  at = arrow_place(@frame, @drawn_back, seen, @avoided) else return

  <g class="out-of-sight {partner.name}" transform="translate({at.x} {at.y})">
    <g transform="scale({@drawn_back})">
      <path d="M50-14l44 14l-44 14l10-14z" transform="rotate({-(seen - at).angle()})"/>
      <text>"{(seen.length() / 100.0).to_fixed(0)} m"</text>
    </g>
  </g>
}

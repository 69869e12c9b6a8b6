// The first mosaic: the whole tent, as the audience sees it.
import ./motion { arc }
import ./point { Frame }
import ./rig { Flyer }
import ./show
import ./trail { Trail }
import ./troupe { Troupe }

const frame = Frame { left: -1480.0, top: -1130.0, width: 2960.0, height: 1130.0 }

pub view AudienceMosaic() {
  <figure id="audience" class="mosaic">
    <figcaption>"As the audience sees it"</figcaption>
    <svg viewBox={frame.view_box()} role="img" aria-label="The flyers’ two arcs, under the tent">
      for flyer in Flyer.all {
        <Trail steps={arc(show.performance, flyer)} data-flyer={flyer.name}/>
      }
      <Troupe/>
    </svg>
  </figure>
}

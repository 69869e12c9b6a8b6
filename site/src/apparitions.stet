// How the ghosts are drawn.
import ./figure { figure }
import ./ghosts { Ghosts }
import ./motion { flyer_at, ghost_at, ghost_seen_at }
import ./point { Point }
import ./pose { ghost_pose_at }
import ./rig { Flyer, pair }
import ./show
import ./tiles { set_in_mortar }

// A ghost is all one color, so its tiles make one path. Both mosaics show the same ones.
live outlines = pair(flyer => {
  layers = figure(flyer, ghost_pose_at(show.performance, flyer, show.time))
  layers.flat_map(layer => set_in_mortar(layer).map(patch => patch.outline)).join("")
})

// What the audience sees of the ghosts.
pub view Apparitions() {
  ghosts = show.ghosts_abroad else return

  for flyer in Flyer.all {
    at = ghost_at(show.performance, ghosts, flyer, show.time)
    if show.scene.is_flying(flyer) {
      below = flyer_at(show.performance, flyer, show.time)
      <line class="plumb-line {flyer.name}" x1={at.x} y1={at.y} x2={below.x} y2={below.y}/>
    }
    <Apparition flyer={flyer} at={at}/>
  }
}

// The partner's ghost, as the viewer's ghost sees it. While both fall it's right behind the
// partner, so only its halo shows. That's small enough to stay clear of the arrow's words.
pub view PartnersGhost(viewer: Flyer) {
  ghosts = show.ghosts_abroad else return
  at = ghost_seen_at(show.performance, ghosts, viewer, show.time)

  // Its tiles are dashes in apparitions.css, which repeat every 4. So a `pathLength` of 128
  // makes 32.
  <circle class="halo" cx={at.x} cy={at.y} r="90" pathLength="128"/>
  <Apparition flyer={viewer.partner()} at={at}/>
}

view Apparition(flyer: Flyer, at: Point) {
  <g class="apparition {flyer.name}" transform="translate({at.x} {at.y})">
    <path transform="scale({flyer.facing} 1)" d={@outlines.of(flyer)}/>
  </g>
}

// Like an arc, it has a tile for each instant, and is lit as far as the clock.
pub view Track(ghosts: Ghosts, flyer: Flyer) {
  last = show.performance.last_instant()

  <g class="track {flyer.name}">
    <PaleTiles ghosts={ghosts} flyer={flyer} until={last}/>
    if show.instant >= ghosts.start {
      <PaleTiles class="lit" ghosts={ghosts} flyer={flyer} until={min(show.instant + 1, last)}/>
    }
  </g>
}

// A ghost's steps are all alike, so its tiles can be the dashes of one line, which keeps the
// sliders quick. The dashes in apparitions.css repeat every 10, so `pathLength` has 10 for each
// tile.
view PaleTiles(ghosts: Ghosts, flyer: Flyer, until: Int, ...line) {
  (from, to) = (Point.of(ghosts.place(flyer, ghosts.start)), Point.of(ghosts.place(flyer, until)))

  <line x1={from.x} y1={from.y} x2={to.x} y2={to.y} pathLength={10 * (until - ghosts.start)} .../>
}

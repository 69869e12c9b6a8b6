import ./figure { figure }
import ./motion { bar_at, flyer_at }
import ./point { Point }
import ./pose { pose_at }
import ./rig { Flyer }
import ./show
import ./tilework { Tilework }

// Everything that moves, where the clock has it.
pub view Troupe() {
  for flyer in Flyer.all { <Figure flyer={flyer}/> }
  for flyer in Flyer.all { <Trapeze owner={flyer}/> }
}

view Figure(flyer: Flyer) {
  live at = flyer_at(show.performance, flyer, show.time)
  live layers = figure(flyer, pose_at(show.performance, flyer, show.time))

  <g class="flyer {flyer.name}" transform="translate({@at.x} {@at.y})">
    <g transform="scale({flyer.facing} 1)">
      // A dark outline sets the figure off from the gold behind it.
      <Tilework tiles={@layers.flat_map(layer => layer)} joint={9.0}/>
      for i, layer in @layers key i { <Tilework tiles={layer} joint={1.1}/> }
    </g>
  </g>
}

view Trapeze(owner: Flyer) {
  live bar = bar_at(show.performance, owner, show.time)

  pivot = Point.of(owner.pivot())

  <g class="trapeze {owner.name}">
    <line x1={pivot.x} y1={pivot.y} x2={@bar.x} y2={@bar.y}/>
    <circle cx={@bar.x} cy={@bar.y} r="11"/>
  </g>
}

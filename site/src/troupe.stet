import ./figure { figure, outline_width }
import ./motion { bar_at, flyer_at }
import ./netting { cords }
import ./point { Point }
import ./pose { pose_at }
import ./rig { Flyer, pair }
import ./show
import ./tent_size { column_inner_face }
import ./tiles { course, set_in_mortar }
import ./tilework { Tilework }

// In instants.
const spark_lifetime = 14.0

// Both mosaics show the same figures, so they're only laid once.
live figures = pair(flyer => {
  figure(flyer, pose_at(show.performance, flyer, show.time)).map(layer => set_in_mortar(layer))
})

// Everything that moves, where the clock has it.
pub view Troupe() {
  <Net/>
  for flyer in Flyer.all { <Perch flyer={flyer}/> }
  <Spark/>
  for flyer in Flyer.all { <Figure flyer={flyer}/> }
  for flyer in Flyer.all { <Trapeze owner={flyer}/> }
}

view Figure(flyer: Flyer) {
  live at = flyer_at(show.performance, flyer, show.time)
  live layers = @figures.of(flyer)

  <g class="flyer {flyer.name}" transform="translate({@at.x} {@at.y})">
    <g transform="scale({flyer.facing} 1)">
      // A dark outline sets the figure off from the gold behind it.
      <path
        class="outline"
        stroke-width={outline_width}
        d={@layers.flat_map(layer => layer.map(patch => patch.outline)).join("")}
      />
      for i, layer in @layers key i { <Tilework patches={layer} joint={1.1}/> }
    </g>
  </g>
}

// Rays that spread from their hands when they brush.
view Spark() {
  pass = show.pass else return
  age = (show.time - pass.time()) / spark_lifetime

  if not pass.is_brush() or not 0.0 <= age < 1.0 { return }

  hand = flyer_at(show.performance, :galla, show.time) + Point.of(Flyer.galla.outstretched_hand())

  // The rays are dashes in troupe.css, which repeat every 4. So a `pathLength` of 64 makes 16 rays.
  <circle
    class="spark"
    cx={hand.x}
    cy={hand.y}
    r={75.0 + 160.0 * age}
    opacity={1.0 - age}
    pathLength="64"
  />
}

view Trapeze(owner: Flyer) {
  live bar = bar_at(show.performance, owner, show.time)

  pivot = Point.of(owner.pivot())

  <g class="rigging trapeze {owner.name}">
    <line x1={pivot.x} y1={pivot.y} x2={@bar.x} y2={@bar.y}/>
    <circle cx={@bar.x} cy={@bar.y} r="11"/>
  </g>
}

view Perch(flyer: Flyer) {
  seat = Point.of(flyer.start(show.routine.of(flyer).height)) + Point(0.0, 28.0)
  bracket = Point(column_inner_face.copysign(seat.x), seat.y)
  plank = course(bracket, seat + Point(F64(flyer.facing) * 10.0, 0.0), 20.0, _ => :ochre)
  strut = course(bracket + Point(0.0, 90.0), bracket.toward(seat, 0.7), 14.0, _ => :ochre)

  <g class="rigging perch {flyer.name}">
    <Tilework patches={set_in_mortar(strut + plank)} joint={2.2}/>
  </g>
}

view Net() {
  live flyers = Flyer.all.map(flyer => flyer_at(show.performance, flyer, show.time))

  <g class="rigging net">
    for i, cord in cords(@flyers) key i {
      <polyline points={cord.map(knot => knot.rounded()).join(" ")}/>
    }
  </g>
}

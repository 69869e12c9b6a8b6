import ./motion { Step }
import ./show

// A path in tiles. Those that the clock has reached are lit.
pub view Trail(steps: [Step], ...g) {
  <g class="trail" ...>
    for step in steps {
      // The dashes in trail.css take every tile to be 10 long, which `pathLength` makes it.
      <line
        class="{step.metal.name} shade-{shade(step.instant)}"
        class.lit={step.instant <= show.instant}
        x1={step.from.x}
        y1={step.from.y}
        x2={step.to.x}
        y2={step.to.y}
        pathLength="10"
      />
    }
  </g>
}

// An instant has the same one of three shades in every picture.
pub fn shade(instant: Int) -> Int { instant * instant % 11 % 3 }

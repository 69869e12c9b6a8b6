import ./point { Frame }
import ./tiles { Layer, Tile, patches }

pub view Tilework(tiles: [Tile], joint: F64) {
  <g class="tilework" stroke-width={joint}>
    for i, patch in patches(tiles) key i {
      <path
        d={patch.outline}
        fill="hsl({patch.stone.hue} {patch.stone.saturation}% {patch.lightness}%)"
      />
    }
  </g>
}

// The tiles that never move are a drawing of their own, which the browser only has to paint once.
pub view Backdrop(frame: Frame, layers: [Layer]) {
  <svg class="backdrop" viewBox={frame.view_box()} aria-hidden="true">
    for i, layer in layers key i { <Tilework tiles={layer} joint={2.2}/> }
  </svg>
}

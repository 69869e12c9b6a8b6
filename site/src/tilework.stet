import ./point { Frame }
import ./tiles { Layer, Patch, set_in_mortar }

pub view Tilework(patches: [Patch], joint: F64) {
  <g class="tilework" stroke-width={joint}>
    for i, patch in patches key i {
      <path
        d={patch.outline}
        fill="hsl({patch.stone.hue} {patch.stone.saturation}% {patch.lightness}%)"
      />
    }
  </g>
}

// The tiles that never move are a drawing of their own, which the browser only has to paint once.
pub view Backdrop(frame: Frame, layers: [Layer], ...svg) {
  <svg class="backdrop" viewBox={frame.view_box()} aria-hidden="true" ...>
    for i, layer in layers key i { <Tilework patches={set_in_mortar(layer)} joint={2.2}/> }
  </svg>
}

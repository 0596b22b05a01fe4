// The parts of the woods that are only there to be looked at.
import random
import ./camera

// Places for leaves and distant trunks, with each number from 0 to 1.
data Fleck { x: F64, y: F64, size: F64 }

const flecks: List<Fleck> = scatter_flecks()

fn scatter_flecks() -> List<Fleck> {
  var rng = random.new(7)
  List.filled_by(150, _ => Fleck { x: rng.float(), y: rng.float(), size: rng.float() })
}

pub view Backdrop() {
  <linearGradient id="woods-light" x2="0" y2="1">
    <stop class="sky" offset="0.1"/>
    <stop class="mist" offset="0.43"/>
    <stop class="far-ground" offset="0.54"/>
    <stop class="near-ground" offset="1"/>
  </linearGradient>
  <rect width={camera.width} height={camera.height} fill="url(#woods-light)"/>
  for i, fleck in flecks key i {
    x = fleck.x * camera.width
    if i % 3 == 0 {
      <rect
        class="distant"
        x={x}
        width={1.5 + 5.0 * fleck.size}
        height={146.0 + 16.0 * fleck.size}
      />
    }
    <ellipse
      class="litter leaf-{i % 4}"
      cx={x}
      cy={172.0 + 158.0 * fleck.y}
      rx={2.0 + 9.0 * fleck.y * fleck.size}
      ry={0.8 + 1.8 * fleck.y}
    />
  }
}

pub view Canopy() {
  <g class="canopy">
    <rect class="leaf-0" width={camera.width} height="14"/>
    for i, fleck in flecks key i {
      size = (12.0 + 22.0 * fleck.size) * (1.25 - fleck.y)
      <ellipse
        class="leaf-{i % 4}"
        cx={fleck.x * camera.width}
        cy={52.0 * fleck.y * fleck.y}
        rx={1.3 * size}
        ry={0.7 * size}
      />
    }
  </g>
}

// A candidate's surroundings as they are mapped, to hold up against the trees themselves.
import ./marks
import ./plot { Point, Stem }
import ./search { Candidate }
import ./sheet { Reading }

const radius = 96.0

// Each tape is a ring round the candidate, and the stem that it was matched to lies on that ring.
pub view Sketch(candidate: Candidate, mapped: [Stem], reading: Reading, tape_error: Int) {
  center = candidate.stem
  longest = reading.trunk.neighbors.map(neighbor => Int(neighbor.distance)).max() else 0
  reach = max(longest * 11 / 10 + tape_error, 600)
  scale = radius / F64(reach)
  nearby = mapped.filter(stem => 0 < stem.at.squared_distance(center.at) <= reach * reach)

  <svg class="sketch" viewBox="-120 -102 240 204" aria-hidden="true">
    <circle class="quadrat" r={radius}/>
    <text class="quadrat-name" x="-116" y="-88">"N ↑"</text>
    <text class="quadrat-name" x="116" y="96" text-anchor="end">
      "⌀ {(F64(reach) / 50.0).to_fixed(0)} m"
    </text>
    for i, neighbor in reading.trunk.neighbors key i {
      <circle
        class="tape-ring"
        r={(F64(neighbor.distance) * scale).round_to(1)}
        stroke-width={F64(2 * tape_error) * scale}
      />
    }
    for stem in nearby {
      (x, y) = offset(center.at, stem.at, scale)
      r = 0.28 * F64(stem.diameter).sqrt()
      if stem.is_new {
        <path class="new-stems" d={marks.diamond(x, y, max(r, 4.5))}/>
      } else {
        <circle class="bystander" cx={x} cy={y} r={r}/>
      }
    }
    for i, stem in candidate.neighbors key i {
      (x, y) = offset(center.at, stem.at, scale)
      <line class="tape-line" x2={x} y2={y}/>
      <marks.Letter x={x} y={y} letter={reading.letters[i]}/>
    }
    <circle class="marker" r={0.28 * F64(center.diameter).sqrt()}/>
  </svg>
}

fn offset(from: Point, to: Point, scale: F64) -> (F64, F64) {
  ((F64(to.x - from.x) * scale).round_to(1), (F64(from.y - to.y) * scale).round_to(1))
}

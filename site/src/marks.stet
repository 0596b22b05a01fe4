// The marks that are drawn on the map, in the canvas's units. A mark's reach is how far from its
// middle a label has to stay, and is worked out from the sizes that it's drawn with.
import ./frame { Frame }
import ./plot { Point, Quadrat, Stem }

// The ring and the place's cross are drawn with a line this thick.
const line_width = 2.5

const ring_radius = 9.0
pub const ring_reach = ring_radius + line_width / 2.0

// It goes on the tree to measure next.
pub view Ring(shown: Frame, at: Point) {
  <circle
    class="next-mark"
    cx={shown.x(at.x)}
    cy={shown.y(at.y)}
    r={ring_radius}
    stroke-width={line_width}
  />
}

// The place is a cross in a ring.
const cross_arm = 14.0
pub const place_reach = max(cross_arm, ring_reach)

pub view Place(shown: Frame, at: Point) {
  <g
    class="place-mark"
    transform="translate({shown.x(at.x)} {shown.y(at.y)})"
    stroke-width={line_width}
  >
    <title>"Where it stands"</title>
    <circle r={ring_radius}/>
    <path d="M-{cross_arm} 0H{cross_arm}M0 -{cross_arm}V{cross_arm}"/>
  </g>
}

// A neighbor's letter has room for its thin outline, and a little to spare.
const letter_radius = 8.0
pub const letter_reach = letter_radius + 2.0

pub view Letter(x: F64, y: F64, letter: Str) {
  <g class="letter-mark">
    <circle cx={x} cy={y} r={letter_radius}/><text x={x} y={y + 3.6}>{letter}</text>
  </g>
}

// A quadrat's name is just inside its corner, and its two characters are 14 wide at most.
const name_inset = 4.0
pub const name_reach = name_inset + 14.0

pub view QuadratName(shown: Frame, quadrat: Quadrat) {
  (left, bottom) = (shown.x(quadrat.corner().x), shown.y(quadrat.corner().y))

  <text class="quadrat-name" x={left + name_inset} y={bottom - name_inset}>{quadrat.name()}</text>
}

// A candidate's mark has a halo this wide, which is wider on a phone so that it stands out.
pub fn halo(window_width: Int) -> Int {
  if window_width > 768 { 4 } else { 8 }
}

fn candidate_radius(stem: Stem, shown: Frame) -> F64 { max(stem_reach(stem, shown), 4.5) }

// The half unit allows for rounding its place.
pub fn candidate_reach(stem: Stem, shown: Frame, halo_width: Int) -> F64 {
  candidate_radius(stem, shown) + 0.5 + F64(halo_width)
}

pub view CandidateMark(shown: Frame, stem: Stem, halo_width: Int) {
  (x, y) = (shown.x(stem.at.x), shown.y(stem.at.y))

  <circle
    class="marker"
    cx={x}
    cy={y}
    r={candidate_radius(stem, shown)}
    style.stroke-width={2 * halo_width}
  >
    <title>"Candidate {stem.tag}"</title>
  </circle>
}

// The radius of a stem's dot, or of a new tree's diamond. Stems are drawn thicker than they are, or
// most wouldn't show, and a diamond has to be large enough to tell from a dot.
pub fn stem_reach(stem: Stem, shown: Frame) -> F64 {
  radius = (0.62 * (F64(stem.diameter) * shown.scale).sqrt()).round_to(1)
  if not stem.is_new { return radius }
  max(radius, if shown.is_close() { 7.0 } else { 4.0 })
}

// A path with a dot for each of these stems, or a diamond if it's a new tree.
pub fn path_of(stems: [Stem], shown: Frame) -> Text {
  shapes = stems.map(stem => {
    (x, y, r) = (shown.x(stem.at.x), shown.y(stem.at.y), stem_reach(stem, shown))
    if stem.is_new { diamond(x, y, r) } else { dot(x, y, r) }
  })

  shapes.join("")
}

fn dot(x: F64, y: F64, r: F64) -> Text { "M{x} {y}m-{r} 0a{r} {r} 0 1 0 0 -0.01z" }
pub fn diamond(x: F64, y: F64, r: F64) -> Text { "M{x} {y}m-{r} 0l{r} -{r} {r} {r} -{r} {r}z" }

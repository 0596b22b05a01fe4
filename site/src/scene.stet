// A picture of the practice trunk among its neighbors, any of which can be taped.
import ./camera { Camera, Spot, middle, trunk_width }
import ./census { Census }
import ./plot { Tag }
import ./sheet { Line, Sheet }
import ./species { Species }
import ./woods { Standing, Subject }
import ./scenery

const breast_height = 52.0

// `next` is the suggested tree, and `new_tag` is what the trunk has been recorded as.
pub view Scene(
  subject: Subject,
  trees: [Standing],
  sheet: Sheet,
  so_far: Census,
  next: Standing?,
  new_tag: Tag?,
  on.tape: Standing,
  on.leave,
) {
  var turn = 0

  live start = camera.clearest_bearing(subject.at, trees.map(tree => tree.today))
  live eye = Camera { center: subject.at, bearing: @start + @turn }
  live far_to_near = trees.sorted_by(tree => @eye.spot(tree.today.at).y.to_int_clamped())

  <section class="scene panel" aria-label="Practice woods">
    <header>
      <h2>"In the woods"</h2>
      <label>
        "Walk around" <input type="range" min="-180" max="180" step="2" value={edit @turn}/>
      </label>
      <button class="small" on.click={on.leave()}>"Another trunk"</button>
    </header>
    <svg
      viewBox="0 0 {camera.width} {camera.height}"
      preserveAspectRatio="xMidYMid slice"
      role="group"
      aria-label="The trees around the trunk"
    >
      <scenery.Backdrop/>
      for is_in_front in [false, true] {
        if is_in_front { <SubjectTrunk subject={subject} new_tag={new_tag}/> }
        for tree in @far_to_near key tree.today.tag {
          spot = @eye.spot(tree.today.at)
          if (spot.y > middle.y) != is_in_front { continue }
          <NeighborTrunk
            tree={tree}
            spot={spot}
            label={label(tree, trees)}
            is_next={tree == next}
            on.tape={on.tape(tree)}
          />
        }
      }
      <scenery.Canopy/>
      for tree in @far_to_near key tree.today.tag {
        if sheet.line_of(tree.today.tag, so_far) is some(line) {
          <Tape spot={@eye.spot(tree.today.at)} line={line}/>
        }
      }
      if next is some(tree) {
        <Pin spot={@eye.spot(tree.today.at)} on.tape={on.tape(tree)}/>
      }
    </svg>
    <Caption new_tag={new_tag}/>
  </section>
}

view Caption(new_tag: Tag?) {
  <p class="hint">
    "The trunk with the orange ribbon "
    if new_tag is some(tag) {
      "now wears tag {tag}."
    } else {
      "has lost its tag. " <b>"Pick a neighbor to tape it."</b>
    }
  </p>
}

// The suggested tree may be behind another, so its pin is drawn over them all. The keyboard reaches
// the tree itself.
view Pin(spot: Spot, on.tape) {
  <g
    class="pin"
    transform="translate({spot.x} {spot.y + 5.0})"
    role="presentation"
    on.click={on.tape()}
  >
    <path d="M0 0l6 9h9a9 9 0 0 1 0 18h-30a9 9 0 0 1 0 -18h9z"/>
    <text y="22">"next"</text>
  </g>
}

// An untagged tree's label mustn't give its number away.
fn label(tree: Standing, trees: [Standing]) -> Text {
  kind = woods.species_of(tree.today)
  if tree.wears_tag { return "Tape {kind.label} {tree.today.tag}" }
  alike = trees.filter(other => not other.wears_tag and other.today.species == kind)
  "Tape untagged {kind.label} {(alike.find(tree) else 0) + 1} of {alike.size}"
}

view NeighborTrunk(tree: Standing, spot: Spot, label: Str, is_next: Bool, on.tape) {
  half = max(trunk_width(tree.today.diameter), 14.0) / 2.0

  <g
    class="tree"
    class.next={is_next}
    role="button"
    tabindex="0"
    transform="translate({spot.x} {spot.y}) scale({spot.scale})"
    on.click={on.tape()}
    on.keydown.enter={on.tape()}
    on.keydown.space.prevent={on.tape()}
  >
    <title>{label}</title>
    <ellipse class="foot" rx={half + 12.0} ry="6"/>
    <Bark
      species={woods.species_of(tree.today)}
      diameter={tree.today.diameter}
      haze={max(1.0 - spot.scale, 0.0) * 2.6}
    />
    <rect x={-half} y="-300" width={2.0 * half} height="300" fill="transparent"/>
    if is_next {
      <path class="ribbon" d="M{-half} -84h{2.0 * half}l12 14m-12 -14l16 5"/>
    }
    if tree.wears_tag { <Plate text="{tree.today.tag}"/> }
  </g>
}

view SubjectTrunk(subject: Subject, new_tag: Tag?) {
  half = trunk_width(subject.diameter) / 2.0

  <g class="subject" transform="translate({middle.x} {middle.y})">
    <ellipse class="foot" rx={half + 16.0} ry="8"/>
    <Bark species={subject.species} diameter={subject.diameter} haze={0.0}/>
    <path class="ribbon" d="M{-half} -100h{2.0 * half}l12 14m-12 -14l16 5"/>
    if new_tag is some(tag) {
      <Plate text="{tag}"/>
    } else {
      <circle class="query" cy="-126" r="16"/>
      <text class="query-mark" y="-118">"?"</text>
    }
  </g>
}

view Bark(species: Species, diameter: Int, haze: F64) {
  half = trunk_width(diameter) / 2.0
  outline = "M{-1.5 * half} 0Q{-half} -5 {-half} -26L{-0.8 * half} -300H{0.8 * half}L{half} -26Q{half} -5 {1.5 * half} 0Q0 {0.5 * half} {-1.5 * half} 0"

  <g class="bark {species.name}">
    <path class="wood" d={outline}/>
    if species.look is :birch | :smooth_bark {
      <path class="bands" d="M{-0.35 * half} -9V-300M{0.35 * half} -22V-300" stroke-width={half}/>
    } else {
      <path
        class="furrows"
        d="M{-0.55 * half} -3V-300M0 -14V-300M{0.55 * half} -8V-300"
        stroke-width={half / 7.0}
      />
    }
    <path
      class="shade"
      d="M{0.5 * half} 1L{0.3 * half} -300H{0.8 * half}L{half} -26Q{half} -5 {1.5 * half} 0z"
    />
    <path class="haze" d={outline} opacity={haze}/>
  </g>
}

view Plate(text: Str) {
  <g class="plate" transform="translate(0 {-breast_height - 12.0})">
    <rect x="-17" y="-8" width="34" height="16" rx="8"/>
    <text y="4">{text}</text>
  </g>
}

view Tape(spot: Spot, line: Line) {
  (from_y, to_y) = (middle.y - breast_height + 8.0, spot.y - (breast_height - 8.0) * spot.scale)

  <g class="run-tape">
    <path d="M{middle.x} {from_y}Q{(middle.x + spot.x) / 2.0} {(from_y + to_y) / 2.0 + 8.0} {spot.x} {to_y}"/>
    <circle cx={spot.x} cy={to_y} r="9"/>
    <text x={spot.x} y={to_y + 4.0}>{line.letter}</text>
  </g>
}

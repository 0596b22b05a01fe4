// The map of the plot, with the candidates and the tapes drawn on it.
import extra/zoomable { Zoomable }
import ./advice { Advice }
import ./census { Census }
import ./forest
import ./frame { Frame, canvas_height, canvas_width }
import ./labels
import ./marks
import ./plot { Point, Stem, Tag }
import ./search { Candidate }
import ./sheet { Reading }
import ./tag_labels { TagLabels }

// The map closes in on the candidates, or on the one in the `spotlight`. `place` is where the
// trunk stands, if no candidate fits and the tapes say.
pub view PlotMap(
  so_far: Census,
  found: Set<Tag>,
  reading: Reading?,
  candidates: [Candidate],
  suggested: Advice?,
  place: Point?,
  tape_error: Int,
  edit spotlight: Tag?,
) {
  var wants_whole_plot = false
  var window_width = Window.size().0

  task follow_window {
    loop {
      await Window.wait_for(["resize"])
      @window_width = Window.size().0
    }
  }

  live type_size = labels.type_size(@window_width)
  live halo = marks.halo(@window_width)
  live strip = strip_height(@type_size)
  live chosen = candidates.first_where(candidate => candidate.stem.tag == @spotlight)
  live next: Stem? = if suggested?.target is some(:tagged(tag)) {
    so_far.stem_with(tag)
  } else {
    none
  }

  live is_whole = @wants_whole_plot and @chosen is none
  live shown = match @chosen {
    some(one) => close_frame([one], reading, suggested, place, so_far)
    none if @is_whole => frame.whole_plot
    none => close_frame(candidates, reading, suggested, place, so_far)
  }

  fn show_whole_plot(wanted: Bool) {
    @wants_whole_plot = wanted
    @spotlight = none
  }

  <section class="map panel" aria-label="Map">
    <header>
      <h2>
        if candidates.is_empty() { "The plot" } else { "Where it could be" }
      </h2>
      <div class="segmented">
        <button
          class="small"
          aria-pressed={not @is_whole and @chosen is none}
          on.click={show_whole_plot(false)}
        >
          "All candidates"
        </button>
        <button class="small" aria-pressed={@is_whole} on.click={show_whole_plot(true)}>
          "Whole plot"
        </button>
      </div>
    </header>
    <Zoomable label="Map of the plot" key="{@shown.east} {@shown.north} {@shown.scale}">
      <svg
        viewBox="0 {-@strip} {canvas_width} {canvas_height + F64(@strip)}"
        role="img"
        aria-label="The plot, with {candidates.size.with_noun("candidate")} marked"
      >
        <Ground shown={@shown}/>
        <Stems shown={@shown} so_far={so_far} found={found}/>
        if reading is some(measured) {
          <TapeRings shown={@shown} so_far={so_far} reading={measured} tape_error={tape_error}/>
          for candidate in candidates key candidate.stem.tag {
            if candidates.size == 1 or candidate == @chosen {
              <Tapes shown={@shown} candidate={candidate} letters={measured.letters}/>
            }
            <marks.CandidateMark shown={@shown} stem={candidate.stem} halo_width={@halo}/>
          }
        }
        if @next is some(next) { <marks.Ring shown={@shown} at={next.at}/> }
        if place is some(at) { <marks.Place shown={@shown} at={at}/> }
        if @shown.is_close() {
          <TagLabels
            shown={@shown}
            stems={so_far.mapped()}
            wanted={wanted_tags(@chosen, candidates, reading, suggested)}
            candidates={candidates.map(candidate => candidate.stem)}
            next={@next}
            place={place}
            size={@type_size}
            halo={@halo}
          />
        }
        <Scale shown={@shown} size={@type_size}/>
      </svg>
    </Zoomable>
    <Legend/>
  </section>
}

// With no candidates, the tags that were read still say where the worker is.
fn close_frame(
  candidates: [Candidate],
  reading: Reading?,
  suggested: Advice?,
  place: Point?,
  so_far: Census,
) -> Frame {
  trunk = reading?.trunk else return frame.whole_plot
  stems = if candidates.is_empty() {
    trunk.tags_read().filter_map(tag => so_far.stem_with(tag))
  } else {
    candidates.map(candidate => candidate.stem)
  }

  var tapes = trunk.neighbors.map(neighbor => Int(neighbor.distance))
  if suggested is some(next) {
    tapes += next.forecasts.filter_map(it => it.sighting()?.distance)
  }

  var points = stems.map(stem => stem.at)
  if place is some(at) { points.push(at) }
  frame.around(points, tapes.max() else 0)
}

// The labels to keep longest are the candidates', starting with the one that's picked out, and then
// those of the sheet's tags, the suggested tree, and the stems that tapes are drawn to.
fn wanted_tags(
  chosen: Candidate?,
  candidates: [Candidate],
  reading: Reading?,
  suggested: Advice?,
) -> List<Tag> {
  var tags = candidates.map(candidate => candidate.stem.tag)
  if chosen is some(one) { tags.insert(0, one.stem.tag) }
  if reading is some(measured) { tags += measured.trunk.tags_read() }
  if suggested is some(next) {
    tags += next.forecasts.filter_map(it => it.sighting()?.stem.tag)
  }

  taped_from = if candidates is [only] { some(only) } else { chosen }
  if taped_from is some(one) { tags += one.neighbors.map(stem => stem.tag) }
  tags
}

view Legend() {
  <ul class="legend">
    <li class="is-candidate">"candidate"</li>
    <li class="is-missing">"not found yet"</li>
    <li class="is-found">"found in {plot.this_census}"</li>
    <li class="is-new">"new tree"</li>
    <li class="is-burn">"old burn"</li>
    <li class="is-ring">"tape from a tag"</li>
    <li class="is-next">"measure next"</li>
    <li class="is-place">"where it stands"</li>
  </ul>
}

view Ground(shown: Frame) {
  side = shown.length(plot.quadrat_side)
  bends = List.filled_by(201, i => i * plot.width / 200)
  brook = bends.map(x => "{shown.x(x)},{shown.y(forest.brook_at(x).to_int_clamped())}")

  for quadrat in plot.quadrats key quadrat.name() {
    (left, bottom) = (shown.x(quadrat.corner().x), shown.y(quadrat.corner().y))
    <rect class="quadrat" x={left} y={bottom - side} width={side} height={side}/>
    <marks.QuadratName shown={shown} quadrat={quadrat}/>
  }
  <circle
    class="burn"
    cx={shown.x(forest.burn_center.x)}
    cy={shown.y(forest.burn_center.y)}
    r={shown.length(forest.burn_radius)}
  />
  <polyline class="brook" points={brook.join(" ")} stroke-width={shown.length(130)}/>
}

// Thousands of stems are quicker to draw as three paths than as a circle each.
view Stems(shown: Frame, so_far: Census, found: Set<Tag>) {
  live stems = forest.register.filter(stem => shown.shows(stem.at))
  live new_stems = so_far.new_stems().filter(stem => shown.shows(stem.at))

  <path class="found-stems" d={marks.path_of(@stems.filter(stem => found.has(stem.tag)), shown)}/>
  <path
    class="missing-stems"
    d={marks.path_of(@stems.filter(stem => not found.has(stem.tag)), shown)}
  />
  <path class="new-stems" d={marks.path_of(@new_stems, shown)}/>
}

// A tagged neighbor's place is known, so the trunk has to be on a ring around it.
view TapeRings(shown: Frame, so_far: Census, reading: Reading, tape_error: Int) {
  for i, neighbor in reading.trunk.neighbors key i {
    :tagged(tag) = neighbor.identity else continue
    stem = so_far.stem_with(tag) else continue
    (x, y) = (shown.x(stem.at.x), shown.y(stem.at.y))
    <circle
      class="tape-ring"
      cx={x}
      cy={y}
      r={shown.length(neighbor.distance)}
      stroke-width={shown.length(2 * tape_error)}
    />
    if shown.is_close() {
      <marks.Letter x={x} y={y} letter={reading.letters[i]}/>
    }
  }
}

view Tapes(shown: Frame, candidate: Candidate, letters: [Text]) {
  from = candidate.stem.at

  for i, other in candidate.neighbors key i {
    (x, y) = (shown.x(other.at.x), shown.y(other.at.y))
    <line class="tape-line" x1={shown.x(from.x)} y1={shown.y(from.y)} x2={x} y2={y}/>
    if shown.is_close() { <marks.Letter x={x} y={y} letter={letters[i]}/> }
  }
}

// North and the scale have a strip above the canvas, where they can't hide a label or a stem.
view Scale(shown: Frame, size: Int) {
  meters = if shown.is_close() { 2 } else { 10 }
  (strip, start, length) = (strip_height(size), 6 * size, shown.length(meters * 100))
  (baseline, tick) = (-size * 2 / 5, size / 2)

  <g class="scale" font-size={size}>
    <rect y={-strip} width={canvas_width} height={strip}/>
    <text x={size} y={baseline}>"North ↑"</text>
    <path d="M{start} {baseline - tick}v{tick}h{length}v-{tick}"/>
    <text x={F64(start + tick) + length} y={baseline}>"{meters} m"</text>
  </g>
}

fn strip_height(size: Int) -> Int { size * 3 / 2 }

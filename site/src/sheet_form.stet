// The form in which a worker enters a trunk and its neighbors.
import icons { Icon }
import ./census { Census }
import ./fit { Tolerances }
import ./plot
import ./sheet { Line, Problem, Sheet, read_diameter }
import ./species { Species }

pub view SheetForm(edit sheet: Sheet, so_far: Census) {
  live is_diameter_bad = not @sheet.diameter.is_blank() and read_diameter(@sheet.diameter) is none

  fn add_neighbor() {
    position = @sheet.add_line(Line {}) else return
    Window.focus("distance-{position}")
  }

  <h2>"The untagged trunk"</h2>
  <div class="fields">
    <label>
      "Diameter (cm)"
      <input
        id="diameter"
        inputmode="decimal"
        autocomplete="off"
        aria-invalid={@is_diameter_bad}
        value={edit @sheet.diameter}
      />
    </label>
    <label>
      "Quadrat"
      <select value={edit @sheet.quadrat}>
        <option value="">"not sure"</option>
        for quadrat in plot.quadrats key quadrat.name() {
          <option value={quadrat.name()}>{quadrat.name()}</option>
        }
      </select>
    </label>
    if @is_diameter_bad {
      <p class="problem danger">{Problem.bad_diameter.message}</p>
    }
    <label class="whole">"Likely species" <SpeciesSelect choice={edit @sheet.species}/></label>
  </div>

  <h2>"Its neighbors"</h2>
  <p class="hint">
    "Tape from the middle of the trunk to the middle of a nearby tree, tagged or not."
  </p>
  <div class="neighbors" tabindex="-1">
    for position, line in @sheet.lines {
      <NeighborFields
        line={edit @sheet.lines[position]}
        position={position}
        problem={@sheet.problem_at(position, so_far)}
        on.remove={@sheet.lines.retain(other => other.letter != line.letter)}
      />
    }
    <button disabled={@sheet.is_full()} on.click={add_neighbor()}>
      <Icon name={icons.plus}/>"Add a neighbor"
    </button>
  </div>
}

pub view NeighborFields(
  edit line: Line,
  position: Int,
  problem: Problem?,
  needs_tag: Bool = false,
  on.remove,
) {
  <div class="neighbor" role="group" aria-label="Neighbor {@line.letter}">
    <span class="letter">{@line.letter}</span>
    <div class="fields">
      <label>
        "Distance (m)"
        <input
          aria-label="Distance (m) to {@line.letter}"
          aria-invalid={problem == :bad_distance}
          inputmode="decimal"
          id="distance-{position}"
          value={edit @line.distance}
        />
      </label>
      <label>
        "Tag"
        <input
          aria-label="Tag of {@line.letter}"
          aria-invalid={problem is some(:unknown_tag | :repeated_tag | :own_tag)}
          inputmode="numeric"
          placeholder={if needs_tag { "" } else { "none" }}
          value={edit @line.tag}
        />
      </label>
      if @line.tag.is_blank() and not needs_tag {
        <label>
          "Diameter (cm)"
          <input
            aria-label="Diameter (cm) of {@line.letter}"
            aria-invalid={problem == :bad_diameter}
            inputmode="decimal"
            placeholder="optional"
            value={edit @line.diameter}
          />
        </label>
        <label>
          "Species"
          <SpeciesSelect aria-label="Species of {@line.letter}" choice={edit @line.species}/>
        </label>
      }
      if problem is some(found) {
        <p class="problem" class.danger={found is not :no_distance | :no_tag}>{found.message}</p>
      }
    </div>
    <button class="ghost icon small" aria-label="Remove {@line.letter}" on.click={on.remove()}>
      <Icon name={icons.x}/>
    </button>
  </div>
}

view SpeciesSelect(edit choice: Species?, ...select) {
  <select value={edit @choice} ...>
    <option value="">"not sure"</option>
    for kind in Species.all { <option value={kind.name}>{kind.label}</option> }
  </select>
}

pub view TolerancesForm(edit tolerances: Tolerances) {
  <details class="tolerances">
    <summary>
      "Tolerances" if @tolerances != Tolerances {} { <span class="badge warning">"changed"</span> }
    </summary>
    <div class="stack">
      <label>
        <span>"Tape and map error " <b>"±{@tolerances.tape} cm"</b></span>
        <input
          type="range"
          aria-label="Tape and map error"
          min="5"
          max="100"
          step="5"
          value={edit @tolerances.tape}
        />
      </label>
      <label>
        <span>"Diameter error " <b>"±{@tolerances.diameter} mm"</b></span>
        <input
          type="range"
          aria-label="Diameter error"
          min="0"
          max="30"
          value={edit @tolerances.diameter}
        />
      </label>
      <label>
        <span>"Growth allowed " <b>"{@tolerances.growth_percent}%"</b></span>
        <input
          type="range"
          aria-label="Growth allowed"
          min="0"
          max="300"
          step="10"
          value={edit @tolerances.growth_percent}
        />
        <small>
          "Up to {@tolerances.most_growth(:hemlock)} mm in five years for a hemlock, and "
          "{@tolerances.most_growth(:white_pine)} mm for a white pine."
        </small>
      </label>
      <label>
        <input type="checkbox" role="switch" checked={edit @tolerances.allows_lookalikes}/>
        "Allow look-alike species"
      </label>
      <button
        class="small"
        disabled={@tolerances == Tolerances {}}
        on.click={@tolerances = Tolerances {}}
      >
        "Use the usual tolerances"
      </button>
    </div>
  </details>
}

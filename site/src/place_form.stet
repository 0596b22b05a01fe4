// The form in which a recorded new tree is placed by fresh tapes.
import icons { Icon }
import widgets/dialog
import widgets/toasts
import ./entry { Entry }
import ./fit { Tolerances }
import ./logbook
import ./placing
import ./sheet { Line, Reading, Sheet }
import ./sheet_form { NeighborFields }
import ./words

fn blank_tapes() -> Sheet {
  var tapes = Sheet {}
  for _ in 0..placing.least_tapes { _ = tapes.add_line(Line {}) }
  tapes
}

pub view PlaceForm(entry: Entry, tolerances: Tolerances, on.close) {
  var tapes = blank_tapes()

  live taped: Reading = @tapes.reading_to_place(entry, logbook.current)
    else panic("a tree that can be placed has a diameter")
  live answer = placing.locate(@taped.trunk.neighbors, tolerances)

  fn add_tape() {
    position = @tapes.add_line(Line {}) else return
    Window.focus("distance-{position}")
  }

  fn save() {
    match logbook.place(entry, @taped, tolerances) {
      :saved => toasts.show("{entry.tag}'s place is saved.")
      :refused => toasts.show("{entry.tag}'s record has just been taken back.", kind: :warning)
      :not_saved => return
    }

    on.close()
  }

  // A stray press outside mustn't lose the tapes.
  <dialog.AlertDialog class="place-form" aria-label="Place {entry.tag}" on.close={on.close()}>
    <div class="sheet">
      <h2>"Place {entry.tag}"</h2>
      <p class="hint">
        "Tape from the middle of {entry.tag} to the middle of each tagged tree. These tapes will "
        "replace the ones in its record."
      </p>
      <div class="neighbors" tabindex="-1">
        for position, line in @tapes.lines {
          <NeighborFields
            line={edit @tapes.lines[position]}
            position={position}
            problem={@tapes.placing_problem_at(position, entry.tag, logbook.current)}
            needs_tag={true}
            on.remove={@tapes.lines.retain(other => other.letter != line.letter)}
          />
        }
        <button disabled={@tapes.is_full()} on.click={add_tape()}>
          <Icon name={icons.plus}/>"Add a neighbor"
        </button>
      </div>
      <p class="whereabouts" role="status">{words.whereabouts(@answer)}</p>
      <div class="row">
        <button class="primary" disabled={@answer.place() is none} on.click={save()}>
          "Save its place"
        </button>
        <button class="ghost" on.click={on.close()}>"Cancel"</button>
      </div>
    </div>
  </dialog.AlertDialog>
}

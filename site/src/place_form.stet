// The form in which a recorded new tree is placed by fresh tapes.
import icons { Icon }
import widgets/dialog
import widgets/toasts
import ./entry { Entry }
import ./fit { Tolerances }
import ./fresh_tapes { FreshTapes }
import ./logbook
import ./placing
import ./sheet { Line, Sheet }
import ./sheet_form { NeighborFields }
import ./words

fn blank_form() -> Sheet {
  var form = Sheet {}
  for _ in 0..placing.least_tapes { _ = form.add_line(Line {}) }
  form
}

pub view PlaceForm(entry: Entry, tolerances: Tolerances, on.close) {
  var form = blank_form()

  live fresh = FreshTapes.of(@form, entry.tag, logbook.current)
  live answer = placing.locate(@fresh.neighbors, tolerances)

  fn add_tape() {
    position = @form.add_line(Line {}) else return
    Window.focus("distance-{position}")
  }

  fn save() {
    match logbook.place(entry, @fresh, tolerances) {
      :saved => toasts.show("{entry.tag}'s place is saved.")
      :refused => toasts.show("{entry.tag}'s record has just been taken back.", kind: :warning)
      :not_saved => return
    }

    on.close()
  }

  // A stray press outside mustn't lose the tapes.
  <dialog.AlertDialog class="place-form" aria-label="Place {entry.tag}" on.close={on.close()}>
    <div class="sheet">
      <h2>"Place {entry.tag}"</h2>
      <p class="hint">
        "Tape from the middle of {entry.tag} to the middle of each tagged tree. These tapes will "
        "replace the ones in its record."
      </p>
      <div class="neighbors" tabindex="-1">
        for position, line in @form.lines {
          <NeighborFields
            line={edit @form.lines[position]}
            position={position}
            problem={fresh_tapes.ruling_at(@form, position, entry.tag, logbook.current).problem()}
            needs_tag={true}
            on.remove={@form.lines.retain(other => other.letter != line.letter)}
          />
        }
        <button disabled={@form.is_full()} on.click={add_tape()}>
          <Icon name={icons.plus}/>"Add a neighbor"
        </button>
      </div>
      <p class="whereabouts" role="status">{words.whereabouts(@answer)}</p>
      <div class="row">
        <button class="primary" disabled={@answer.place() is none} on.click={save()}>
          "Save its place"
        </button>
        <button class="ghost" on.click={on.close()}>"Cancel"</button>
      </div>
    </div>
  </dialog.AlertDialog>
}

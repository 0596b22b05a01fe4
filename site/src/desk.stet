// The trunk that's being worked on, and all that can be done with it.
import json { Json }
import storage
import widgets/toasts
import ./advice { Target }
import ./census { Entry, Finding }
import ./fit { Tolerances }
import ./forest
import ./logbook
import ./plot { Tag }
import ./search { Candidate }
import ./sheet { Sheet }
import ./sheet_form { SheetForm, TolerancesForm }
import ./words

data Visit {
  entries: Sheet = Sheet {},
  tolerances: Tolerances = Tolerances {},
  last_entry: Entry? = none,
}

Visit is Json

// A phone may reload the page while it's in a pocket. Each tab has a visit of its own.
live saved = storage.slot("visit", Visit {}, area: :tab)

var visit = @saved.value
pub var skipped: List<Target> = []

task save_visit {
  restart on @visit

  @saved.set(@visit)
}

pub live entries = @visit.entries
pub live tolerances = @visit.tolerances

// An entry may have been taken back since, in the register or in another tab.
pub live recorded: Entry? = logbook.current.entries.first_where(entry => entry == @visit.last_entry)

// Nothing is searched for once the trunk has been recorded.
pub live reading = if @recorded is none { @visit.entries.reading() } else { none }

pub live candidates: List<Candidate> = match @reading {
  some(reading) => logbook.current.candidates_for(reading.trunk, @tolerances)
  none => []
}

pub live suggested =
  advice.advise(forest.register, logbook.found, @candidates, @tolerances, @skipped)

pub fn follow(target: Target) {
  position = @visit.entries.line_for(target) else return
  Window.focus("distance-{position}")
}

pub fn skip(target: Target) { @skipped.push(target) }
pub fn forget_skipped() { @skipped = [] }

pub fn record(tag: Tag, finding: Finding) {
  trunk = @reading?.trunk else return
  tapes = trunk.neighbors.map(words.tape).join("; ")
  entry = Entry {
    tag,
    finding,
    diameter: trunk.diameter,
    species: trunk.species,
    quadrat: @visit.entries.quadrat,
    tapes,
  }

  if logbook.record(entry) {
    @visit.last_entry = entry
    Window.focus("outcome")
  } else {
    toasts.show("{tag} has just been recorded for another trunk.", kind: :warning)
  }
}

pub fn record_new_tree() {
  match logbook.current.next_new_tag() {
    some(tag) => record(tag, :new_tree)
    none => toasts.show("There are no new tags left.", kind: :error)
  }
}

pub fn undo(entry: Entry) {
  logbook.take_back(entry)
  @visit.last_entry = none
}

pub fn start_blank_sheet() {
  (@visit, @skipped) = (Visit { tolerances: @tolerances }, [])
  Window.focus("diameter")
}

// This view is here because only a var's own file can tie fields to it.
pub view FieldSheet() {
  <fieldset class="sheet panel" aria-label="Field sheet" disabled={@recorded is not none}>
    <SheetForm entries={edit @visit.entries}/>
    <TolerancesForm tolerances={edit @visit.tolerances}/>
  </fieldset>
}
